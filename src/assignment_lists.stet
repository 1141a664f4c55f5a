// Finding assignments.
import time { Date }
import server/http { Request, SignedIn, Staff }
import server/store
import ./assignments { AssignmentView, has_right_links, is_right, own_view, unknown_analyst, view }
import ./companies { check_registered }
import ./holdings { Cache }
import ./listing { Listing, Paging }
import ./records { AnalystId, Assignment, AssignmentId, CompanyCode }
import ./routes
import ./state { database, State }
import ./statuses { right_status, Status }
import ./terms

pub fn add_routes(edit router: http.Router<Text>) {
  // A search keeps the confidential facts of each briefing that it has been through.
  router.with(http.Options { memory: 2 << 30 }, group => {
    routes.read(edit group, "GET /assignments", list)
  })

  routes.read(edit router, "GET /me/assignments", list_own)
}

fn views(
  state: State,
  page: store.Page<AssignmentId>,
  today: Date,
  edit cache: Cache,
) -> Listing<AssignmentView> {
  proved require cache.fits(state)
  claim if succeeds {
    every shown in result.items {
      page.items.has(shown.id) and is_right(state, today, shown) and has_right_links(state, shown)
    }
  }

  cache.add_all(state, page.items.filter_map(id => open_to(state, id)))
  Listing { items: page.items.map(id => view(state, id, today, cache)), next: page.next }
}

// Whose it is, unless it has ended.
fn open_to(state: State, id: AssignmentId) -> AnalystId? {
  row = try state.assignments.get(id)
  if row.ended is none { row.analyst } else { none }
}

data Filter is http.Query { analyst: AnalystId?, company: CompanyCode?, status: Status? }

// It has the company and the status that were asked for.
spec fn Filter.allows(self, state: State, row: Assignment) -> Bool {
  (if @company is some(company) { row.companies.has(company) })
    and if @status is some(status) { status == right_status(state, row) }
}

fn Filter.pick(
  self,
  state: State,
  edit cache: Cache,
  id: AssignmentId,
  row: Assignment,
) -> AssignmentId? {
  proved require cache.fits(state)
  claim cache.fits(state)
  claim if state.assignments.row(id) == some(row) {
    result == if @allows(state, row) { some(id) } else { none }
  }

  if @company is some(company) and not row.companies.has(company) { return none }
  wanted = @status else return id

  // This saves working out her restrictions.
  if wanted is :ended and row.ended is none { return none }
  if cache.status_of(state, id, row) == wanted { id } else { none }
}

fn search(
  state: State,
  edit cache: Cache,
  filter: Filter,
  paging: Paging,
) -> store.Page<AssignmentId> {
  proved require cache.fits(state)
  claim cache.fits(state)

  rows = if filter.analyst is some(analyst) {
    state.assignments.all_with_key(it => it.analyst, analyst)
  } else if filter.company is some(company) {
    state.assignments.all_with_key(it => it.company, company)
  } else {
    return state.assignments.all().page(paging.from, paging.limit, (id, row) => {
      invariant cache.fits(state)

      filter.pick(state, edit cache, id, row)
    })
  }

  rows.page(paging.from, paging.limit, (id, row) => {
    invariant cache.fits(state)

    filter.pick(state, edit cache, id, row)
  })
}

fn list(
  _: Staff<Text>,
  request: Request,
  filter: Filter,
  paging: Paging,
) -> Listing<AssignmentView> {
  today = time.date(Clock.now())
  database.read(request, state => {
    if filter.analyst is some(analyst) and not state.analysts.has(analyst) {
      fail unknown_analyst()
    }

    if filter.company is some(company) { check_registered(state, [company]) }
    var cache = Cache()
    page = search(state, edit cache, filter, paging)
    views(state, page, today, edit cache)
  })
}

fn own_assignments(
  state: State,
  analyst: AnalystId,
  paging: Paging,
  today: Date,
) -> Listing<AssignmentView> {
  claim if succeeds {
    every shown in result.items {
      terms.is_open(state, analyst, shown.id) and is_right(state, today, shown)
    }
  }

  // She isn't told who had one before her, or why it was handed over.
  claim if succeeds {
    every shown in result.items { shown.handed_from is none and shown.handed_to is none }
  }

  rows = state.assignments.all_with_key(it => it.open, analyst)
  page = rows.page(paging.from, paging.limit, (id, _) => id)
  var cache = Cache()
  if not page.items.is_empty() { cache.add(state, analyst) }
  Listing { items: page.items.map(id => own_view(state, id, today, cache)), next: page.next }
}

fn list_own(caller: SignedIn<Text>, request: Request, paging: Paging) -> Listing<AssignmentView> {
  claim before own_assignments(_, analyst, _, _) { analyst == AnalystId(caller.id) }

  today = time.date(Clock.now())
  database.read(request, state => own_assignments(state, AnalystId(caller.id), paging, today))
}
