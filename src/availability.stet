// Who could take on work on some companies.
import json { Json }
import time { Date }
import server/http { Request, Staff }
import ./analysts { check_team }
import ./blocks { Block, block_on, is_right_block }
import ./companies { check_registered }
import ./exposure { are_right_exposures, count_missing, Exposure, Exposures, exposures_to }
import ./holdings { Cache }
import ./knowledge
import ./listing { Listing, Paging }
import ./records { Analyst, AnalystId, CompanyCodes, Team }
import ./routes
import ./state { database, State }
import ./terms

pub fn add_routes(edit router: http.Router<Text>) {
  // A page keeps the confidential facts of each briefing that its restricted analysts were at.
  router.with(http.Options { memory: 2 << 30 }, group => {
    routes.read(edit group, "GET /availability", list)
  })
}

data Wanted is http.Query { company: CompanyCodes, team: Team?, free: Bool? }

data Candidate { analyst: AnalystId, name: Text, team: Text, block: Block? }
Candidate is Json { writes_null = true }

// She's active and is what was asked for, and has the block that an assignment would.
spec fn is_right(state: State, wanted: Wanted, today: Date, shown: Candidate) -> Bool {
  state.analysts.row(shown.analyst) is some(row)
    and row.is_active
    and (if wanted.team is some(team) { row.team == team })
    and (if wanted.free is some(free) { free == (shown.block is none) })
    and is_right_block(state, shown.analyst, wanted.company, today, shown.block)
}

data Found { id: AnalystId, analyst: Analyst, is_free: Bool }

spec fn is_wanted(state: State, wanted: Wanted, found: Found) -> Bool {
  state.analysts.row(found.id) == some(found.analyst)
    and found.analyst.is_active
    and (if wanted.team is some(team) { found.analyst.team == team })
    and (if wanted.free is some(free) { free == found.is_free })
    and found.is_free == not terms.is_blocked(state, found.id, wanted.company)
}

fn Wanted.pick(self, exposures: Exposures, id: AnalystId, analyst: Analyst) -> Found? {
  claim every state: State {
    if result is some(found)
        and state.analysts.row(id) == some(analyst)
        and are_right_exposures(state, @company, exposures) {
      is_wanted(state, self, found)
    }
  }

  if not analyst.is_active or (@team is some(team) and analyst.team != team) { return none }
  exposure = exposures.get(id) else Exposure {}
  is_free = count_missing(exposure.companies, @company.size) == @company.size
  if @free is some(free) and free != is_free { return none }
  Found { id, analyst, is_free }
}

fn candidates(state: State, wanted: Wanted, paging: Paging, today: Date) -> Listing<Candidate> {
  claim every shown in result.items { is_right(state, wanted, today, shown) }

  // So that only the briefings of those who are restricted have to be read.
  exposures = exposures_to(state, wanted.company)
  page = state.analysts.all()
    .page(paging.from, paging.limit, (id, analyst) => { wanted.pick(exposures, id, analyst) })

  var cache = Cache()
  cache.add_all(state, page.items.filter(it => not it.is_free).map(it => it.id))
  items = page.items.map(found => {
    Found { id, analyst, is_free } = found
    block = if is_free { none } else { block_on(state, id, wanted.company, today, cache) }
    Candidate { analyst: id, name: analyst.name, team: analyst.team, block }
  })

  Listing { items, next: page.next }
}

fn list(_: Staff<Text>, request: Request, wanted: Wanted, paging: Paging) -> Listing<Candidate> {
  today = time.date(Clock.now())
  database.read(request, state => {
    check_registered(state, wanted.company)
    check_team(state, wanted.team)
    candidates(state, wanted, paging, today)
  })
}
