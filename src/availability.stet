// Who could take on work on some companies.
import json { Json }
import time { Date }
import server/http { Request, Staff }
import ./analysts { check_team }
import ./blocks { Block, block_on, is_right_block }
import ./companies { check_registered }
import ./exposure { are_right_exposures, count_missing, Exposure, Exposures, exposures_to }
import ./listing { Listing, Paging }
import ./records { Analyst, AnalystId, CompanyCodes, Team }
import ./routes
import ./state { database, State }

pub fn add_routes(edit router: http.Router<Text>) {
  routes.read(edit router, "GET /availability", list)
}

data Wanted is http.Query { company: CompanyCodes, team: Team?, free: Bool? }

data Candidate { analyst: AnalystId, name: Text, team: Text, block: Block? }
Candidate is Json { writes_null = true }

// She's active and is what was asked for, and has the block that an assignment would.
spec fn is_right(state: State, wanted: Wanted, today: Date, shown: Candidate) -> Bool {
  state.analysts.row(shown.analyst) is some(row)
    and row.is_active
    and (if wanted.team is some(team) { row.team == team })
    and (if wanted.free is some(free) { free == (shown.block is none) })
    and is_right_block(state, shown.analyst, wanted.company, today, shown.block)
}

fn candidate(
  state: State,
  wanted: Wanted,
  exposures: Exposures,
  today: Date,
  id: AnalystId,
  analyst: Analyst,
) -> Candidate? {
  claim if result is some(shown)
      and state.analysts.row(id) == some(analyst)
      and are_right_exposures(state, wanted.company, exposures) {
    is_right(state, wanted, today, shown)
  }

  if not analyst.is_active or (wanted.team is some(team) and analyst.team != team) { return none }
  exposure = exposures.get(id) else Exposure {}
  is_free = count_missing(exposure.companies, wanted.company.size) == wanted.company.size
  if wanted.free is some(free) and free != is_free { return none }
  block = if is_free { none } else { block_on(state, id, wanted.company, today) }
  Candidate { analyst: id, name: analyst.name, team: analyst.team, block }
}

fn candidates(state: State, wanted: Wanted, paging: Paging, today: Date) -> Listing<Candidate> {
  claim every shown in result.items { is_right(state, wanted, today, shown) }

  // So that only the briefings of those who are restricted have to be read.
  exposures = exposures_to(state, wanted.company)
  page = state.analysts.all().page(paging.from, paging.limit, (id, analyst) => {
    candidate(state, wanted, exposures, today, id, analyst)
  })

  Listing(page)
}

fn list(_: Staff<Text>, request: Request, wanted: Wanted, paging: Paging) -> Listing<Candidate> {
  today = time.date(Clock.now())
  database.read(request, state => {
    check_registered(state, wanted.company)
    check_team(state, wanted.team)
    candidates(state, wanted, paging, today)
  })
}
