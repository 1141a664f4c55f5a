// When an analyst held a fact about a company that she was working on.
import error
import json { Json }
import server/http { Request, Staff }
import ./first_told
import ./knowledge
import ./listing { Listing, Paging }
import ./records { Assignment, AssignmentId, FactId }
import ./routes
import ./state { database, State }
import ./terms

pub fn add_routes(edit router: http.Router<Text>) {
  routes.read(edit router, "GET /assignments/:assignment/overlaps", list)
}

data Overlap { fact: FactId, from: Moment, until: Moment? }
Overlap is Json { writes_null = true }

spec fn Overlap.covers(self, at: Moment) -> Bool {
  @from <= at and if @until is some(end) { at < end }
}

fn overlap(state: State, work: Assignment, fact: FactId, told: Moment) -> Overlap? {
  claim if result is some(found) { found.fact == fact and found.covers(found.from) }

  // It covers just the moments at which she worked while inside.
  claim if terms.is_first_told_at(state, work.analyst, fact, told) {
    every at: Moment {
      terms.works_inside(state, work, fact, at) == (result is some(found) and found.covers(at))
    }
  }

  if not knowledge.stored_fact(state, fact).companies.any(code => work.companies.has(code)) {
    return none
  }

  ends = [knowledge.first_cleared_at(state, fact), work.ended?.recorded.at]
  (from, until) = (max(work.recorded.at, told), ends.filter_map(end => end).min())
  if until is some(end) and end <= from { return none }
  Overlap { fact, from, until }
}

fn overlaps_of(state: State, work: Assignment, paging: Paging) -> Listing<Overlap> {
  claim every shown in result.items {
    shown.covers(shown.from) and every at: Moment {
      shown.covers(at) == terms.works_inside(state, work, shown.fact, at)
    }
  }

  rows = first_told.for_analyst(state, work.analyst).all()
  Listing(rows.page(paging.from, paging.limit, (fact, told) => overlap(state, work, fact, told)))
}

fn list(
  _: Staff<Text>,
  request: Request,
  assignment: AssignmentId,
  paging: Paging,
) -> Listing<Overlap> {
  database.read(request, state => {
    overlaps_of(state, error.found(state.assignments.get(assignment)), paging)
  })
}
