// When an analyst held a fact about a company that she was working on.
import error
import json { Json }
import server/http { Request, Staff }
import server/store
import ./knowledge
import ./listing { Listing, Paging }
import ./records { AnalystId, Assignment, AssignmentId, BriefingId, FactId }
import ./routes
import ./state { database, State }
import ./terms

pub fn add_routes(edit router: http.Router<Text>) {
  routes.read(edit router, "GET /assignments/:assignment/overlaps", list)
}

// This is a table so that it can be paged, in the order that the facts were recorded.
type FirstTold = store.Table<FactId, Moment>

// When she was first told each fact, after corrections.
fn first_told(state: State, analyst: AnalystId) -> FirstTold {
  claim every fact: FactId {
    if result.row(fact) is some(at) { terms.was_told_at(state, analyst, fact, at) }
  }

  claim every fact: FactId {
    every at: Moment {
      if terms.was_told_at(state, analyst, fact, at) {
        result.row(fact) is some(first) and first <= at
      }
    }
  }

  var found = FirstTold()
  for row in state.briefings.all_with_key(it => it.analyst, analyst) {
    invariant every id: BriefingId {
      every fact: FactId {
        if terms.tells(state, id, analyst, fact) and state.briefings.row(id) is some(briefing) {
          (found.row(fact) is some(first) and first <= briefing.at) or _rest.rows_left().has(id)
        }
      }
    }

    (id, briefing) = (row.key(), row.value())
    here = knowledge.facts_told_in(state, id, briefing, analyst)
    prove every fact: FactId { here.has(fact) == terms.tells(state, id, analyst, fact) }
    keep_earliest(edit found, here, briefing.at)
  }

  found
}

fn keep_earliest(edit found: FirstTold, facts: [FactId], at: Moment) {
  claim every fact: FactId {
    found.row(fact)
      == if facts.has(fact) {
        some(min((old found).row(fact) else at, at))
      } else {
        (old found).row(fact)
      }
  }

  for fact in facts { found.put(fact, min(found.get(fact) else at, at)) }
}

data Overlap { fact: FactId, from: Moment, until: Moment? }
Overlap is Json { writes_null = true }

spec fn Overlap.covers(self, at: Moment) -> Bool {
  @from <= at and if @until is some(end) { at < end }
}

fn overlap(state: State, work: Assignment, fact: FactId, told: Moment) -> Overlap? {
  claim if result is some(found) { found.fact == fact and found.covers(found.from) }

  // It covers just the moments at which she worked while inside.
  claim if terms.is_first_told_at(state, work.analyst, fact, told) {
    every at: Moment {
      terms.works_inside(state, work, fact, at) == (result is some(found) and found.covers(at))
    }
  }

  if not knowledge.stored_fact(state, fact).companies.any(code => work.companies.has(code)) {
    return none
  }

  var ends = knowledge.clearances_of(state, fact).map(clearance => clearance.at)
  if work.ended is some(ending) { ends.push(ending.recorded.at) }
  (from, until) = (max(work.recorded.at, told), ends.min())
  if until is some(end) and end <= from { return none }
  Overlap { fact, from, until }
}

fn overlaps_of(state: State, work: Assignment, paging: Paging) -> Listing<Overlap> {
  claim every shown in result.items {
    shown.covers(shown.from) and every at: Moment {
      shown.covers(at) == terms.works_inside(state, work, shown.fact, at)
    }
  }

  rows = first_told(state, work.analyst).all()
  Listing(rows.page(paging.from, paging.limit, (fact, told) => overlap(state, work, fact, told)))
}

fn list(
  _: Staff<Text>,
  request: Request,
  assignment: AssignmentId,
  paging: Paging,
) -> Listing<Overlap> {
  database.read(request, state => {
    overlaps_of(state, error.found(state.assignments.get(assignment)), paging)
  })
}
