// The facts that one analyst holds, and so what she's restricted on. Start here: it's the only one
// of the three ways that gives the facts themselves, which release dates come from.
//
// It goes through each fact that she holds, for each analyst that it's asked about. That's too slow
// for two jobs, which have ways of their own, and each of those says why:
// - groups.stet starts from many analysts at once, for what a briefing would suspend.
// - exposure.stet starts from some companies, and finds everyone who's restricted on them.
import ./knowledge
import ./records { AnalystId, Assignment, AssignmentId, BriefingId, CompanyCode, FactId }
import ./state { State }
import ./statuses { right_status, Status }
import ./terms

// Which facts of some analysts' briefings are still confidential. A request that goes through the
// same briefings many times keeps one of these, so that it looks each fact up only once.
pub type Cache {
  analysts: Set<AnalystId> = Set(),
  of_fact: Map<FactId, Bool> = Map(),  // whether it's confidential
  of_briefing: Map<BriefingId, List<FactId>> = Map(),
  of_assignment: Map<AssignmentId, Status> = Map(),
}

pub fn Cache.new() -> Cache {
  claim every state: State { result.fits(state) }

  Cache {}
}

pub spec fn Cache.fits(self, state: State) -> Bool {
  are_right_answers(state, @of_fact)
    and are_right_statuses(state, @of_assignment)
    and every id, facts in @of_briefing {
      state.briefings.row(id) is some(briefing) and every fact: FactId {
        facts.has(fact) == (briefing.facts.has(fact) and not terms.is_cleared(state, fact))
      }
    }
}

spec fn are_right_answers(state: State, of_fact: Map<FactId, Bool>) -> Bool {
  every fact, answer in of_fact { answer == not terms.is_cleared(state, fact) }
}

// Adds her briefings.
pub fn Cache.add(edit self, state: State, analyst: AnalystId) {
  proved require @fits(state)
  claim @fits(state)

  if not @analysts.add(analyst) { return }
  for row in state.briefings.all_with_key(it => it.analyst, analyst) {
    invariant @fits(state)

    id = row.key()
    if @of_briefing.has(id) { continue }
    found = row.read(briefing => confidential_among(state, edit @of_fact, briefing.facts))
    @of_briefing[id] = found
  }
}

pub fn Cache.add_all(edit self, state: State, analysts: [AnalystId]) {
  proved require @fits(state)
  claim @fits(state)

  for analyst in analysts { @add(state, analyst) }
}

fn confidential_among(
  state: State,
  edit of_fact: Map<FactId, Bool>,
  facts: [FactId],
) -> List<FactId> {
  proved require are_right_answers(state, of_fact)
  claim are_right_answers(state, of_fact)
  claim every fact: FactId {
    result.has(fact) == (facts.has(fact) and not terms.is_cleared(state, fact))
  }

  var found = List<FactId>()
  for id in facts {
    if of_fact.get_or_insert_by(id, () => knowledge.is_confidential(state, id)) { found.push(id) }
  }

  found
}

// The facts that she was told and that are still confidential. `cache` only makes that quicker.
pub fn facts_held(state: State, analyst: AnalystId, cache: Cache = Cache()) -> List<FactId> {
  proved require cache.fits(state)
  claim every fact: FactId { result.has(fact) == terms.holds(state, analyst, fact) }

  var told = Set<FactId>()
  for row in state.briefings.all_with_key(it => it.analyst, analyst) {
    invariant every fact in told { terms.was_told(state, analyst, fact) }
    invariant every id: BriefingId {
      every fact: FactId {
        if terms.tells(state, id, analyst, fact) and not terms.is_cleared(state, fact) {
          told.has(fact) or _rest.rows_left().has(id)
        }
      }
    }

    id = row.key()
    here = if cache.of_briefing.get(id) is some(secrets) {
      secrets.filter(fact => not state.strikes.has((id, analyst, fact)))
    } else {
      row.read(briefing => knowledge.facts_told_in(state, id, briefing, analyst))
    }

    prove every fact in here { terms.tells(state, id, analyst, fact) }
    told.extend(here)
  }

  told.keys().filter(fact => cache.of_fact.get(fact) else knowledge.is_confidential(state, fact))
}

spec fn are_right_statuses(state: State, of_assignment: Map<AssignmentId, Status>) -> Bool {
  every id, status in of_assignment {
    state.assignments.row(id) is some(row) and status == right_status(state, row)
  }
}

// A search may come to 50 of her open assignments, so the first one decides them all. It keeps
// their statuses and not her restrictions, since everyone's could outgrow a request's memory.
pub fn Cache.status_of(edit self, state: State, id: AssignmentId, row: Assignment) -> Status {
  proved require @fits(state)
  claim @fits(state)
  claim if state.assignments.row(id) == some(row) { result == right_status(state, row) }

  if row.ended is not none { return statuses.status_of(row, Set()) }
  if @of_assignment.get(id) is some(status) { return status }

  @add(state, row.analyst)
  restricted = knowledge.companies_of(state, facts_held(state, row.analyst, self))
  for (other, work) in take state.open_assignments(row.analyst) {
    invariant @fits(state)

    @of_assignment[other] = statuses.status_of(work, restricted)
  }

  statuses.status_of(row, restricted)
}
