// What the records say about who knows what. Nothing here is stored, so it can't go out of date.
import ./records { AnalystId, Briefing, BriefingId, Clearance, Fact, FactId }
import ./state { State }

// What she was told at this briefing, after its corrections.
pub fn told_at(
  state: State,
  id: BriefingId,
  briefing: Briefing,
  analyst: AnalystId,
) -> List<FactId> {
  briefing.facts.filter(fact => not state.strikes.has((id, analyst, fact)))
}

pub fn facts_told(state: State, analyst: AnalystId) -> Set<FactId> {
  briefings = state.briefings.all_with_key(it => it.analyst, analyst).to_list()
  Set.of(briefings.flat_map(((id, briefing)) => told_at(state, id, briefing, analyst)))
}

pub fn analysts_told(state: State, fact: FactId) -> Set<AnalystId> {
  var found = Set<AnalystId>()
  for row in state.briefings.all_with_key(it => it.fact, fact) {
    (id, briefing) = (row.key(), row.value())
    found.extend(briefing.analysts.filter(analyst => not state.strikes.has((id, analyst, fact))))
  }

  found
}

// The clearances that name this fact, after their corrections.
pub fn clearances_of(state: State, fact: FactId) -> List<Clearance> {
  named = state.clearances.all_with_key(it => it.fact, fact).to_list()
  named
    .filter(((id, _)) => not state.withdrawals.has((id, fact)))
    .map(((_, clearance)) => clearance)
}

pub type Status = confidential | public | stale

// A stale fact that's announced after all is public.
pub fn status_of(state: State, fact: FactId) -> Status {
  found = clearances_of(state, fact)
  if found.is_empty() { return :confidential }
  if found.any(clearance => clearance.kind is :announcement) { :public } else { :stale }
}

pub fn is_confidential(state: State, fact: FactId) -> Bool {
  status_of(state, fact) is :confidential
}

// The facts that she was told and that are still confidential.
pub fn facts_held(state: State, analyst: AnalystId) -> List<FactId> {
  facts_told(state, analyst).keys().filter(fact => is_confidential(state, fact))
}

// For an id that comes from another row.
pub fn stored_fact(state: State, id: FactId) -> Fact {
  state.facts.get(id) else panic("a fact is never removed")
}
