// What the records say about who knows what. Nothing here is stored, so it can't go out of date.
import ./records { AnalystId, Clearance, Fact, FactId }
import ./state { State }

pub fn facts_told(state: State, analyst: AnalystId) -> Set<FactId> {
  briefings = state.briefings.all_with_key(it => it.analyst, analyst).values()
  Set.of(briefings.flat_map(briefing => copy briefing.facts))
}

pub fn clearances_of(state: State, fact: FactId) -> List<Clearance> {
  state.clearances.all_with_key(it => it.fact, fact).values()
}

pub type Status = confidential | public | stale

// A stale fact that's announced after all is public.
pub fn status_of(state: State, fact: FactId) -> Status {
  found = clearances_of(state, fact)
  if found.is_empty() { return :confidential }
  if found.any(clearance => clearance.kind is :announcement) { :public } else { :stale }
}

pub fn is_confidential(state: State, fact: FactId) -> Bool {
  status_of(state, fact) is :confidential
}

// The facts that she was told and that are still confidential.
pub fn facts_held(state: State, analyst: AnalystId) -> List<FactId> {
  facts_told(state, analyst).keys().filter(fact => is_confidential(state, fact))
}

// For an id that comes from another row.
pub fn stored_fact(state: State, id: FactId) -> Fact {
  state.facts.get(id) else panic("a fact is never removed")
}
