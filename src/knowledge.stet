// What the records say about who knows what. Nothing here is stored, so it can't go out of date.
import ./records { AnalystId, Fact, FactId }
import ./state { State }

pub fn facts_told(state: State, analyst: AnalystId) -> Set<FactId> {
  briefings = state.briefings.all_with_key(it => it.analyst, analyst).values()
  Set.of(briefings.flat_map(briefing => copy briefing.facts))
}

// For an id that comes from another row.
pub fn stored_fact(state: State, id: FactId) -> Fact {
  state.facts.get(id) else panic("a fact is never removed")
}
