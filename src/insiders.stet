// Working out a deal's insiders on a date, from the records as they are now.
import time { Date }
import ./knowledge
import ./records { AnalystId, DealId, FactId, InsideFact, Insider }
import ./state { State }

// Everyone who was told one of the deal's facts by the end of `date`, unless it had already been
// cleared. They come in the order that their briefings were recorded.
pub fn on_date(state: State, deal: DealId, date: Date) -> List<Insider> {
  end = date.start_of_day() + 24h
  cleared = clearing_times(state, deal, end)
  briefings = state.briefings.all_with_key(it => it.deal, deal).values()
  analysts = Set.of(briefings.flat_map(briefing => copy briefing.analysts))
  analysts.keys().filter_map(analyst => insider(state, deal, analyst, end, cleared))
}

fn insider(
  state: State,
  deal: DealId,
  analyst: AnalystId,
  end: Moment,
  cleared: Map<FactId, Moment>,
) -> Insider? {
  facts = earliest(tellings(state, deal, analyst), end).filter_map((fact, told_at) => {
    cleared_at = cleared.get(fact)
    if cleared_at is some(at) and at < told_at { return none }
    some(InsideFact { fact, told_at, cleared_at })
  })

  if facts.is_empty() { return none }
  name = state.analysts.get(analyst)?.name else panic("an analyst is never removed")
  Insider { analyst, name, is_inside: facts.any(fact => fact.cleared_at is none), facts }
}

// Each time that she was told a fact of this deal.
fn tellings(state: State, deal: DealId, analyst: AnalystId) -> List<(FactId, Moment)> {
  briefings = state.briefings.all_with_key(it => it.deal_and_analyst, (deal, analyst)).to_list()
  briefings.flat_map(((id, briefing)) => {
    knowledge.told_at(state, id, briefing, analyst).map(fact => (fact, briefing.at))
  })
}

// When each of the deal's facts was first cleared, if that was before `end`.
fn clearing_times(state: State, deal: DealId, end: Moment) -> Map<FactId, Moment> {
  facts = state.facts.all_with_key(it => it.deal, deal).keys()
  events = facts.flat_map(fact => {
    knowledge.clearances_of(state, fact).map(clearance => (fact, clearance.at))
  })

  earliest(events, end)
}

// The first time of each fact that has one before `end`. Records can be backdated, so the events
// are in no order.
fn earliest(events: [(FactId, Moment)], end: Moment) -> Map<FactId, Moment> {
  var first = Map<FactId, Moment>()
  for (fact, at) in events {
    if at < (first.get(fact) else end) { first[fact] = at }
  }

  first
}
