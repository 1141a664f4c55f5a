// Working out a deal's insiders on a date, from the records as they are now.
import time { Date }
import ./knowledge
import ./records { AnalystId, BriefingId, DealId, FactId, InsideFact, Insider }
import ./state { State }
import ./terms

// Everyone who was told one of the deal's facts by the end of `date`, unless it had already been
// cleared. They come in the order that their briefings were recorded.
pub fn on_date(state: State, deal: DealId, date: Date) -> List<Insider> {
  claim every analyst: AnalystId {
    every fact: FactId {
      if terms.became_insider(state, deal, analyst, fact, date.start_of_day() + 24h) {
        any listed in result { lists(listed, analyst, fact) }
      }
    }
  }

  claim every listed in result { is_on_record(state, deal, listed) }

  end = date.start_of_day() + 24h
  cleared = clearing_times(state, deal, end)
  briefings = state.briefings.all_with_key(it => it.deal, deal).values()
  analysts = Set.of(briefings.flat_map(briefing => copy briefing.analysts))

  prove every briefing in briefings {
    every analyst in briefing.analysts { analysts.has(analyst) }
  }

  analysts.keys().filter_map(analyst => insider(state, deal, analyst, end, cleared))
}

spec fn lists(listed: Insider, analyst: AnalystId, fact: FactId) -> Bool {
  listed.analyst == analyst and any line in listed.facts { line.fact == fact }
}

// Each time that the entry gives is that of a briefing or a clearance which still stands.
spec fn is_on_record(state: State, deal: DealId, listed: Insider) -> Bool {
  every line in listed.facts {
    terms.was_told_at(state, deal, listed.analyst, line.fact, line.told_at)
      and if line.cleared_at is some(at) {
        terms.is_cleared_at(state, line.fact, at)
      } else {
        listed.is_inside
      }
  }
}

fn insider(
  state: State,
  deal: DealId,
  analyst: AnalystId,
  end: Moment,
  cleared: Map<FactId, Moment>,
) -> Insider? {
  proved require every fact, at in cleared { terms.is_cleared_at(state, fact, at) }
  claim every fact: FactId {
    if terms.became_insider(state, deal, analyst, fact, end) {
      result is some(listed) and lists(listed, analyst, fact)
    }
  }

  claim if result is some(listed) { is_on_record(state, deal, listed) }

  first_told = earliest(tellings(state, deal, analyst), end)

  // If any telling came before the fact was cleared, then so did the first.
  prove every fact: FactId {
    if terms.became_insider(state, deal, analyst, fact, end) {
      first_told.get(fact) is some(at) and at <= (cleared.get(fact) else at)
    }
  }

  facts = first_told.filter_map((fact, told_at) => {
    cleared_at = cleared.get(fact)
    if cleared_at is some(at) and at < told_at { return none }
    some(InsideFact { fact, told_at, cleared_at })
  })

  if facts.is_empty() { return none }
  name = state.analysts.get(analyst)?.name else panic("an analyst is never removed")
  Insider { analyst, name, is_inside: facts.any(fact => fact.cleared_at is none), facts }
}

// Each time that she was told a fact of this deal.
fn tellings(state: State, deal: DealId, analyst: AnalystId) -> List<(FactId, Moment)> {
  claim every fact: FactId {
    every at: Moment {
      if terms.was_told_at(state, deal, analyst, fact, at) { result.has((fact, at)) }
    }
  }

  claim every event in result { terms.was_told_at(state, deal, analyst, event.0, event.1) }

  briefings = state.briefings.all_with_key(it => it.deal_and_analyst, (deal, analyst)).to_list()
  briefings.flat_map(((id, briefing)) => {
    knowledge.told_at(state, id, briefing, analyst).map(fact => (fact, briefing.at))
  })
}

// When each of the deal's facts was first cleared, if that was before `end`.
fn clearing_times(state: State, deal: DealId, end: Moment) -> Map<FactId, Moment> {
  claim every fact, at in result { terms.is_cleared_at(state, fact, at) }

  facts = state.facts.all_with_key(it => it.deal, deal).keys()
  events = facts.flat_map(fact => {
    knowledge.clearances_of(state, fact).map(clearance => (fact, clearance.at))
  })

  earliest(events, end)
}

// The first time of each fact that has one before `end`. Records can be backdated, so the events
// are in no order.
fn earliest(events: [(FactId, Moment)], end: Moment) -> Map<FactId, Moment> {
  claim every fact, at in result { at < end and events.has((fact, at)) }
  claim every event in events {
    if event.1 < end { result.get(event.0) is some(at) and at <= event.1 }
  }

  var first = Map<FactId, Moment>()
  for (fact, at) in events {
    if at < (first.get(fact) else end) { first[fact] = at }
  }

  first
}
