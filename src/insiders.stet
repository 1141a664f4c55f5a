// Working out a deal's insiders on a date, from the records as they are now.
import time { Date }
import ./knowledge
import ./records { AnalystId, Briefing, BriefingId, DealId, FactId, InsideFact, Insider }
import ./state { State }
import ./terms

// Everyone who was told one of the deal's facts by the end of `date`, unless it had already been
// cleared. They come in the order that their briefings were recorded.
pub fn on_date(state: State, deal: DealId, date: Date) -> List<Insider> {
  claim terms.is_right_list(state, deal, date, result)

  end = date.start_of_day() + 24h
  cleared = clearing_times(state, deal, end)
  told = tellings(state, deal)
  analysts = told.keys()

  prove every analyst: AnalystId {
    every fact: FactId {
      if terms.became_insider(state, deal, analyst, fact, end) { analysts.has(analyst) }
    }
  }

  var found = List<Insider>()
  for done, analyst in analysts {
    invariant every listed in found {
      analysts[..done].has(listed.analyst) and terms.is_right_entry(state, deal, end, listed)
    }

    invariant terms.has_no_repeats(found)
    invariant every i in 0..done {
      every fact: FactId {
        if terms.became_insider(state, deal, analysts[i], fact, end) {
          any listed in found { terms.lists(listed, analysts[i], fact) }
        }
      }
    }

    if insider(state, deal, analyst, told[analyst], end, cleared) is some(listed) {
      found.push(listed)
    }
  }

  prove terms.leaves_nobody_out(state, deal, end, found)
  found
}

// `cleared` has the first time that each of the deal's facts was cleared, if that was before `end`.
spec fn has_first_clearings(
  state: State,
  deal: DealId,
  end: Moment,
  cleared: Map<FactId, Moment>,
) -> Bool {
  (every fact, at in cleared { at < end and terms.is_cleared_at(state, fact, at) })
    and every fact: FactId {
      if terms.is_fact_of(state, fact, deal) {
        terms.is_confidential_until(state, fact, cleared.get(fact) else end)
      }
    }
}

fn insider(
  state: State,
  deal: DealId,
  analyst: AnalystId,
  told: [(FactId, Moment)],
  end: Moment,
  cleared: Map<FactId, Moment>,
) -> Insider? {
  proved require every fact: FactId {
    every at: Moment {
      told.has((fact, at)) == terms.was_told_in_deal_at(state, deal, analyst, fact, at)
    }
  }

  proved require has_first_clearings(state, deal, end, cleared)
  claim every fact: FactId {
    if terms.became_insider(state, deal, analyst, fact, end) {
      result is some(listed) and terms.lists(listed, analyst, fact)
    }
  }

  claim if result is some(listed) {
    listed.analyst == analyst and terms.is_right_entry(state, deal, end, listed)
  }

  first_told = earliest(told, end)
  prove every fact, at in first_told {
    at < end and terms.is_first_told_in_deal_at(state, deal, analyst, fact, at)
  }

  // If any telling came before the fact was cleared, then so did the first.
  prove every fact: FactId {
    if terms.became_insider(state, deal, analyst, fact, end) {
      first_told.get(fact) is some(at) and at <= (cleared.get(fact) else at)
    }
  }

  facts = first_told.filter_map((fact, told_at) => {
    cleared_at = cleared.get(fact)
    if cleared_at is some(at) and at < told_at { return none }
    some(InsideFact { fact, told_at, cleared_at })
  })

  prove every line in facts { terms.is_right_line(state, deal, analyst, end, line) }
  if facts.is_empty() { return none }
  name = state.analysts.get(analyst)?.name else panic("an analyst is never removed")
  Insider { analyst, name, is_inside: facts.any(fact => fact.cleared_at is none), facts }
}

// Each time that each analyst was told a fact.
type Tellings = Map<AnalystId, List<(FactId, Moment)>>

spec fn has_telling(found: Tellings, analyst: AnalystId, fact: FactId, at: Moment) -> Bool {
  found.get(analyst) is some(events) and events.has((fact, at))
}

// This reads each briefing once, and not once for each of its analysts, since a full deal's list
// has to be worked out while other writers wait.
fn tellings(state: State, deal: DealId) -> Tellings {
  claim every analyst: AnalystId {
    every fact: FactId {
      every at: Moment {
        has_telling(result, analyst, fact, at)
          == terms.was_told_in_deal_at(state, deal, analyst, fact, at)
      }
    }
  }

  var found = Tellings()
  for row in state.briefings.all_with_key(it => it.deal, deal) {
    invariant every analyst: AnalystId {
      every fact: FactId {
        every at: Moment {
          if has_telling(found, analyst, fact, at) {
            terms.was_told_in_deal_at(state, deal, analyst, fact, at)
          }
        }
      }
    }

    invariant every id: BriefingId {
      every analyst: AnalystId {
        every fact: FactId {
          if terms.tells(state, id, analyst, fact)
              and state.briefings.row(id) is some(briefing)
              and briefing.deal == deal {
            has_telling(found, analyst, fact, briefing.at) or _rest.rows_left().has(id)
          }
        }
      }
    }

    add_tellings(edit found, state, row.key(), row.value())
  }

  found
}

fn add_tellings(edit found: Tellings, state: State, id: BriefingId, briefing: Briefing) {
  proved require state.briefings.row(id) == some(briefing)
  claim every analyst: AnalystId {
    every fact: FactId {
      every at: Moment {
        has_telling(found, analyst, fact, at)
          == (has_telling(old found, analyst, fact, at)
            or (at == briefing.at and terms.tells(state, id, analyst, fact)))
      }
    }
  }

  for done, listener in briefing.analysts {
    invariant every analyst: AnalystId {
      every fact: FactId {
        every at: Moment {
          has_telling(found, analyst, fact, at)
            == (has_telling(old found, analyst, fact, at)
              or (at == briefing.at
                and briefing.analysts[..done].has(analyst)
                and terms.tells(state, id, analyst, fact)))
        }
      }
    }

    told = knowledge.facts_told_in(state, id, briefing, listener)
    found.get_or_insert(listener, []).append(told.map(fact => (fact, briefing.at)))
  }
}

// When each of the deal's facts was first cleared, if that was before `end`.
fn clearing_times(state: State, deal: DealId, end: Moment) -> Map<FactId, Moment> {
  claim has_first_clearings(state, deal, end, result)

  facts = state.facts.all_with_key(it => it.deal, deal).keys()
  events = facts.flat_map(fact => {
    knowledge.clearances_of(state, fact).map(clearance => (fact, clearance.at))
  })

  prove every fact: FactId {
    every at: Moment {
      if terms.is_fact_of(state, fact, deal) and terms.is_cleared_at(state, fact, at) {
        events.has((fact, at))
      }
    }
  }

  earliest(events, end)
}

// The first time of each fact that has one before `end`. Records can be backdated, so the events
// are in no order.
fn earliest(events: [(FactId, Moment)], end: Moment) -> Map<FactId, Moment> {
  claim every fact, at in result { at < end and events.has((fact, at)) }
  claim every event in events {
    if event.1 < end { result.get(event.0) is some(at) and at <= event.1 }
  }

  var first = Map<FactId, Moment>()
  for (fact, at) in events {
    if at < (first.get(fact) else end) { first[fact] = at }
  }

  first
}

// Order doesn't count, since a correction can change it and leave all else the same.
pub fn say_the_same(a: [Insider], b: [Insider]) -> Bool { in_order(a) == in_order(b) }

fn in_order(list: [Insider]) -> List<Insider> {
  list
    .map(listed => Insider { ..listed, facts: listed.facts.sorted_by(line => Str(line.fact)) })
    .sorted_by(listed => Str(listed.analyst))
}
