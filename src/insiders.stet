// Working out a deal's insiders on a date, from the records as they are now.
import time { Date }
import ./first_told
import ./knowledge
import ./records { AnalystId, DealId, FactId, InsideFact, Insider }
import ./state { State }
import ./terms

// Everyone who was told one of the deal's facts by the end of `date`, unless it had already been
// cleared. They come in the order that their briefings were recorded.
pub fn on_date(state: State, deal: DealId, date: Date) -> List<Insider> {
  claim terms.is_right_list(state, deal, date, result)

  end = date.start_of_day() + 24h
  cleared = clearing_times(state, deal, end)
  told = first_told.for_deal(state, deal, end)
  analysts = told.keys()

  prove every analyst: AnalystId {
    every fact: FactId {
      if terms.became_insider(state, deal, analyst, fact, end) { analysts.has(analyst) }
    }
  }

  var found = List<Insider>()
  for done, analyst in analysts {
    invariant every listed in found {
      analysts[..done].has(listed.analyst) and terms.is_right_entry(state, deal, end, listed)
    }

    invariant terms.has_no_repeats(found)
    invariant every i in 0..done {
      every fact: FactId {
        if terms.became_insider(state, deal, analysts[i], fact, end) {
          any listed in found { terms.lists(listed, analysts[i], fact) }
        }
      }
    }

    if insider(state, deal, analyst, told[analyst], end, cleared) is some(listed) {
      found.push(listed)
    }
  }

  prove terms.leaves_nobody_out(state, deal, end, found)
  found
}

// `cleared` has the first time that each of the deal's facts was cleared, if that was before `end`.
spec fn has_first_clearings(
  state: State,
  deal: DealId,
  end: Moment,
  cleared: Map<FactId, Moment>,
) -> Bool {
  (every fact, at in cleared { at < end and terms.is_cleared_at(state, fact, at) })
    and every fact: FactId {
      if terms.is_fact_of(state, fact, deal) {
        terms.is_confidential_until(state, fact, cleared.get(fact) else end)
      }
    }
}

// `told` has the first time that she was told each fact in this deal, if that was before `end`.
spec fn has_first_tellings(
  state: State,
  deal: DealId,
  analyst: AnalystId,
  end: Moment,
  told: Map<FactId, Moment>,
) -> Bool {
  (every fact, at in told {
    at < end and terms.is_first_told_in_deal_at(state, deal, analyst, fact, at)
  })
    and every fact: FactId {
      every at: Moment {
        if at < end and terms.was_told_in_deal_at(state, deal, analyst, fact, at) { told.has(fact) }
      }
    }
}

fn insider(
  state: State,
  deal: DealId,
  analyst: AnalystId,
  told: Map<FactId, Moment>,
  end: Moment,
  cleared: Map<FactId, Moment>,
) -> Insider? {
  proved require has_first_tellings(state, deal, analyst, end, told)
  proved require has_first_clearings(state, deal, end, cleared)
  claim every fact: FactId {
    if terms.became_insider(state, deal, analyst, fact, end) {
      result is some(listed) and terms.lists(listed, analyst, fact)
    }
  }

  claim if result is some(listed) {
    listed.analyst == analyst and terms.is_right_entry(state, deal, end, listed)
  }

  // If any telling came before the fact was cleared, then so did the first.
  prove every fact: FactId {
    if terms.became_insider(state, deal, analyst, fact, end) {
      told.get(fact) is some(at) and at <= (cleared.get(fact) else at)
    }
  }

  facts = told.filter_map((fact, told_at) => {
    cleared_at = cleared.get(fact)
    if cleared_at is some(at) and at < told_at { return none }
    some(InsideFact { fact, told_at, cleared_at })
  })

  prove every line in facts { terms.is_right_line(state, deal, analyst, end, line) }
  if facts.is_empty() { return none }
  name = state.analysts.get(analyst)?.name else panic("an analyst is never removed")
  Insider { analyst, name, is_inside: facts.any(fact => fact.cleared_at is none), facts }
}

// When each of the deal's facts was first cleared, if that was before `end`.
fn clearing_times(state: State, deal: DealId, end: Moment) -> Map<FactId, Moment> {
  claim has_first_clearings(state, deal, end, result)

  facts = state.facts.all_with_key(it => it.deal, deal).keys()
  var cleared = Map<FactId, Moment>()
  for done, fact in facts {
    invariant every id, at in cleared { at < end and terms.is_cleared_at(state, id, at) }
    invariant every id in facts[..done] {
      terms.is_confidential_until(state, id, cleared.get(id) else end)
    }

    if knowledge.first_cleared_at(state, fact) is some(at) and at < end { cleared[fact] = at }
  }

  cleared
}

// Order doesn't count, since a correction can change it and leave all else the same.
pub fn say_the_same(a: [Insider], b: [Insider]) -> Bool { in_order(a) == in_order(b) }

fn in_order(list: [Insider]) -> List<Insider> {
  list
    .map(listed => Insider { ..listed, facts: listed.facts.sorted_by(line => Str(line.fact)) })
    .sorted_by(listed => Str(listed.analyst))
}
