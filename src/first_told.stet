// When an analyst was first told a fact, after corrections. `keep_earliest` decides that, and the
// other functions feed it from the index that suits their callers, so that none reads more
// briefings than it needs.
import server/store
import ./knowledge
import ./records { AnalystId, Briefing, BriefingId, DealId, FactId }
import ./state { State }
import ./terms

// The times go in a Map, which keeps the order of the records, or in a table, which can be paged.
// Copying a long past from one to the other would take half as much memory again.
trait Keyed<K, V> {
  value_at(self, key: K) -> V?
  set_value(edit self, key: K, take value: V)
}

Map<K: Copy + Owned, V: Copy> is Keyed<K, V> {
  fn value_at(self, key: K) -> V? { @get(key) }
  fn set_value(edit self, key: K, take value: V) { @put(key, value) }
}

store.Table<K, V, In, By> is Keyed<K, V> {
  fn value_at(self, key: K) -> V? { @get(key) }
  fn set_value(edit self, key: K, take value: V) { @put(key, value) }
}

// Briefings can be backdated, so the first to be recorded needn't be the earliest.
fn keep_earliest<K: Key + Copy + Owned, T: Keyed<K, Moment>>(edit first: T, keys: [K], at: Moment) {
  claim every key: K {
    was = (old first).value_at(key)
    first.value_at(key) == if keys.has(key) { some(min(was else at, at)) } else { was }
  }

  for key in keys {
    if first.value_at(key) is some(earlier) and earlier <= at { continue }
    first.set_value(key, at)
  }
}

// When each analyst was first told this fact.
pub fn for_fact(state: State, fact: FactId) -> Map<AnalystId, Moment> {
  claim every analyst, at in result { terms.was_told_at(state, analyst, fact, at) }
  claim every analyst: AnalystId {
    every at: Moment {
      if terms.was_told_at(state, analyst, fact, at) {
        result.get(analyst) is some(first) and first <= at
      }
    }
  }

  var found = Map<AnalystId, Moment>()
  for row in state.briefings.all_with_key(it => it.fact, fact) {
    invariant every analyst, at in found { terms.was_told_at(state, analyst, fact, at) }
    invariant every id: BriefingId {
      every analyst: AnalystId {
        if terms.tells(state, id, analyst, fact) and state.briefings.row(id) is some(briefing) {
          (found.get(analyst) is some(first) and first <= briefing.at) or _rest.rows_left().has(id)
        }
      }
    }

    id = row.key()
    (here, at) = row.read(it => (knowledge.analysts_told_in(state, id, it, fact), it.at))
    keep_earliest(edit found, here, at)
  }

  found
}

// When she was first told each fact, in the order that the facts were recorded.
pub fn for_analyst(state: State, analyst: AnalystId) -> store.Table<FactId, Moment> {
  claim every fact: FactId {
    if result.row(fact) is some(at) { terms.was_told_at(state, analyst, fact, at) }
  }

  claim every fact: FactId {
    every at: Moment {
      if terms.was_told_at(state, analyst, fact, at) {
        result.row(fact) is some(first) and first <= at
      }
    }
  }

  var found = store.Table<FactId, Moment>()
  for row in state.briefings.all_with_key(it => it.analyst, analyst) {
    invariant every id: BriefingId {
      every fact: FactId {
        if terms.tells(state, id, analyst, fact) and state.briefings.row(id) is some(briefing) {
          (found.row(fact) is some(first) and first <= briefing.at) or _rest.rows_left().has(id)
        }
      }
    }

    id = row.key()
    (here, at) = row.read(it => (knowledge.facts_told_in(state, id, it, analyst), it.at))
    prove every fact: FactId { here.has(fact) == terms.tells(state, id, analyst, fact) }
    keep_earliest(edit found, here, at)
  }

  found
}

pub type DealTimes = Map<AnalystId, Map<FactId, Moment>>

pub spec fn time_in(times: DealTimes, analyst: AnalystId, fact: FactId) -> Moment? {
  (try times.get(analyst)).get(fact)
}

// When each analyst was first told each fact at this deal's briefings, if that was before `end`.
// Everyone whom a briefing names is there, in the order that those were recorded.
//
// This reads each briefing once, and not once for each of its analysts, since a full deal's list
// has to be worked out while other writers wait.
pub fn for_deal(state: State, deal: DealId, end: Moment) -> DealTimes {
  claim every analyst: AnalystId {
    every fact: FactId {
      if time_in(result, analyst, fact) is some(at) {
        at < end and terms.was_told_in_deal_at(state, deal, analyst, fact, at)
      }
    }
  }

  claim every analyst: AnalystId {
    every fact: FactId {
      every at: Moment {
        if at < end and terms.was_told_in_deal_at(state, deal, analyst, fact, at) {
          time_in(result, analyst, fact) is some(first) and first <= at
        }
      }
    }
  }

  var found = DealTimes()
  for row in state.briefings.all_with_key(it => it.deal, deal) {
    invariant every analyst: AnalystId {
      every fact: FactId {
        if time_in(found, analyst, fact) is some(at) {
          at < end and terms.was_told_in_deal_at(state, deal, analyst, fact, at)
        }
      }
    }

    invariant every id: BriefingId {
      every analyst: AnalystId {
        every fact: FactId {
          if terms.tells(state, id, analyst, fact)
              and state.briefings.row(id) is some(briefing)
              and briefing.deal == deal
              and briefing.at < end {
            (time_in(found, analyst, fact) is some(first) and first <= briefing.at)
              or _rest.rows_left().has(id)
          }
        }
      }
    }

    add_briefing(edit found, state, row.key(), row.value(), end)
  }

  found
}

fn add_briefing(
  edit found: DealTimes,
  state: State,
  id: BriefingId,
  briefing: Briefing,
  end: Moment,
) {
  proved require state.briefings.row(id) == some(briefing)
  claim every analyst: AnalystId {
    every fact: FactId {
      was = time_in(old found, analyst, fact)
      is_told = briefing.at < end and terms.tells(state, id, analyst, fact)
      time_in(found, analyst, fact)
        == if is_told { some(min(was else briefing.at, briefing.at)) } else { was }
    }
  }

  for done, listener in briefing.analysts {
    invariant every analyst: AnalystId {
      every fact: FactId {
        was = time_in(old found, analyst, fact)
        is_told = briefing.at < end
          and briefing.analysts[..done].has(analyst)
          and terms.tells(state, id, analyst, fact)
        time_in(found, analyst, fact)
          == if is_told { some(min(was else briefing.at, briefing.at)) } else { was }
      }
    }

    edit hers = found.get_or_insert(listener, Map())
    if briefing.at < end {
      keep_earliest(edit hers, knowledge.facts_told_in(state, id, briefing, listener), briefing.at)
    }
  }
}
