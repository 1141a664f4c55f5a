// Finding the insiders who were told a fact after the time that a clearance would have. If that
// time is mistyped, or the clock has been set back, they would drop off the insider lists.
import ./first_told
import ./knowledge
import ./records { AnalystId, BriefingId, Clearance, ClearanceId, DealId, FactId }
import ./state { State }
import ./terms

pub data FirstTelling { analyst: AnalystId, fact: FactId, at: Moment }

pub fn insider_told_after(state: State, facts: [FactId], at: Moment) -> FirstTelling? {
  claim if result is some(found) {
    facts.has(found.fact)
      and at < found.at
      and terms.is_inside_from(state, found.analyst, found.fact, found.at)
  }

  claim if result is none {
    every fact in facts { terms.has_no_insider_after(state, fact, at) }
  }

  for fact in facts {
    if late_insiders(state, fact, at).first() is some(found) { return found }
  }

  none
}

// The first moment from `now` on by which every insider of these facts had been told them.
pub fn after_every_insider(state: State, facts: [FactId], now: Moment) -> Moment {
  claim now <= result and every fact in facts { terms.has_no_insider_after(state, fact, result) }
  claim result == now or any fact in facts {
    any analyst: AnalystId { terms.is_inside_from(state, analyst, fact, result) }
  }

  var latest = now
  for fact in facts {
    latest = late_insiders(state, fact, latest).map(told => told.at).max() else latest
  }

  latest
}

// Those who were first told the fact after `at`, while it was confidential.
fn late_insiders(state: State, fact: FactId, at: Moment) -> List<FirstTelling> {
  claim every found in result {
    found.fact == fact
      and at < found.at
      and terms.is_inside_from(state, found.analyst, fact, found.at)
  }

  claim every later: Moment {
    if at <= later and every found in result { found.at <= later } {
      terms.has_no_insider_after(state, fact, later)
    }
  }

  // Nearly every clearance stops here, without looking at who was told.
  if is_cleared_by(state, fact, at) or not is_briefed_after(state, fact, at) { return [] }

  cleared = knowledge.first_cleared_at(state, fact)
  first_told.for_fact(state, fact).filter_map((analyst, told) => {
    if at < told <= (cleared else told) {
      some(FirstTelling { analyst, fact, at: told })
    } else {
      none
    }
  })
}

fn is_cleared_by(state: State, fact: FactId, at: Moment) -> Bool {
  claim if result {
    any cleared: Moment { cleared <= at and terms.is_cleared_at(state, fact, cleared) }
  }

  for row in state.clearances.all_with_key(it => it.fact, fact) {
    if row.read(it => it.at) <= at and not state.withdrawals.has((row.key(), fact)) { return true }
  }

  false
}

fn is_briefed_after(state: State, fact: FactId, at: Moment) -> Bool {
  claim result or every id: BriefingId {
    if state.briefings.row(id) is some(briefing) and briefing.facts.has(fact) { briefing.at <= at }
  }

  for row in state.briefings.all_with_key(it => it.fact, fact) {
    if row.read(it => it.at) > at { return true }
  }

  false
}

// A clearance that comes after each of its facts' insiders was told takes nobody off a list.
pub proof fn nobody_drops_off(before: State, after: State, added: Clearance) {
  require identical(after.briefings, before.briefings), identical(after.strikes, before.strikes)
  require every fact: FactId {
    every at: Moment {
      if terms.is_cleared_at(after, fact, at) {
        terms.is_cleared_at(before, fact, at) or (added.facts.has(fact) and at == added.at)
      }
    }
  }

  claim if terms.is_filed_by_deal(before)
      and every fact in added.facts { terms.has_no_insider_after(before, fact, added.at) } {
    terms.keeps_insiders(before, after)
  }
}
