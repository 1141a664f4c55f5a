// What the records say about who knows what. Nothing here is stored, so it can't go out of date.
import ./records {
  AnalystId, Briefing, BriefingId, ClearanceId, ClearanceKind, CompanyCode, Fact, FactId,
}
import ./state { State }
import ./terms

// What she was told at this briefing, after its corrections.
pub fn facts_told_in(
  state: State,
  id: BriefingId,
  briefing: Briefing,
  analyst: AnalystId,
) -> List<FactId> {
  claim every fact: FactId {
    result.has(fact)
      == (briefing.facts.has(fact) and state.strikes.row((id, analyst, fact)) is none)
  }

  briefing.facts.filter(fact => not state.strikes.has((id, analyst, fact)))
}

// Who was told the fact at this briefing, after its corrections.
pub fn analysts_told_in(
  state: State,
  id: BriefingId,
  briefing: Briefing,
  fact: FactId,
) -> List<AnalystId> {
  claim every analyst: AnalystId {
    result.has(analyst)
      == (briefing.analysts.has(analyst) and state.strikes.row((id, analyst, fact)) is none)
  }

  briefing.analysts.filter(analyst => not state.strikes.has((id, analyst, fact)))
}

pub fn facts_told(state: State, analyst: AnalystId) -> Set<FactId> {
  claim every fact: FactId { result.has(fact) == terms.was_told(state, analyst, fact) }

  var told = Set<FactId>()
  for row in state.briefings.all_with_key(it => it.analyst, analyst) {
    invariant every fact in told { terms.was_told(state, analyst, fact) }
    invariant every id: BriefingId {
      every fact: FactId {
        if terms.tells(state, id, analyst, fact) { told.has(fact) or _rest.rows_left().has(id) }
      }
    }

    id = row.key()
    here = row.read(briefing => facts_told_in(state, id, briefing, analyst))
    prove every fact: FactId { here.has(fact) == terms.tells(state, id, analyst, fact) }
    told.extend(here)
  }

  told
}

pub fn analysts_told(state: State, fact: FactId) -> Set<AnalystId> {
  claim every analyst: AnalystId { result.has(analyst) == terms.was_told(state, analyst, fact) }

  var found = Set<AnalystId>()
  for row in state.briefings.all_with_key(it => it.fact, fact) {
    invariant every analyst in found { terms.was_told(state, analyst, fact) }
    invariant every id: BriefingId {
      every analyst: AnalystId {
        if terms.tells(state, id, analyst, fact) { found.has(analyst) or _rest.rows_left().has(id) }
      }
    }

    id = row.key()
    here = row.read(briefing => analysts_told_in(state, id, briefing, fact))
    prove every analyst: AnalystId { here.has(analyst) == terms.tells(state, id, analyst, fact) }
    found.extend(here)
  }

  found
}

// A whole clearance is too large to copy for each of its facts.
data Clearing { kind: ClearanceKind, at: Moment }

// The clearances that name this fact, after their corrections.
fn clearances_of(state: State, fact: FactId) -> List<Clearing> {
  claim every clearance in result { terms.is_cleared_at(state, fact, clearance.at) }
  claim every at: Moment {
    if terms.is_cleared_at(state, fact, at) {
      any clearance in result { clearance.at == at }
    }
  }

  var found = List<Clearing>()
  for row in state.clearances.all_with_key(it => it.fact, fact) {
    invariant every clearance in found { terms.is_cleared_at(state, fact, clearance.at) }
    invariant every id: ClearanceId {
      if terms.clears(state, id, fact) and state.clearances.row(id) is some(stored) {
        (any clearance in found { clearance.at == stored.at }) or _rest.rows_left().has(id)
      }
    }

    if state.withdrawals.has((row.key(), fact)) { continue }
    found.push(row.read(it => Clearing { kind: it.kind, at: it.at }))
  }

  found
}

pub fn first_cleared_at(state: State, fact: FactId) -> Moment? {
  claim if result is some(first) { terms.is_cleared_at(state, fact, first) }
  claim every at: Moment {
    if terms.is_cleared_at(state, fact, at) { result is some(first) and first <= at }
  }

  clearances_of(state, fact).map(clearance => clearance.at).min()
}

pub type Status = confidential | public | stale

// A stale fact that's announced after all is public.
pub fn status_of(state: State, fact: FactId) -> Status {
  if is_confidential(state, fact) { return :confidential }
  found = clearances_of(state, fact)
  if found.any(clearance => clearance.kind is :announcement) { :public } else { :stale }
}

pub fn is_confidential(state: State, fact: FactId) -> Bool {
  claim result == not terms.is_cleared(state, fact)

  // A fact may have any number of clearances, so this stops at the first that stands.
  for row in state.clearances.all_with_key(it => it.fact, fact) {
    if not state.withdrawals.has((row.key(), fact)) { return false }
  }

  true
}

// Every company that one of these facts is about.
pub fn companies_of(state: State, facts: [FactId]) -> Set<CompanyCode> {
  claim every company: CompanyCode {
    result.has(company) == any fact in facts { terms.is_about(state, fact, company) }
  }

  var found = Set<CompanyCode>()
  for done, id in facts {
    invariant every company: CompanyCode {
      found.has(company) == any fact in facts[..done] { terms.is_about(state, fact, company) }
    }

    found.extend(stored_fact(state, id).companies)
  }

  found
}

// For an id that comes from another row.
pub fn stored_fact(state: State, id: FactId) -> Fact {
  claim state.facts.row(id) == some(result)

  state.facts.get(id) else panic("a fact is never removed")
}
