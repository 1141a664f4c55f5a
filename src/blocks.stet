// What an analyst's restrictions mean for her other work.
import json { Json }
import time { Date }
import ./knowledge
import ./records { AnalystId, Assignment, AssignmentId, CompanyCode, FactId }
import ./release { Outlook }
import ./restrictions
import ./state { State }
import ./terms

// Which of some companies she's restricted on, and when she can expect to be free on them all.
pub data Block { companies: List<CompanyCode>, outlook: Outlook, expected_release: Date? }
pub Block is Json { writes_null = true }

pub spec fn is_right_block(
  state: State,
  analyst: AnalystId,
  companies: List<CompanyCode>,
  today: Date,
  shown: Block?,
) -> Bool {
  block = shown else return not terms.is_blocked(state, analyst, companies)
  terms.is_blocked(state, analyst, companies)
    and (every company: CompanyCode {
      block.companies.has(company)
        == (companies.has(company) and terms.is_restricted(state, analyst, company))
    })
    and block.companies.strictly_sorted((x, y) => x < y)
    and terms.is_right_outlook(
      state, analyst, companies, today, block.outlook, block.expected_release,
    )
}

// Returns none if she's free on all of the companies.
pub fn block_on(
  state: State,
  analyst: AnalystId,
  companies: List<CompanyCode>,
  today: Date,
) -> Block? {
  claim is_right_block(state, analyst, companies, today, result)

  held = facts_held_on(state, analyst, companies)
  if held.is_empty() { return none }

  restricted = knowledge.companies_of(state, held)
  prove every code in companies {
    restricted.has(code) == terms.is_restricted(state, analyst, code)
  }

  end = restrictions.release_from(state, held, today)
  Block {
    companies: sorted_among(companies, restricted),
    outlook: end.outlook(),
    expected_release: end.date(),
  }
}

// Those of the companies that are in `kept`, once each.
fn sorted_among(companies: [CompanyCode], kept: Set<CompanyCode>) -> List<CompanyCode> {
  claim every code: CompanyCode { result.has(code) == (companies.has(code) and kept.has(code)) }
  claim result.strictly_sorted((x, y) => x < y)

  Set.of(companies).keys().filter(code => kept.has(code)).sorted()
}

fn facts_held_on(state: State, analyst: AnalystId, companies: List<CompanyCode>) -> List<FactId> {
  claim restrictions.are_held(state, analyst, companies, result)

  knowledge.facts_held(state, analyst).filter(id => is_about_any(state, id, companies))
}

fn is_about_any(state: State, fact: FactId, companies: [CompanyCode]) -> Bool {
  claim result == terms.is_about_any(state, fact, companies)

  knowledge.stored_fact(state, fact).companies.any(code => companies.has(code))
}

// The ids of those assignments that her restrictions leave her free to do, in the same order.
pub fn unblocked(
  state: State,
  analyst: AnalystId,
  rows: [(AssignmentId, Assignment)],
) -> List<AssignmentId> {
  claim every id: AssignmentId {
    result.has(id) == any row in rows {
      row.0 == id and not terms.is_blocked(state, analyst, row.1.companies)
    }
  }

  claim if rows.all_distinct(row => row.0) { result.all_distinct(id => id) }

  if rows.is_empty() { return [] }
  restricted = knowledge.companies_of(state, knowledge.facts_held(state, analyst))
  prove every code: CompanyCode {
    restricted.has(code) == terms.is_restricted(state, analyst, code)
  }

  rows.filter(row => not row.1.companies.any(code => restricted.has(code))).map(row => row.0)
}

// Her active assignments that would be suspended if she were restricted on these companies too.
pub fn at_risk(state: State, analyst: AnalystId, at_stake: Set<CompanyCode>) -> List<AssignmentId> {
  claim every id: AssignmentId {
    result.has(id) == terms.is_at_risk(state, analyst, at_stake.keys(), id)
  }

  claim result.all_distinct(id => id)

  open = state.open_assignments(analyst)
  unblocked(state, analyst, open.filter(row => row.1.companies.any(code => at_stake.has(code))))
}

pub fn count_at_risk(state: State, analyst: AnalystId, at_stake: Set<CompanyCode>) -> Int {
  claim every companies: List<CompanyCode> {
    if every code: CompanyCode { companies.has(code) == at_stake.has(code) } {
      result == terms.would_suspend(state, analyst, companies)
    }
  }

  found = at_risk(state, analyst, at_stake)
  prove every companies: List<CompanyCode> {
    if every code: CompanyCode { companies.has(code) == at_stake.has(code) } {
      found.size == terms.would_suspend(state, analyst, companies)
    }
  } by {
    counts_each_once(state, analyst, companies, found)
  }

  found.size
}

proof fn counts_each_once(
  state: State,
  analyst: AnalystId,
  companies: [CompanyCode],
  found: [AssignmentId],
) {
  require found.all_distinct(id => id)
  require every id: AssignmentId {
    found.has(id) == terms.is_at_risk(state, analyst, companies, id)
  }

  claim found.size == terms.would_suspend(state, analyst, companies)

  all = state.assignments.contents()
    .keys()
    .filter(id => terms.is_at_risk(state, analyst, companies, id))
  pigeonhole(found, id => id, all)
  pigeonhole(all, id => id, found)
}
