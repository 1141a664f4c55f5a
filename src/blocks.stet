// What an analyst's restrictions mean for her other work.
import json { Json }
import time { Date }
import ./groups { has_pair, Restricted }
import ./holdings { Cache }
import ./knowledge
import ./records { AnalystId, Assignment, AssignmentId, CompanyCode, FactId }
import ./release { Outlook }
import ./restrictions
import ./state { State }
import ./terms

// Which of some companies she's restricted on, and when she can expect to be free on them all.
pub data Block { companies: List<CompanyCode>, outlook: Outlook, expected_release: Date? }
pub Block is Json { writes_null = true }

pub spec fn is_right_block(
  state: State,
  analyst: AnalystId,
  companies: List<CompanyCode>,
  today: Date,
  shown: Block?,
) -> Bool {
  block = shown else return not terms.is_blocked(state, analyst, companies)
  terms.is_blocked(state, analyst, companies)
    and (every company: CompanyCode {
      block.companies.has(company)
        == (companies.has(company) and terms.is_restricted(state, analyst, company))
    })
    and block.companies.strictly_sorted((x, y) => x < y)
    and terms.is_right_outlook(
      state, analyst, companies, today, block.outlook, block.expected_release,
    )
}

// Returns none if she's free on all of the companies.
pub fn block_on(
  state: State,
  analyst: AnalystId,
  companies: List<CompanyCode>,
  today: Date,
  cache: Cache = Cache(),
) -> Block? {
  proved require cache.fits(state)
  claim is_right_block(state, analyst, companies, today, result)

  held = facts_held_on(state, analyst, companies, cache)
  if held.is_empty() { return none }

  restricted = knowledge.companies_of(state, held)
  prove every code in companies {
    restricted.has(code) == terms.is_restricted(state, analyst, code)
  }

  end = restrictions.release_from(state, held, today)
  Block {
    companies: sorted_among(companies, restricted),
    outlook: end.outlook(),
    expected_release: end.date(),
  }
}

// Those of the companies that are in `kept`, once each.
fn sorted_among(companies: [CompanyCode], kept: Set<CompanyCode>) -> List<CompanyCode> {
  claim every code: CompanyCode { result.has(code) == (companies.has(code) and kept.has(code)) }
  claim result.strictly_sorted((x, y) => x < y)

  Set.of(companies).keys().filter(code => kept.has(code)).sorted()
}

fn facts_held_on(
  state: State,
  analyst: AnalystId,
  companies: List<CompanyCode>,
  cache: Cache,
) -> List<FactId> {
  proved require cache.fits(state)
  claim restrictions.are_held(state, analyst, companies, result)

  holdings.facts_held(state, analyst, cache).filter(id => is_about_any(state, id, companies))
}

fn is_about_any(state: State, fact: FactId, companies: [CompanyCode]) -> Bool {
  claim result == terms.is_about_any(state, fact, companies)

  knowledge.stored_fact(state, fact).companies.any(code => companies.has(code))
}

// The ids of those assignments that are on none of the `restricted` companies, in the same order.
pub fn unblocked(
  rows: [(AssignmentId, Assignment)],
  restricted: Set<CompanyCode>,
) -> List<AssignmentId> {
  claim every id: AssignmentId {
    result.has(id) == any row in rows {
      row.0 == id and not any code in row.1.companies { restricted.has(code) }
    }
  }

  claim if rows.all_distinct(row => row.0) { result.all_distinct(id => id) }

  rows.filter(row => not row.1.companies.any(code => restricted.has(code))).map(row => row.0)
}

// It's an open assignment of hers, on one of these companies.
spec fn is_work_on(
  state: State,
  analyst: AnalystId,
  at_stake: Set<CompanyCode>,
  id: AssignmentId,
) -> Bool {
  terms.is_open(state, analyst, id)
    and state.assignments.row(id) is some(row)
    and any code in row.companies { at_stake.keys().has(code) }
}

fn work_on(
  state: State,
  analyst: AnalystId,
  at_stake: Set<CompanyCode>,
) -> List<(AssignmentId, Assignment)> {
  claim result.all_distinct(row => row.0)
  claim every row in result {
    state.assignments.row(row.0) == some(row.1) and is_work_on(state, analyst, at_stake, row.0)
  }

  claim every id: AssignmentId {
    if is_work_on(state, analyst, at_stake, id) {
      any row in result { row.0 == id }
    }
  }

  state.open_assignments(analyst).filter(row => row.1.companies.any(code => at_stake.has(code)))
}

fn companies_in(rows: [(AssignmentId, Assignment)]) -> List<CompanyCode> {
  claim every row in rows {
    every code in row.1.companies { result.has(code) }
  }

  rows.flat_map(row => row.1.companies)
}

// It says rightly whether she's restricted on each company of her work on `at_stake`.
pub spec fn covers(
  state: State,
  surveyed: Restricted,
  analyst: AnalystId,
  at_stake: Set<CompanyCode>,
) -> Bool {
  every id: AssignmentId {
    if is_work_on(state, analyst, at_stake, id) and state.assignments.row(id) is some(row) {
      surveyed.has(analyst) and every code in row.companies {
        has_pair(surveyed, analyst, code) == terms.is_restricted(state, analyst, code)
      }
    }
  }
}

// Finds out all that `at_risk` needs to know of these analysts' restrictions.
pub fn survey(state: State, analysts: [AnalystId], at_stake: Set<CompanyCode>) -> Restricted {
  claim every analyst in analysts { covers(state, result, analyst, at_stake) }

  var working = List<AnalystId>(), companies = Set<CompanyCode>()
  for done, analyst in analysts {
    invariant every i in 0..done {
      every id: AssignmentId {
        if is_work_on(state, analysts[i], at_stake, id) and state.assignments.row(id) is some(row) {
          working.has(analysts[i]) and every code in row.companies { companies.has(code) }
        }
      }
    }

    rows = work_on(state, analyst, at_stake)
    if not rows.is_empty() { working.push(analyst) }
    companies.extend(companies_in(rows))
  }

  groups.restricted_among(state, working, companies)
}

// Her active assignments that would be suspended if she were restricted on these companies too.
pub fn at_risk(
  state: State,
  analyst: AnalystId,
  at_stake: Set<CompanyCode>,
  surveyed: Restricted,
) -> List<AssignmentId> {
  proved require covers(state, surveyed, analyst, at_stake)
  claim every id: AssignmentId {
    result.has(id) == terms.is_at_risk(state, analyst, at_stake.keys(), id)
  }

  claim result.all_distinct(id => id)

  restricted = surveyed.get(analyst) else return []
  unblocked(work_on(state, analyst, at_stake), restricted)
}

pub fn count_at_risk(
  state: State,
  analyst: AnalystId,
  at_stake: Set<CompanyCode>,
  surveyed: Restricted,
) -> Int {
  proved require covers(state, surveyed, analyst, at_stake)
  claim every companies: List<CompanyCode> {
    if every code: CompanyCode { companies.has(code) == at_stake.has(code) } {
      result == terms.would_suspend(state, analyst, companies)
    }
  }

  found = at_risk(state, analyst, at_stake, surveyed)
  prove every companies: List<CompanyCode> {
    if every code: CompanyCode { companies.has(code) == at_stake.has(code) } {
      found.size == terms.would_suspend(state, analyst, companies)
    }
  } by {
    counts_each_once(state, analyst, companies, found)
  }

  found.size
}

proof fn counts_each_once(
  state: State,
  analyst: AnalystId,
  companies: [CompanyCode],
  found: [AssignmentId],
) {
  require found.all_distinct(id => id)
  require every id: AssignmentId {
    found.has(id) == terms.is_at_risk(state, analyst, companies, id)
  }

  claim found.size == terms.would_suspend(state, analyst, companies)

  all = state.assignments.contents()
    .keys()
    .filter(id => terms.is_at_risk(state, analyst, companies, id))
  pigeonhole(found, id => id, all)
  pigeonhole(all, id => id, found)
}
