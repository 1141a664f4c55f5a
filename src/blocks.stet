// What an analyst's restrictions mean for her other work.
import json { Json }
import time { Date }
import ./knowledge
import ./records { AnalystId, Assignment, AssignmentId, CompanyCode }
import ./release { Outlook }
import ./restrictions
import ./state { State }
import ./terms

// Which of some companies she's restricted on, and when she can expect to be free on them all.
pub data Block { companies: List<CompanyCode>, outlook: Outlook, expected_release: Date? }
pub Block is Json { writes_null = true }

pub spec fn is_right_block(
  state: State,
  analyst: AnalystId,
  companies: List<CompanyCode>,
  today: Date,
  shown: Block?,
) -> Bool {
  block = shown else return not terms.is_blocked(state, analyst, companies)
  terms.is_blocked(state, analyst, companies)
    and (every company: CompanyCode {
      block.companies.has(company)
        == (companies.has(company) and terms.is_restricted(state, analyst, company))
    })
    and block.companies.strictly_sorted((x, y) => x < y)
    and terms.is_right_outlook(
      state, analyst, companies, today, block.outlook, block.expected_release,
    )
}

// Returns none if she's free on all of the companies.
pub fn block_on(
  state: State,
  analyst: AnalystId,
  companies: List<CompanyCode>,
  today: Date,
) -> Block? {
  claim is_right_block(state, analyst, companies, today, result)

  wanted = Set.of(companies)
  held = knowledge.facts_held(state, analyst).filter(id => {
    knowledge.stored_fact(state, id).companies.any(code => wanted.has(code))
  })

  if held.is_empty() { return none }
  restricted = knowledge.companies_of(state, held)
  end = restrictions.release_from(state, held, today)
  Block {
    companies: wanted.keys().filter(code => restricted.has(code)).sorted(),
    outlook: end.outlook(),
    expected_release: end.date(),
  }
}

// The ids of those assignments that her restrictions leave her free to do, in the same order.
pub fn unblocked(
  state: State,
  analyst: AnalystId,
  rows: [(AssignmentId, Assignment)],
) -> List<AssignmentId> {
  if rows.is_empty() { return [] }
  restricted = knowledge.companies_of(state, knowledge.facts_held(state, analyst))
  rows.filter(row => not row.1.companies.any(code => restricted.has(code))).map(row => row.0)
}

// Her active assignments that would be suspended if she were restricted on these companies too.
pub fn at_risk(state: State, analyst: AnalystId, at_stake: Set<CompanyCode>) -> List<AssignmentId> {
  claim every id: AssignmentId {
    result.has(id)
      == (terms.is_active(state, id)
        and state.assignments.row(id) is some(row)
        and row.analyst == analyst
        and any code in row.companies { at_stake.has(code) })
  }

  claim every companies: List<CompanyCode> {
    if every code: CompanyCode { companies.has(code) == at_stake.has(code) } {
      result.size == terms.would_suspend(state, analyst, companies)
    }
  }

  rows =
    state.open_assignments(analyst).filter(row => row.1.companies.any(code => at_stake.has(code)))
  unblocked(state, analyst, rows)
}
