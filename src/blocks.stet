// A block: what keeps an analyst from working on some companies, and until when.
import json { Json }
import time { Date }
import ./holdings { Cache }
import ./knowledge
import ./records { AnalystId, CompanyCode, FactId }
import ./release { Outlook }
import ./restrictions
import ./state { State }
import ./terms

// Which of some companies she's restricted on, and when she can expect to be free on them all.
pub data Block { companies: List<CompanyCode>, outlook: Outlook, expected_release: Date? }
pub Block is Json { writes_null = true }

pub spec fn is_right_block(
  state: State,
  analyst: AnalystId,
  companies: List<CompanyCode>,
  today: Date,
  shown: Block?,
) -> Bool {
  block = shown else return not terms.is_blocked(state, analyst, companies)
  terms.is_blocked(state, analyst, companies)
    and (every company: CompanyCode {
      block.companies.has(company)
        == (companies.has(company) and terms.is_restricted(state, analyst, company))
    })
    and block.companies.strictly_sorted((x, y) => x < y)
    and terms.is_right_outlook(
      state, analyst, companies, today, block.outlook, block.expected_release,
    )
}

// Returns none if she's free on all of the companies.
pub fn block_on(
  state: State,
  analyst: AnalystId,
  companies: List<CompanyCode>,
  today: Date,
  cache: Cache = Cache(),
) -> Block? {
  proved require cache.fits(state)
  claim is_right_block(state, analyst, companies, today, result)

  held = facts_held_on(state, analyst, companies, cache)
  if held.is_empty() { return none }

  restricted = knowledge.companies_of(state, held)
  prove every code in companies {
    restricted.has(code) == terms.is_restricted(state, analyst, code)
  }

  end = restrictions.release_from(state, held, today)
  Block {
    companies: sorted_among(companies, restricted),
    outlook: end.outlook(),
    expected_release: end.date(),
  }
}

// Those of the companies that are in `kept`, once each.
fn sorted_among(companies: [CompanyCode], kept: Set<CompanyCode>) -> List<CompanyCode> {
  claim every code: CompanyCode { result.has(code) == (companies.has(code) and kept.has(code)) }
  claim result.strictly_sorted((x, y) => x < y)

  Set.of(companies).keys().filter(code => kept.has(code)).sorted()
}

fn facts_held_on(
  state: State,
  analyst: AnalystId,
  companies: List<CompanyCode>,
  cache: Cache,
) -> List<FactId> {
  proved require cache.fits(state)
  claim restrictions.are_held(state, analyst, companies, result)

  holdings.facts_held(state, analyst, cache).filter(id => is_about_any(state, id, companies))
}

fn is_about_any(state: State, fact: FactId, companies: [CompanyCode]) -> Bool {
  claim result == terms.is_about_any(state, fact, companies)

  knowledge.stored_fact(state, fact).companies.any(code => companies.has(code))
}
