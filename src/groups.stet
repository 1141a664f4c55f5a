// Which companies each of a group of analysts is restricted on. They have often been at the same
// briefings, so this goes through each briefing once, and keeps none of them.
//
// A briefing holds up other writers while it waits for this. holdings.stet and exposure.stet would
// both take a step for each analyst and each fact that she holds, which is 100 times as many for a
// group of 100 with a shared past.
import ./by_company { ByCompany, file_under, is_filed }
import ./knowledge
import ./records { AnalystId, BriefingId, CompanyCode, FactId }
import ./state { State }
import ./terms

pub type Restricted = Map<AnalystId, Set<CompanyCode>>

pub spec fn has_pair(found: Restricted, analyst: AnalystId, company: CompanyCode) -> Bool {
  found.get(analyst) is some(codes) and codes.has(company)
}

// Which of the companies each of the analysts is restricted on.
pub fn restricted_among(
  state: State,
  analysts: [AnalystId],
  companies: Set<CompanyCode>,
) -> Restricted {
  claim every analyst: AnalystId { result.has(analyst) == analysts.has(analyst) }
  claim every analyst in analysts {
    every company in companies {
      has_pair(result, analyst, company) == terms.is_restricted(state, analyst, company)
    }
  }

  var found = Restricted.of(analysts, analyst => (analyst, Set())), by_fact = CompaniesByFact()
  ids = briefings_of(state, analysts).keys()
  for done, id in ids {
    invariant are_right_companies(state, companies, by_fact)
    invariant every analyst: AnalystId { found.has(analyst) == analysts.has(analyst) }
    invariant every analyst in analysts {
      every company in companies {
        has_pair(found, analyst, company)
          == any i in 0..done { restricts(state, ids[i], analyst, company) }
      }
    }

    _ = state.briefings.read(id, briefing => {
      secrets = secrets_by_company(state, edit by_fact, companies, briefing.facts)
      restrict(edit found, state, id, briefing.analysts, secrets)
    })
  }

  found
}

// She holds a fact about the company from this briefing.
spec fn restricts(state: State, id: BriefingId, analyst: AnalystId, company: CompanyCode) -> Bool {
  any fact: FactId {
    terms.tells(state, id, analyst, fact) and is_secret_of(state, fact, company)
  }
}

spec fn is_secret_of(state: State, fact: FactId, company: CompanyCode) -> Bool {
  not terms.is_cleared(state, fact) and terms.is_about(state, fact, company)
}

fn briefings_of(state: State, analysts: [AnalystId]) -> Set<BriefingId> {
  claim every analyst in analysts {
    every id: BriefingId {
      if state.briefings.row(id) is some(row) and row.analysts.has(analyst) { result.has(id) }
    }
  }

  var found = Set<BriefingId>()
  for analyst in analysts {
    found.extend(state.briefings.all_with_key(it => it.analyst, analyst).keys())
  }

  found
}

// For each fact that has been looked up, those of the companies that it keeps its holders from.
type CompaniesByFact = Map<FactId, List<CompanyCode>>

spec fn are_right_companies(
  state: State,
  companies: Set<CompanyCode>,
  by_fact: CompaniesByFact,
) -> Bool {
  every fact, codes in by_fact {
    every code: CompanyCode {
      codes.has(code) == (companies.has(code) and is_secret_of(state, fact, code))
    }
  }
}

fn companies_closed_by(
  state: State,
  companies: Set<CompanyCode>,
  fact: FactId,
) -> List<CompanyCode> {
  claim every code: CompanyCode {
    result.has(code) == (companies.has(code) and is_secret_of(state, fact, code))
  }

  if not knowledge.is_confidential(state, fact) { return [] }
  knowledge.stored_fact(state, fact).companies.filter(code => companies.has(code))
}

// Those of the facts that are confidential, under each of the companies that they're about.
fn secrets_by_company(
  state: State,
  edit by_fact: CompaniesByFact,
  companies: Set<CompanyCode>,
  facts: [FactId],
) -> ByCompany {
  proved require are_right_companies(state, companies, by_fact)
  claim are_right_companies(state, companies, by_fact)
  claim every company: CompanyCode {
    every fact: FactId {
      is_filed(result, company, fact)
        == (facts.has(fact) and companies.has(company) and is_secret_of(state, fact, company))
    }
  }

  var found = ByCompany()
  for done, id in facts {
    invariant are_right_companies(state, companies, by_fact)
    invariant every company: CompanyCode {
      every fact: FactId {
        is_filed(found, company, fact)
          == (facts[..done].has(fact)
            and companies.has(company)
            and is_secret_of(state, fact, company))
      }
    }

    file_under(
      edit found,
      by_fact.get_or_insert_by(id, () => companies_closed_by(state, companies, id)),
      id,
    )
  }

  found
}

// Adds what this briefing restricts them on, after its corrections.
fn restrict(
  edit found: Restricted,
  state: State,
  id: BriefingId,
  analysts: [AnalystId],
  secrets: ByCompany,
) {
  claim every analyst: AnalystId { found.has(analyst) == (old found).has(analyst) }
  claim every analyst: AnalystId {
    every company: CompanyCode {
      has_pair(found, analyst, company)
        == (has_pair(old found, analyst, company)
          or (found.has(analyst) and analysts.has(analyst) and any fact: FactId {
            is_filed(secrets, company, fact) and state.strikes.row((id, analyst, fact)) is none
          }))
    }
  }

  if secrets.is_empty() { return }
  for analyst in analysts {
    edit codes = found.get(analyst) else continue
    add_told(edit codes, state, id, analyst, secrets)
  }
}

fn add_told(
  edit codes: Set<CompanyCode>,
  state: State,
  id: BriefingId,
  analyst: AnalystId,
  secrets: ByCompany,
) {
  claim every company: CompanyCode {
    codes.has(company)
      == ((old codes).has(company) or any fact: FactId {
        is_filed(secrets, company, fact) and state.strikes.row((id, analyst, fact)) is none
      })
  }

  for company, facts in secrets {
    if not codes.has(company) and facts.any(fact => not state.strikes.has((id, analyst, fact))) {
      codes.add(company)
    }
  }
}
