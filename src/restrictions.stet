// The companies that each analyst has to keep away from.
part proofs/restrictions

import error
import json { Json }
import time { Date }
import server/http { Request, SignedIn, Staff }
import ./by_company { ByCompany, file_under, is_filed }
import ./holdings
import ./knowledge
import ./records { AnalystId, CompanyCode, FactId }
import ./release { Outlook, Release }
import ./routes
import ./state { database, State }
import ./terms

pub fn add_routes(edit router: http.Router<Text>) {
  routes.read(edit router, "GET /analysts/:analyst/restrictions", show)
  routes.read(edit router, "GET /me/restrictions", show_own)
}

// Returns each company that she's restricted on, with the facts that keep her there.
fn restrictions_of(state: State, analyst: AnalystId) -> ByCompany {
  claim every company: CompanyCode {
    result.has(company) == terms.is_restricted(state, analyst, company)
  }

  claim every company: CompanyCode {
    every fact: FactId {
      is_filed(result, company, fact)
        == (terms.holds(state, analyst, fact) and terms.is_about(state, fact, company))
    }
  }

  var found = ByCompany()
  held = holdings.facts_held(state, analyst)
  for done, id in held {
    invariant every company: CompanyCode {
      if found.has(company) { terms.is_restricted(state, analyst, company) }
    }

    invariant every company: CompanyCode {
      every fact: FactId {
        is_filed(found, company, fact)
          == (held[..done].has(fact) and terms.is_about(state, fact, company))
      }
    }

    file_under(edit found, knowledge.stored_fact(state, id).companies, id)
  }

  found
}

// These are all the facts that keep her from `companies`, or from any if that's none.
pub spec fn are_held(
  state: State,
  analyst: AnalystId,
  companies: List<CompanyCode>?,
  facts: [FactId],
) -> Bool {
  every fact: FactId {
    facts.has(fact) == terms.keeps_from(state, analyst, companies, fact)
  }
}

pub fn release_from(state: State, held: [FactId], today: Date) -> Release {
  claim every analyst: AnalystId {
    every companies: List<CompanyCode>? {
      if are_held(state, analyst, companies, held) {
        terms.is_right_outlook(state, analyst, companies, today, result.outlook(), result.date())
      }
    }
  }

  claim (result is :free) == held.is_empty()
  claim if result is :on(date) {
    not date.is_before(today) and every id in held { terms.is_expected_by(state, id, date) }
  }

  release.expected(held.map(id => knowledge.stored_fact(state, id).expected_on), today)
}

data Restriction {
  company: CompanyCode,
  outlook: Outlook,
  expected_release: Date?,
  facts: List<FactId>??,  // Only compliance staff are shown these.
}

Restriction is Json { writes_null = true }

// The outlook and the date here are for the last of her restrictions.
data Standing { outlook: Outlook, expected_release: Date?, restrictions: List<Restriction> }
Standing is Json { writes_null = true }

fn describe(
  state: State,
  company: CompanyCode,
  held: [FactId],
  today: Date,
  shows_facts: Bool,
) -> Restriction {
  claim result.company == company
  claim (result.outlook is :free) == held.is_empty()
  claim if shows_facts {
    result.facts is some(some(facts)) and facts == held
  } else {
    result.facts is none
  }

  claim every analyst: AnalystId {
    if are_held(state, analyst, [company], held) {
      terms.is_right_outlook(
        state,
        analyst,
        [company],
        today,
        result.outlook,
        result.expected_release,
      )
    }
  }

  claim if result.expected_release is some(date) {
    not date.is_before(today) and every id in held { terms.is_expected_by(state, id, date) }
  }

  end = release_from(state, held, today)
  facts = if shows_facts { some(some(copy held)) } else { none }
  Restriction { company, outlook: end.outlook(), expected_release: end.date(), facts }
}

fn standing(state: State, analyst: AnalystId, today: Date, shows_facts: Bool) -> Standing {
  claim fails == (state.analysts.row(analyst) is none)
  claim if succeeds {
    every company: CompanyCode {
      terms.is_restricted(state, analyst, company)
        == any shown in result.restrictions { shown.company == company }
    }
  }

  claim if succeeds {
    terms.is_right_outlook(state, analyst, none, today, result.outlook, result.expected_release)
  }

  claim if succeeds {
    every shown in result.restrictions {
      terms.is_right_outlook(
        state,
        analyst,
        [shown.company],
        today,
        shown.outlook,
        shown.expected_release,
      )
    }
  }

  claim if succeeds {
    every i in 1..result.restrictions.size {
      result.restrictions[i - 1].company < result.restrictions[i].company
    }
  }

  // Compliance staff are shown just the facts that hold her, and she's shown none.
  claim if succeeds {
    every shown in result.restrictions {
      if shows_facts {
        shown.facts is some(some(facts)) and are_held(state, analyst, [shown.company], facts)
      } else {
        shown.facts is none
      }
    }
  }

  // She's never called free while she holds a fact, or promised a day that's too early.
  claim if succeeds and result.outlook is :free {
    every fact: FactId { not terms.holds(state, analyst, fact) }
  }

  claim if succeeds {
    every shown in result.restrictions { shown.outlook is not :free }
  }

  claim if succeeds and result.expected_release is some(date) {
    not date.is_before(today) and every fact: FactId {
      if terms.holds(state, analyst, fact) { terms.is_expected_by(state, fact, date) }
    }
  }

  claim if succeeds {
    every shown in result.restrictions {
      if shown.expected_release is some(date) {
        not date.is_before(today) and every fact: FactId {
          if terms.holds(state, analyst, fact) and terms.is_about(state, fact, shown.company) {
            terms.is_expected_by(state, fact, date)
          }
        }
      }
    }
  }

  _ = error.found(state.analysts.get(analyst))
  found = restrictions_of(state, analyst)
  prove every company, facts in found { are_held(state, analyst, [company], facts) }
  prove every _, facts in found { not facts.is_empty() }
  restrictions = found.keys()
    .sorted()
    .map(company => { describe(state, company, found[company], today, shows_facts) })

  last = release_from(state, holdings.facts_held(state, analyst), today)
  Standing { outlook: last.outlook(), expected_release: last.date(), restrictions }
}

fn show(_: Staff<Text>, request: Request, analyst: AnalystId) -> Standing {
  today = time.date(Clock.now())
  database.read(request, state => standing(state, analyst, today, shows_facts: true))
}

fn show_own(caller: SignedIn<Text>, request: Request) -> Standing {
  claim before standing(_, analyst, _, shows_facts) {
    analyst == AnalystId(caller.id) and not shows_facts
  }

  today = time.date(Clock.now())
  database.read(request, state => standing(state, AnalystId(caller.id), today, shows_facts: false))
}
