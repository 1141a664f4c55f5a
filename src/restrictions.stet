// The companies that each analyst has to keep away from.
part proofs/restrictions

import error
import json { Json }
import time { Date }
import server/http { Request, SignedIn, Staff }
import ./by_company { ByCompany, file_under, is_filed }
import ./holdings
import ./knowledge
import ./records { AnalystId, CompanyCode, FactId }
import ./release { Outlook, Release }
import ./routes
import ./state { database, State }
import ./terms

pub fn add_routes(edit router: http.Router<Text>) {
  routes.read(edit router, "GET /analysts/:analyst/restrictions", show)
  routes.read(edit router, "GET /me/restrictions", show_own)
}

// Returns each company that she's restricted on, with the facts that keep her there.
fn restrictions_of(state: State, analyst: AnalystId) -> ByCompany {
  claim every company: CompanyCode {
    result.has(company) == terms.is_restricted(state, analyst, company)
  }

  claim every company: CompanyCode {
    every fact: FactId {
      is_filed(result, company, fact)
        == (terms.holds(state, analyst, fact) and terms.is_about(state, fact, company))
    }
  }

  var found = ByCompany()
  held = holdings.facts_held(state, analyst)
  for done, id in held {
    invariant every company: CompanyCode {
      if found.has(company) { terms.is_restricted(state, analyst, company) }
    }

    invariant every company: CompanyCode {
      every fact: FactId {
        is_filed(found, company, fact)
          == (held[..done].has(fact) and terms.is_about(state, fact, company))
      }
    }

    file_under(edit found, knowledge.stored_fact(state, id).companies, id)
  }

  found
}

// These are all the facts that keep her from `companies`, or from any if that's none.
pub spec fn are_held(
  state: State,
  analyst: AnalystId,
  companies: List<CompanyCode>?,
  facts: [FactId],
) -> Bool {
  every fact: FactId {
    facts.has(fact) == terms.keeps_from(state, analyst, companies, fact)
  }
}

pub fn release_from(state: State, held: [FactId], today: Date) -> Release {
  claim every analyst: AnalystId {
    every companies: List<CompanyCode>? {
      if are_held(state, analyst, companies, held) {
        terms.is_right_outlook(state, analyst, companies, today, result.outlook(), result.date())
      }
    }
  }

  // These two hold of any facts, and the claim above only of those that are just what someone
  // holds.
  claim (result is :free) == held.is_empty()
  claim if result is :on(date) {
    not date.is_before(today) and every id in held { terms.is_expected_by(state, id, date) }
  }

  release.expected(held.map(id => knowledge.stored_fact(state, id).expected_on), today)
}

data Restriction {
  company: CompanyCode,
  outlook: Outlook,
  expected_release: Date?,
  facts: List<FactId>??,  // Only compliance staff are shown these.
}

Restriction is Json { writes_null = true }

// The outlook and the date here are for the last of her restrictions.
data Standing { outlook: Outlook, expected_release: Date?, restrictions: List<Restriction> }
Standing is Json { writes_null = true }

// It's right about her release from its company. Compliance staff are shown just the facts that
// hold her there, and she's shown none.
spec fn is_right_restriction(
  state: State,
  analyst: AnalystId,
  today: Date,
  shows_facts: Bool,
  shown: Restriction,
) -> Bool {
  Restriction { company, outlook, expected_release, facts } = shown
  terms.is_right_outlook(state, analyst, [company], today, outlook, expected_release)
    and if shows_facts {
      facts is some(some(ids)) and are_held(state, analyst, [company], ids)
    } else {
      facts is none
    }
}

fn describe(
  state: State,
  analyst: AnalystId,
  company: CompanyCode,
  held: [FactId],
  today: Date,
  shows_facts: Bool,
) -> Restriction {
  proved require are_held(state, analyst, [company], held)
  claim result.company == company
  claim is_right_restriction(state, analyst, today, shows_facts, result)
  claim if result.facts is some(some(facts)) { facts == held }

  end = release_from(state, held, today)
  facts = if shows_facts { some(some(copy held)) } else { none }
  Restriction { company, outlook: end.outlook(), expected_release: end.date(), facts }
}

// guarantees.stet shows that these claims never call her free, or promise her a day, too early.
fn standing(state: State, analyst: AnalystId, today: Date, shows_facts: Bool) -> Standing {
  claim fails == (state.analysts.row(analyst) is none)
  claim if succeeds {
    every company: CompanyCode {
      terms.is_restricted(state, analyst, company)
        == any shown in result.restrictions { shown.company == company }
    }
  }

  claim if succeeds {
    terms.is_right_outlook(state, analyst, none, today, result.outlook, result.expected_release)
  }

  claim if succeeds {
    every shown in result.restrictions {
      is_right_restriction(state, analyst, today, shows_facts, shown)
    }
  }

  claim if succeeds {
    every i in 1..result.restrictions.size {
      result.restrictions[i - 1].company < result.restrictions[i].company
    }
  }

  _ = error.found(state.analysts.get(analyst))
  found = restrictions_of(state, analyst)
  prove every company, facts in found { are_held(state, analyst, [company], facts) }
  restrictions = found.keys()
    .sorted()
    .map(company => describe(state, analyst, company, found[company], today, shows_facts))

  last = release_from(state, holdings.facts_held(state, analyst), today)
  Standing { outlook: last.outlook(), expected_release: last.date(), restrictions }
}

fn show(_: Staff<Text>, request: Request, analyst: AnalystId) -> Standing {
  today = time.date(Clock.now())
  database.read(request, state => standing(state, analyst, today, shows_facts: true))
}

fn show_own(caller: SignedIn<Text>, request: Request) -> Standing {
  claim before standing(_, analyst, _, shows_facts) {
    analyst == AnalystId(caller.id) and not shows_facts
  }

  today = time.date(Clock.now())
  database.read(request, state => standing(state, AnalystId(caller.id), today, shows_facts: false))
}
