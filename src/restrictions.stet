// The companies that each analyst has to keep away from.
import error
import json { Json }
import time { Date }
import server/http { Request, SignedIn, Staff }
import server/verbs { Verbs }
import ./knowledge
import ./records { AnalystId, CompanyCode, FactId }
import ./release { Outlook, Release }
import ./state { database, State }

pub fn add_routes(edit router: http.Router<Text>) {
  router.read("GET /analysts/:analyst/restrictions", show)
  router.read("GET /me/restrictions", show_own)
}

// Returns each company that she's restricted on, with the facts that keep her there.
pub fn restrictions_of(state: State, analyst: AnalystId) -> Map<CompanyCode, Set<FactId>> {
  var found = Map<CompanyCode, Set<FactId>>()
  for id in knowledge.facts_held(state, analyst) {
    for company in knowledge.stored_fact(state, id).companies {
      found.get_or_insert(company, Set()).add(id)
    }
  }

  found
}

fn release_from(state: State, held: [FactId], today: Date) -> Release {
  release.expected(held.map(id => knowledge.stored_fact(state, id).expected_on), today)
}

data Restriction {
  company: CompanyCode,
  outlook: Outlook,
  expected_release: Date?,
  facts: List<FactId>??,  // Only compliance staff are shown these.
}

Restriction is Json { writes_null = true }

// The outlook and the date here are for the last of her restrictions.
data Standing { outlook: Outlook, expected_release: Date?, restrictions: List<Restriction> }
Standing is Json { writes_null = true }

fn standing(state: State, analyst: AnalystId, today: Date, shows_facts: Bool) -> Standing {
  _ = error.found(state.analysts.get(analyst))
  var restrictions = restrictions_of(state, analyst).map((company, held) => {
    end = release_from(state, held.keys(), today)
    facts = if shows_facts { some(some(held.keys())) } else { none }
    Restriction { company, outlook: end.outlook(), expected_release: end.date(), facts }
  })

  restrictions.sort_by(restriction => restriction.company[..])
  last = release_from(state, knowledge.facts_held(state, analyst), today)
  Standing { outlook: last.outlook(), expected_release: last.date(), restrictions }
}

fn show(_: Staff<Text>, request: Request, analyst: AnalystId) -> Standing {
  today = time.date(Clock.now())
  database.read(request, state => standing(state, analyst, today, shows_facts: true))
}

fn show_own(caller: SignedIn<Text>, request: Request) -> Standing {
  today = time.date(Clock.now())
  database.read(request, state => standing(state, AnalystId(caller.id), today, shows_facts: false))
}
