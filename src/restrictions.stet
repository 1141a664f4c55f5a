// The companies that each analyst has to keep away from.
import error
import json { Json }
import server/http { Request, SignedIn, Staff }
import server/verbs { Verbs }
import ./knowledge
import ./records { AnalystId, CompanyCode, FactId }
import ./state { database, State }

pub fn add_routes(edit router: http.Router<Text>) {
  router.read("GET /analysts/:analyst/restrictions", show)
  router.read("GET /me/restrictions", show_own)
}

// Returns each company that she's restricted on, with the facts that keep her there.
pub fn restrictions_of(state: State, analyst: AnalystId) -> Map<CompanyCode, Set<FactId>> {
  var found = Map<CompanyCode, Set<FactId>>()
  for id in knowledge.facts_told(state, analyst) {
    if not knowledge.is_confidential(state, id) { continue }
    for company in knowledge.stored_fact(state, id).companies {
      found.get_or_insert(company, Set()).add(id)
    }
  }

  found
}

// Only compliance staff are shown the facts.
data Restriction { company: CompanyCode, facts: List<FactId>?? }
data Standing { restrictions: List<Restriction> }
Standing is Json { writes_null = true }

fn standing(state: State, analyst: AnalystId, shows_facts: Bool) -> Standing {
  _ = error.found(state.analysts.get(analyst))
  restrictions = restrictions_of(state, analyst).map((company, held) => {
    Restriction { company, facts: if shows_facts { some(held.keys()) } else { none } }
  })

  Standing { restrictions: restrictions.sorted_by(restriction => restriction.company[..]) }
}

fn show(_: Staff<Text>, request: Request, analyst: AnalystId) -> Standing {
  database.read(request, state => standing(state, analyst, shows_facts: true))
}

fn show_own(caller: SignedIn<Text>, request: Request) -> Standing {
  database.read(request, state => standing(state, AnalystId(caller.id), shows_facts: false))
}
