// Which analysts could be briefed on a deal at the least cost to their teams.
import bitset { BitSet }
import json { Json }
import server/http { Request, Staff }
import server/verbs { Verbs }
import ./deals
import ./facts
import ./knowledge
import ./listing { PageSize }
import ./records { Analyst, AnalystId, CompanyCode, DealId, FactId, Team }
import ./seats
import ./state { database, State }

pub fn add_routes(edit router: http.Router<Text>) {
  router.read("GET /deals/:deal/suggestions", show)
}

// With no `fact`, the briefing would cover all of the deal's.
data Wanted is http.Query { fact: List<FactId> = [], team: Team? = none, limit: PageSize = 10 }

data Suggestion {
  analyst: AnalystId,
  name: Text,
  team: Text,
  new_restrictions: Int,      // companies that she isn't restricted on yet
  new_to_team: Int,           // those of them that nobody on her team is restricted on
  other_deals: List<DealId>,  // which already restrict her on some of the companies
}

data Suggestions is Json { companies: List<CompanyCode>, suggestions: List<Suggestion> }

fn show(_: Staff<Text>, request: Request, deal: DealId, wanted: Wanted) -> Suggestions {
  database.read(request, state => {
    facts.check_in_deal(state, deal, wanted.fact)
    _ = deals.live_deal(state, deal)
    suggest(state, deal, wanted)
  })
}

fn suggest(state: State, deal: DealId, wanted: Wanted) -> Suggestions {
  companies = companies_at_stake(state, deal, wanted.fact)
  exposures = exposures_to(state, companies)
  active = state.analysts.all().to_list().filter(((_, analyst)) => analyst.is_active)
  by_team = team_restrictions(active, exposures)

  var candidates = List<Suggestion>()
  for (id, analyst) in active {
    if seats.is_on_deal(state, deal, id) { continue }
    if wanted.team is some(team) and analyst.team != team { continue }
    exposure = exposures.get(id) else Exposure {}
    candidates.push(Suggestion {
      analyst: id,
      name: analyst.name,
      team: analyst.team,
      new_restrictions: companies.size - exposure.companies.count(),
      new_to_team: companies.size - (by_team.get(analyst.team)?.count() else 0),
      other_deals: exposure.deals.keys().filter(other => other != deal),
    })
  }

  Suggestions { companies, suggestions: cheapest(candidates, wanted.limit) }
}

// Candidates who cost the same stay in their order.
fn cheapest(candidates: [Suggestion], limit: PageSize) -> List<Suggestion> {
  candidates.sorted_by(it => (it.new_restrictions, it.new_to_team)).first_items(limit)
}

// The companies that the briefing would restrict someone on, in order.
fn companies_at_stake(state: State, deal: DealId, chosen: [FactId]) -> List<CompanyCode> {
  var companies = Set<CompanyCode>()
  for (id, fact) in state.facts.all_with_key(it => it.deal, deal).to_list() {
    is_chosen = chosen.is_empty() or chosen.has(id)
    if is_chosen and knowledge.is_confidential(state, id) { companies.extend(fact.companies) }
  }

  companies.keys().sorted()
}

// Which of the companies at stake an analyst is already restricted on, and by which deals. The
// companies are positions in that list, since a set of codes for every analyst can outgrow a
// request's memory.
data Exposure { companies: BitSet = BitSet(), deals: Set<DealId> = Set() }

// This starts from the companies and not from the analysts, so that it doesn't have to read every
// briefing that the bank has ever held.
fn exposures_to(state: State, companies: [CompanyCode]) -> Map<AnalystId, Exposure> {
  var related = Map<FactId, BitSet>(), found = Map<AnalystId, Exposure>()
  for position, company in companies {
    for id in state.facts.all_with_key(it => it.company, company).keys() {
      related.get_or_insert(id, BitSet()).add(position)
    }
  }

  for id, at_stake in related {
    if not knowledge.is_confidential(state, id) { continue }
    deal = knowledge.stored_fact(state, id).deal
    for analyst in knowledge.analysts_told(state, id) {
      edit exposure = found.get_or_insert(analyst, Exposure {})
      exposure.companies.add_all(at_stake)
      exposure.deals.add(deal)
    }
  }

  found
}

fn team_restrictions(
  analysts: [(AnalystId, Analyst)],
  exposures: Map<AnalystId, Exposure>,
) -> Map<Team, BitSet> {
  var by_team = Map<Team, BitSet>()
  for (id, analyst) in analysts {
    exposure = exposures.get(id) else continue
    by_team.get_or_insert(analyst.team, BitSet()).add_all(exposure.companies)
  }

  by_team
}
