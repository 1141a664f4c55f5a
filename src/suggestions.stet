// Which analysts could be briefed on a deal at the least cost to their teams.
import json { Json }
import server/http { Request, Staff }
import ./analysts { check_team }
import ./deals
import ./exposure {
  are_right_exposures, count_missing, Exposure, Exposures, exposures_to, has_deal, team_costs,
}
import ./facts
import ./knowledge
import ./listing { PageSize }
import ./records { Analyst, AnalystId, CompanyCode, DealId, FactId, Team }
import ./routes
import ./seats
import ./state { database, State }
import ./suspensions
import ./terms

pub fn add_routes(edit router: http.Router<Text>) {
  routes.read(edit router, "GET /deals/:deal/suggestions", show)
}

// With no `fact`, the briefing would cover all of the deal's.
data Wanted is http.Query { fact: List<FactId> = [], team: Team? = none, limit: PageSize = 10 }

data Suggestion {
  analyst: AnalystId,
  name: Text,
  team: Text,
  new_restrictions: Int,      // companies that she isn't restricted on yet
  new_to_team: Int,           // those of them that nobody on her team is restricted on
  would_suspend: Int,         // her active assignments that are on any of the companies
  other_deals: List<DealId>,  // which already restrict her on some of the companies
}

data Suggestions is Json { companies: List<CompanyCode>, suggestions: List<Suggestion> }

fn show(_: Staff<Text>, request: Request, deal: DealId, wanted: Wanted) -> Suggestions {
  database.read(request, state => {
    facts.check_in_deal(state, deal, wanted.fact)
    _ = deals.live_deal(state, deal)
    check_team(state, wanted.team)
    suggest(state, deal, wanted)
  })
}

fn suggest(state: State, deal: DealId, wanted: Wanted) -> Suggestions {
  claim every company: CompanyCode {
    result.companies.has(company) == terms.is_at_stake(state, deal, wanted.fact, company)
  }

  claim every j in 0..result.companies.size {
    every i in 0..j { result.companies[i] != result.companies[j] }
  }

  claim every shown in result.suggestions {
    terms.is_available(state, deal, wanted.team, shown.analyst)
      and is_right(state, deal, result.companies, shown)
  }

  claim result.suggestions.size <= wanted.limit and is_ranked(result.suggestions)

  // Someone is left out only if the list is full, and nobody on it costs more than she would.
  claim every analyst: AnalystId {
    if terms.is_available(state, deal, wanted.team, analyst) {
      (any shown in result.suggestions { shown.analyst == analyst })
        or (result.suggestions.size == wanted.limit
          and state.analysts.row(analyst) is some(row)
          and every shown in result.suggestions {
            costs_at_most(
              shown,
              terms.new_to_analyst(state, analyst, result.companies),
              terms.new_to_team(state, row.team, result.companies),
              terms.would_suspend(state, analyst, result.companies),
            )
          })
    }
  }

  companies = companies_at_stake(state, deal, wanted.fact)
  candidates = candidates_for(state, deal, wanted.team, companies)
  Suggestions { companies, suggestions: cheapest(candidates, wanted.limit) }
}

spec fn is_right(state: State, deal: DealId, companies: [CompanyCode], shown: Suggestion) -> Bool {
  state.analysts.row(shown.analyst) is some(row)
    and shown.name == row.name
    and shown.team == row.team
    and shown.new_restrictions == terms.new_to_analyst(state, shown.analyst, companies)
    and shown.new_to_team == terms.new_to_team(state, row.team, companies)
    and shown.would_suspend == terms.would_suspend(state, shown.analyst, companies)
    and every other: DealId {
      shown.other_deals.has(other)
        == (other != deal and terms.is_restricted_by(state, shown.analyst, other, companies))
    }
}

spec fn costs_at_most(
  shown: Suggestion,
  new_restrictions: Int,
  new_to_team: Int,
  would_suspend: Int,
) -> Bool {
  shown.new_restrictions < new_restrictions
    or (shown.new_restrictions == new_restrictions and shown.new_to_team < new_to_team)
    or (shown.new_restrictions == new_restrictions
      and shown.new_to_team == new_to_team
      and shown.would_suspend <= would_suspend)
}

spec fn has_no_repeats(list: [Suggestion]) -> Bool {
  every j in 0..list.size {
    every i in 0..j { list[i].analyst != list[j].analyst }
  }
}

// The cheapest come first, and nobody comes twice.
spec fn is_ranked(list: [Suggestion]) -> Bool {
  has_no_repeats(list) and every j in 0..list.size {
    every i in 0..j {
      costs_at_most(list[i], list[j].new_restrictions, list[j].new_to_team, list[j].would_suspend)
    }
  }
}

fn candidates_for(
  state: State,
  deal: DealId,
  team: Team?,
  companies: [CompanyCode],
) -> List<Suggestion> {
  claim has_no_repeats(result)
  claim every shown in result {
    terms.is_available(state, deal, team, shown.analyst) and is_right(state, deal, companies, shown)
  }

  claim every analyst: AnalystId {
    if terms.is_available(state, deal, team, analyst) {
      any shown in result { shown.analyst == analyst }
    }
  }

  exposures = exposures_to(state, companies)
  analysts = state.analysts.all().to_list().filter(((id, analyst)) => {
    analyst.is_active
      and not seats.is_on_deal(state, deal, id)
      and (team is none or team == analyst.team)
  })

  by_team = team_costs(state, companies, exposures)

  // Her assignments may be suspended already by other companies, which `exposures` leaves out.
  at_risk = suspensions.count_at_risk(state, analysts.map(row => row.0), companies)

  var candidates = List<Suggestion>()
  for done, (id, analyst) in analysts {
    invariant has_no_repeats(candidates)
    invariant every shown in candidates {
      any i in 0..done { analysts[i].0 == shown.analyst }
    }

    invariant every i in 0..done {
      if terms.is_available(state, deal, team, analysts[i].0) {
        any shown in candidates { shown.analyst == analysts[i].0 }
      }
    }

    candidates.push(
      suggestion(
        state,
        deal,
        companies,
        exposures,
        id,
        analyst,
        by_team.get(analyst.team) else companies.size,
        at_risk.get(id) else 0,
      )
    )
  }

  candidates
}

fn suggestion(
  state: State,
  deal: DealId,
  companies: [CompanyCode],
  exposures: Exposures,
  id: AnalystId,
  analyst: Analyst,
  new_to_team: Int,
  would_suspend: Int,
) -> Suggestion {
  proved require are_right_exposures(state, companies, exposures)
  proved require state.analysts.row(id) == some(analyst),
    new_to_team == terms.new_to_team(state, analyst.team, companies),
    would_suspend == terms.would_suspend(state, id, companies)
  claim result.analyst == id and is_right(state, deal, companies, result)

  exposure = exposures.get(id) else Exposure {}
  prove every i in 0..companies.size {
    exposure.companies.has(i) == terms.is_restricted(state, id, companies[i])
  }

  other_deals = exposure.deals.keys().filter(other => other != deal)
  prove every other: DealId { exposure.deals.has(other) == has_deal(exposures, id, other) }
  prove every other: DealId {
    other_deals.has(other)
      == (other != deal and terms.is_restricted_by(state, id, other, companies))
  }

  Suggestion {
    analyst: id,
    name: analyst.name,
    team: analyst.team,
    new_restrictions: count_missing(exposure.companies, companies.size),
    new_to_team,
    would_suspend,
    other_deals,
  }
}

// Candidates who cost the same stay in their order.
fn cheapest(candidates: [Suggestion], limit: PageSize) -> List<Suggestion> {
  claim result.size <= limit and every shown in result { candidates.has(shown) }
  claim if has_no_repeats(candidates) { is_ranked(result) }
  claim every other in candidates {
    result.has(other)
      or (result.size == limit and every shown in result {
        costs_at_most(shown, other.new_restrictions, other.new_to_team, other.would_suspend)
      })
  }

  candidates
    .sorted_by(it => (it.new_restrictions, it.new_to_team, it.would_suspend))
    .first_items(limit)
}

// The companies that the briefing would restrict someone on, in order.
fn companies_at_stake(state: State, deal: DealId, chosen: [FactId]) -> List<CompanyCode> {
  claim every company: CompanyCode {
    result.has(company) == terms.is_at_stake(state, deal, chosen, company)
  }

  claim every j in 0..result.size {
    every i in 0..j { result[i] != result[j] }
  }

  var companies = Set<CompanyCode>()
  rows = state.facts.all_with_key(it => it.deal, deal).to_list()
  for done, (id, fact) in rows {
    invariant every company in companies { terms.is_at_stake(state, deal, chosen, company) }
    invariant every i in 0..done {
      if (chosen.is_empty() or chosen.has(rows[i].0)) and not terms.is_cleared(state, rows[i].0) {
        every company in rows[i].1.companies { companies.has(company) }
      }
    }

    is_chosen = chosen.is_empty() or chosen.has(id)
    if is_chosen and knowledge.is_confidential(state, id) { companies.extend(fact.companies) }
  }

  companies.keys().sorted()
}
