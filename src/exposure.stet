// Who is already restricted on some of a list of companies, by which deals, and which teams are.
//
// Suggestions and availability ask that about the whole bank. holdings.stet and groups.stet start
// from the analysts, so they would read every briefing that it has ever held. This starts from the
// companies, and reads only the briefings of their confidential facts.
import bitset { BitSet }
import ./knowledge
import ./records { Analyst, AnalystId, CompanyCode, DealId, FactId, Team }
import ./state { State }
import ./terms

// Which of the companies at stake an analyst is already restricted on, and by which deals. The
// companies are positions in that list, since a set of codes for every analyst can outgrow a
// request's memory.
pub data Exposure { companies: BitSet = BitSet(), deals: Set<DealId> = Set() }

pub type Exposures = Map<AnalystId, Exposure>

pub spec fn has_company(found: Exposures, analyst: AnalystId, position: Int) -> Bool {
  found.get(analyst) is some(exposure) and exposure.companies.has(position)
}

pub spec fn has_deal(found: Exposures, analyst: AnalystId, deal: DealId) -> Bool {
  found.get(analyst) is some(exposure) and exposure.deals.has(deal)
}

pub spec fn are_right_exposures(state: State, companies: [CompanyCode], found: Exposures) -> Bool {
  every analyst: AnalystId {
    (every i in 0..companies.size {
      has_company(found, analyst, i) == terms.is_restricted(state, analyst, companies[i])
    })
      and every deal: DealId {
        has_deal(found, analyst, deal) == terms.is_restricted_by(state, analyst, deal, companies)
      }
  }
}

pub fn exposures_to(state: State, companies: [CompanyCode]) -> Exposures {
  claim are_right_exposures(state, companies, result)

  related = facts_about(state, companies)
  var found = Exposures()
  for id, at_stake in related {
    invariant every analyst: AnalystId {
      every i in 0..companies.size {
        if has_company(found, analyst, i) { terms.is_restricted(state, analyst, companies[i]) }
      }
    }

    invariant every analyst: AnalystId {
      every deal: DealId {
        if has_deal(found, analyst, deal) {
          terms.is_restricted_by(state, analyst, deal, companies)
        }
      }
    }

    invariant every analyst: AnalystId {
      every fact: FactId {
        if related.has(fact) and not _rest.has(fact) and terms.holds(state, analyst, fact) {
          state.facts.row(fact) is some(row)
            and has_deal(found, analyst, row.deal)
            and every i in 0..companies.size {
              if terms.is_about(state, fact, companies[i]) { has_company(found, analyst, i) }
            }
        }
      }
    }

    if not knowledge.is_confidential(state, id) { continue }
    deal = knowledge.stored_fact(state, id).deal
    expose(edit found, knowledge.analysts_told(state, id), at_stake, deal)
  }

  found
}

spec fn has_position<K: Key>(sets: Map<K, BitSet>, key: K, position: Int) -> Bool {
  sets.get(key) is some(set) and set.has(position)
}

// Each fact that's about any of the companies, with the positions of those.
fn facts_about(state: State, companies: [CompanyCode]) -> Map<FactId, BitSet> {
  claim every fact: FactId {
    result.has(fact) == terms.is_about_any(state, fact, companies)
  }

  claim every fact: FactId {
    every i in 0..companies.size {
      has_position(result, fact, i) == terms.is_about(state, fact, companies[i])
    }
  }

  var related = Map<FactId, BitSet>()
  for position, company in companies {
    invariant every fact: FactId {
      related.has(fact) == any i in 0..position { terms.is_about(state, fact, companies[i]) }
    }

    invariant every fact: FactId {
      every i in 0..companies.size {
        has_position(related, fact, i)
          == (i < position and terms.is_about(state, fact, companies[i]))
      }
    }

    ids = state.facts.all_with_key(it => it.company, company).keys()
    mark(edit related, ids, position)
  }

  related
}

fn mark(edit related: Map<FactId, BitSet>, ids: [FactId], position: Size) {
  claim every fact: FactId {
    related.has(fact) == ((old related).has(fact) or ids.has(fact))
  }

  claim every fact: FactId {
    every i: Int {
      has_position(related, fact, i)
        == (has_position(old related, fact, i) or (i == position and ids.has(fact)))
    }
  }

  for id in ids { related.get_or_insert(id, BitSet()).add(position) }
}

fn expose(edit found: Exposures, analysts: Set<AnalystId>, at_stake: BitSet, deal: DealId) {
  claim every analyst: AnalystId {
    every i: Int {
      has_company(found, analyst, i)
        == (has_company(old found, analyst, i) or (analysts.has(analyst) and at_stake.has(i)))
    }
  }

  claim every analyst: AnalystId {
    every other: DealId {
      has_deal(found, analyst, other)
        == (has_deal(old found, analyst, other) or (analysts.has(analyst) and other == deal))
    }
  }

  for analyst in analysts {
    invariant every someone: AnalystId {
      every i: Int {
        has_company(found, someone, i)
          == (has_company(old found, someone, i)
            or (analysts.has(someone) and not _rest.has(someone) and at_stake.has(i)))
      }
    }

    invariant every someone: AnalystId {
      every other: DealId {
        has_deal(found, someone, other)
          == (has_deal(old found, someone, other)
            or (analysts.has(someone) and not _rest.has(someone) and other == deal))
      }
    }

    edit exposure = found.get_or_insert(analyst, Exposure {})
    exposure.companies.add_all(at_stake)
    exposure.deals.add(deal)
  }
}

fn team_restrictions(analysts: [(AnalystId, Analyst)], exposures: Exposures) -> Map<Team, BitSet> {
  claim every team: Team {
    every i: Int {
      has_position(result, team, i) == any row in analysts {
        row.1.is_active and row.1.team == team and has_company(exposures, row.0, i)
      }
    }
  }

  var by_team = Map<Team, BitSet>()
  for (id, analyst) in analysts {
    if not analyst.is_active { continue }
    exposure = exposures.get(id) else continue
    by_team.get_or_insert(analyst.team, BitSet()).add_all(exposure.companies)
  }

  by_team
}

// How many of the positions below `size` aren't in the set. A proof knows nothing of
// `BitSet.count`.
pub fn count_missing(set: BitSet, size: Size) -> Int {
  claim result == range_list(0, size).count(i => not set.has(i))

  var missing = 0
  for position in 0..size {
    if not set.has(position) { missing += 1 }
  }

  missing
}

// How many of the companies are new to each team. A team that's left out is restricted on none.
pub fn team_costs(state: State, companies: [CompanyCode], exposures: Exposures) -> Map<Team, Int> {
  proved require are_right_exposures(state, companies, exposures)
  claim every team: Team {
    (result.get(team) else companies.size) == terms.new_to_team(state, team, companies)
  }

  by_team = team_restrictions(state.analysts.all().to_list(), exposures)
  prove every team: Team {
    every i in 0..companies.size {
      has_position(by_team, team, i) == terms.is_team_restricted(state, team, companies[i])
    }
  }

  var costs = Map<Team, Int>()
  for team, restricted in by_team {
    invariant every other: Team {
      if by_team.has(other) and not _rest.has(other) {
        costs.get(other) == terms.new_to_team(state, other, companies)
      } else {
        not costs.has(other)
      }
    }

    prove every i in 0..companies.size {
      restricted.has(i) == terms.is_team_restricted(state, team, companies[i])
    }

    costs[team] = count_missing(restricted, companies.size)
  }

  costs
}
