// Recording who was told what.
import error
import format
import json { Json }
import server/http { Request, Response, Staff }
import ./allowances
import ./facts
import ./knowledge
import ./listing { Listing, Paging }
import ./records {
  AnalystId, AnalystIds, AssignmentId, CompanyCode, FactId, Briefing, BriefingId, DealId,
  DocumentId, FactIds, Stamp,
}
import ./routes
import ./state { database, event_time, stamp, State }
import ./suspensions
import ./terms

pub fn add_routes(edit router: http.Router<Text>) {
  // Counting a large deal's pairs can mean reading all of its briefings, and finding what it
  // suspends means looking up each fact that its analysts were ever told.
  router.with(http.Options { cpu: 10s, memory: 2 << 30 }, group => {
    routes.write(edit group, "POST /deals/:deal/briefings", record)
  })

  routes.read(edit router, "GET /deals/:deal/briefings", list)
}

data BriefingView is Json {
  id: BriefingId,
  analysts: AnalystIds,
  facts: FactIds,
  at: Moment,
  recorded: Stamp,
  document: DocumentId?,
  corrections: Int,
}

fn view(state: State, id: BriefingId, briefing: Briefing) -> BriefingView {
  Briefing { analysts, facts: told, at, recorded, document, .. } = briefing
  BriefingView {
    id,
    analysts,
    facts: told,
    at,
    recorded,
    document,
    corrections: state.strikes.count_under(id),
  }
}

data NewBriefing is Json { analysts: AnalystIds, facts: FactIds, at: Moment? = none }

data Recorded is Json { briefing: format.Flat<BriefingView>, suspends: List<AssignmentId> }

// Returns the assignments that it turns from active to suspended, oldest first.
fn save(edit state: State, id: BriefingId, briefing: Briefing) -> List<AssignmentId> {
  claim if terms.is_valid(old state) {
    every work: AssignmentId {
      result.has(work) == (terms.is_active(old state, work) and terms.is_suspended(state, work))
    }
  }

  confidential = briefing.facts.filter(fact => knowledge.is_confidential(state, fact))
  at_stake = knowledge.companies_of(state, confidential)
  suspended = suspensions.at_risk(state, briefing.analysts, at_stake)
  state.briefings.insert(id, briefing)
  spec is_valid = terms.is_valid(old state)
  prove if is_valid {
    every analyst: AnalystId {
      every fact: FactId {
        terms.holds(state, analyst, fact)
          == (terms.holds(old state, analyst, fact)
            or (briefing.analysts.has(analyst) and confidential.has(fact)))
      }
    }
  }

  prove if is_valid {
    every analyst: AnalystId {
      every code: CompanyCode {
        terms.is_restricted(state, analyst, code)
          == (terms.is_restricted(old state, analyst, code)
            or (briefing.analysts.has(analyst) and at_stake.has(code)))
      }
    }
  }

  suspended
}

// A briefing may be recorded late, so it isn't refused because the deal has ended or an analyst has
// left the bank.
fn record(caller: Staff<Text>, request: Request, deal: DealId, new: NewBriefing) -> Response {
  database.write(request, caller, (state, tx) => {
    facts.check_in_deal(state, deal, new.facts)
    if not new.analysts.all(id => state.analysts.has(id)) {
      fail error.bad_request("One of those isn't an analyst.", code: "unknown_analyst")
    }

    id = BriefingId(tx.new_id())
    at = event_time(tx, new.at)
    briefing = Briefing { deal, analysts: new.analysts, facts: new.facts, at, recorded: stamp(tx) }
    allowances.spend(edit state, briefing)
    suspends = save(edit state, id, briefing)
    http.json_of(201, Recorded { briefing: format.Flat(view(state, id, briefing)), suspends })
  })
}

fn list(_: Staff<Text>, request: Request, deal: DealId, paging: Paging) -> Listing<BriefingView> {
  database.read(request, state => {
    _ = error.found(state.deals.get(deal))
    rows = state.briefings.all_with_key(it => it.deal, deal)
    Listing(rows.page(paging.from, paging.limit, (id, row) => view(state, id, row)))
  })
}
