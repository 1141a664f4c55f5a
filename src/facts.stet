// The confidential facts of a deal.
import error
import json { Json }
import time { Date }
import server/http { Request, Response, Staff }
import ./companies { check_registered }
import ./knowledge { Status }
import ./listing { Listing, Paging }
import ./records { CompanyCodes, DealId, Fact, FactId, max_facts_per_deal, Note, Stamp }
import ./routes
import ./state { database, stamp, State }

pub fn add_routes(edit router: http.Router<Text>) {
  routes.write(edit router, "POST /deals/:deal/facts", record)
  routes.read(edit router, "GET /deals/:deal/facts", list)
  routes.write(edit router, "PUT /facts/:fact/forecast", change_forecast)
}

data FactView {
  id: FactId,
  summary: Text,
  companies: CompanyCodes,
  status: Status,
  expected_on: Date?,
  recorded: Stamp,
}

FactView is Json { writes_null = true }

fn view(state: State, id: FactId, fact: Fact) -> FactView {
  Fact { summary, companies, expected_on, recorded, .. } = fact
  FactView { id, summary, companies, status: knowledge.status_of(state, id), expected_on, recorded }
}

data NewFact is Json { summary: Note, companies: CompanyCodes, expected_on: Date? = none }

// An abandoned deal can still gain facts, since its ending may be one.
fn record(caller: Staff<Text>, request: Request, deal: DealId, new: NewFact) -> Response {
  database.write(request, caller, (state, tx) => {
    _ = error.found(state.deals.get(deal))
    check_registered(state, new.companies)
    if state.facts.count_by(it => it.deal, deal) >= max_facts_per_deal {
      fail error.conflict("The deal has too many facts.", code: "deal_full")
    }

    id = FactId(tx.new_id())
    NewFact { summary, companies, expected_on } = new
    fact = Fact { deal, summary, companies, expected_on, recorded: stamp(tx) }
    state.facts.insert(id, fact)
    http.json_of(201, view(state, id, fact))
  })
}

fn list(_: Staff<Text>, request: Request, deal: DealId, paging: Paging) -> Listing<FactView> {
  database.read(request, state => {
    _ = error.found(state.deals.get(deal))
    rows = state.facts.all_with_key(it => it.deal, deal)
    Listing(rows.page(paging.from, paging.limit, (id, fact) => view(state, id, fact)))
  })
}

data Forecast is Json { expected_on: Date? }

fn change_forecast(caller: Staff<Text>, request: Request, fact: FactId, new: Forecast) -> Response {
  database.write(request, caller, (state, _) => {
    updated = Fact { ..error.found(state.facts.get(fact)), expected_on: new.expected_on }
    state.facts.put(fact, updated)
    http.json_of(200, view(state, fact, updated))
  })
}

// Fails unless the deal exists, and each of these is one of its facts.
pub fn check_in_deal(state: State, deal: DealId, ids: [FactId]) {
  _ = error.found(state.deals.get(deal))
  if not ids.all(id => state.facts.get(id)?.deal == deal) {
    fail error.bad_request("One of those isn't a fact of this deal.", code: "unknown_fact")
  }
}
