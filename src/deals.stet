// Deals, each of which groups some facts.
import error
import json { Json }
import time { Date }
import server/http { Request, Response, Staff }
import ./listing { Listing, Paging }
import ./records { Abandonment, Deal, DealId, Name, Note, Stamp }
import ./routes
import ./seats
import ./state { database, stamp, State }

pub fn add_routes(edit router: http.Router<Text>) {
  routes.write(edit router, "POST /deals", open)
  routes.read(edit router, "GET /deals", list)
  routes.write(edit router, "POST /deals/:deal/abandon", abandon)
}

data DealView { id: DealId, name: Text, recorded: Stamp, abandoned: Abandonment? }
DealView is Json { writes_null = true }

fn view(id: DealId, deal: Deal) -> DealView {
  DealView { id, name: deal.name, recorded: deal.recorded, abandoned: deal.abandoned }
}

data NewDeal is Json { name: Name }

fn open(caller: Staff<Text>, request: Request, new: NewDeal) -> Response {
  database.write(request, caller, (state, tx) => {
    id = DealId(tx.new_id())
    deal = Deal { name: new.name, recorded: stamp(tx) }
    state.deals.insert(id, deal)
    http.json_of(201, view(id, deal))
  })
}

fn list(_: Staff<Text>, request: Request, paging: Paging) -> Listing<DealView> {
  database.read(request, state => {
    Listing(state.deals.all().page(paging.from, paging.limit, (id, deal) => view(id, deal)))
  })
}

// Fails if there's no such deal, or it has been abandoned.
pub fn live_deal(state: State, id: DealId) -> Deal {
  deal = error.found(state.deals.get(id))
  if deal.abandoned is not none {
    fail error.conflict("The deal has been abandoned.", code: "abandoned")
  }

  deal
}

data Abandon is Json { reason: Note, expected_stale_on: Date? = none }

fn abandon(caller: Staff<Text>, request: Request, deal: DealId, given: Abandon) -> Response {
  database.write(request, caller, (state, tx) => {
    abandoned = Abandonment { reason: given.reason, recorded: stamp(tx) }
    ended = Deal { ..live_deal(state, deal), abandoned }
    state.deals.put(deal, ended)
    members = state.seats.all().under(deal).keys()
    seats.leave_all(edit state, members, stamp(tx))

    // The planned announcements won't come, so their dates no longer say anything. The facts stay
    // confidential until someone declares them stale.
    for id in state.facts.all_with_key(it => it.deal, deal).keys() {
      _ = state.facts.update(id, fact => { fact.expected_on = given.expected_stale_on })
    }

    http.json_of(200, view(deal, ended))
  })
}
