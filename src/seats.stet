// Who is working on each deal. That decides who may open its documents, and has no bearing on
// restrictions.
import error
import json { Json }
import server/http { Request, Response, Staff }
import ./deals
import ./knowledge
import ./listing { Listing, Paging }
import ./records { AnalystId, DealId, Seat, Stamp, Stint }
import ./routes
import ./state { database, stamp, State }
import ./terms

pub fn add_routes(edit router: http.Router<Text>) {
  routes.write(edit router, "PUT /deals/:deal/members/:analyst", join)
  routes.write(edit router, "DELETE /deals/:deal/members/:analyst", leave)
  routes.read(edit router, "GET /deals/:deal/members", list)
}

pub fn is_on_deal(state: State, deal: DealId, analyst: AnalystId) -> Bool {
  state.seats.get((deal, analyst)) is some(seat) and seat.joined is not none
}

// She has to be briefed first, so that nobody works on a deal without a record of what she knows.
fn join(caller: Staff<Text>, request: Request, deal: DealId, analyst: AnalystId) -> Response {
  database.write(request, caller, (state, tx) => {
    _ = deals.live_deal(state, deal)
    if not error.found(state.analysts.get(analyst)).is_active {
      fail error.conflict("Her account is disabled.", code: "disabled")
    }

    told = knowledge.facts_told(state, analyst)
    if not state.facts.all_with_key(it => it.deal, deal).keys().any(fact => told.has(fact)) {
      fail error.conflict("Record her briefing on this deal first.", code: "not_briefed")
    }

    var seat = state.seats.get((deal, analyst)) else Seat {}
    seat.join(stamp(tx))
    state.seats.put((deal, analyst), seat)
    http.empty(204)
  })
}

fn leave(caller: Staff<Text>, request: Request, deal: DealId, analyst: AnalystId) -> Response {
  database.write(request, caller, (state, tx) => {
    tx.allow_when_full()
    if not state.seats.has((deal, analyst)) { fail error.not_found() }
    leave_all(edit state, [(deal, analyst)], stamp(tx))
    http.empty(204)
  })
}

pub fn leave_all(edit state: State, keys: [(DealId, AnalystId)], now: Stamp) {
  claim every key in keys { not terms.is_seated(state, key.0, key.1) }

  claim every key: (DealId, AnalystId) {
    if not keys.has(key) { state.seats.row(key) == (old state).seats.row(key) }
  }

  // So leaving lifts no restriction.
  claim state.differs_only_in_seats(old state)

  for key in keys { _ = state.seats.update(key, seat => seat.leave(now)) }
}

data Member { analyst: AnalystId, joined: Stamp?, past: List<Stint> }
Member is Json { writes_null = true }

fn list(_: Staff<Text>, request: Request, deal: DealId, paging: Paging) -> Listing<Member> {
  database.read(request, state => {
    _ = error.found(state.deals.get(deal))
    page = state.seats.all().under(deal).page(paging.from, paging.limit, ((_, analyst), seat) => {
      Member { analyst, joined: seat.joined, past: seat.past }
    })

    Listing(page)
  })
}
