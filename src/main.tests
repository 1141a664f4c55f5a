// Tests of the whole API, which find each route by themselves.
import server/access_test { Customer }
import server/request_search
import server/scenarios
import ./helpers { Desk, hire, logged_in, with_server }

with scenarios

fn set_up_desk(name: Str) -> Customer {
  desk = Desk()
  analyst = hire(desk.carol, name)
  deal = desk.open_deal()
  bid = desk.add_fact(deal, ["ACME", "BOLT"], "2027-04-01")
  (price, loan) = (desk.add_fact(deal, ["ACME"]), desk.add_fact(deal, ["CORE"]))
  _ = desk.strike(desk.brief(deal, [analyst.id], [bid, price, loan]), analyst.id, [loan])
  _ = desk.withdraw(desk.announce([bid, price]), [bid])
  _ = desk.declare_stale([loan])
  _ = desk.join(deal, analyst.id)
  _ = analyst.open(desk.add_document(deal, [bid]))
  _ = desk.issue(deal, "2027-03-01")
  Customer { people: [desk.carol, analyst.client] }
}

// This sends thousands of generated requests, and fails if one breaks a rule in state.stet, causes
// a panic or gets a 500.
test "no sequence of requests breaks a rule" (seed: request_search.Seed) {
  request_search.run(with_server, seed, set_up_desk)
}
