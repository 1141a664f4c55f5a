import server/scenarios
import ./helpers { Desk, with_server }

with scenarios

test "a fact needs a deal and registered companies" {
  with_server(() => {
    desk = Desk()
    path = "/deals/{desk.open_deal()}/facts"
    bid = `{"summary":"A bid","companies":["ACME"]}`
    expect desk.client.post("/deals/nothing/facts", bid).status() == 404
    expect desk.client.post(path, bid.replace(`"ACME"`, "")).status() == 400
    expect desk.client.post(path, bid.replace("ACME", "ZED")).text_at("error") == "unknown_company"
    expect desk.client.post(path, bid).status() == 201
    expect desk.client.get(path).int_at("items.size") == 1
  })
}

test "a deal has at most 200 facts" {
  with_server(() => {
    desk = Desk()
    deal = desk.open_deal()
    for _ in 0..200 { _ = desk.add_fact(deal, ["ACME"]) }
    reply = desk.client.post("/deals/{deal}/facts", `{"summary":"A bid","companies":["ACME"]}`)
    expect reply.text_at("error") == "deal_full"
  })
}

test "a forecast can be moved or taken away" {
  with_server(() => {
    desk = Desk()
    deal = desk.open_deal()
    fact = desk.add_fact(deal, ["ACME"], "2027-04-01")
    for date in [`"2027-05-01"`, "null"] {
      _ = desk.client.put("/facts/{fact}/forecast", "\{\"expected_on\":{date}}")
      expect desk.client.get("/deals/{deal}/facts").json_at("items.0.expected_on") == date
    }
  })
}
