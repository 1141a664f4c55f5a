import server/scenarios
import ./helpers { Desk, with_server }

with scenarios

test "abandoning a deal replaces its own forecasts, and happens once" {
  with_server(() => {
    desk = Desk()
    (dropped, other) = (desk.open_deal(), desk.open_deal())
    for deal in [dropped, other] { _ = desk.add_fact(deal, ["ACME"], "2027-04-01") }

    body = `{"reason":"No price agreed","expected_stale_on":"2027-09-01"}`
    expect desk.client.post("/deals/{dropped}/abandon", body).status() == 200
    expect desk.client.post("/deals/{dropped}/abandon", body).text_at("error") == "abandoned"
    expect desk.client.get("/deals").text_at("items.0.abandoned.reason") == "No price agreed"
    expect desk.client.get("/deals/{dropped}/facts").text_at("items.0.expected_on") == "2027-09-01"
    expect desk.client.get("/deals/{other}/facts").text_at("items.0.expected_on") == "2027-04-01"
  })
}
