import server/scenarios { day, wait }
import ./helpers { column, Desk, hire, with_server }

with scenarios

test "she's restricted on the companies of just the facts that she was told" {
  with_server(() => {
    desk = Desk()
    (ann, bo) = (hire(desk.client, "ann"), hire(desk.client, "bo"))
    deal = desk.open_deal()
    bid = desk.add_fact(deal, ["BOLT", "ACME", "BOLT"])
    _ = desk.add_fact(deal, ["CORE"])
    for _ in 0..2 { _ = desk.brief(deal, [ann.id, ann.id], [bid, bid]) }

    expect ann.restricted_on() == ["ACME", "BOLT"] and bo.restricted_on() == []
    shown = desk.client.get("/analysts/{ann.id}/restrictions")
    expect shown.json_at("restrictions.1.facts") == "[\"{bid}\"]"
    expect not ann.client.get("/me/restrictions").contains(bid)
    expect bo.client.get("/analysts/{ann.id}/restrictions").status() == 403
    expect desk.client.get("/analysts/nobody/restrictions").status() == 404
  })
}

test "neither an abandoned deal nor a date that passes releases her" {
  with_server(() => {
    desk = Desk()
    ann = hire(desk.client, "ann")
    deal = desk.open_deal()
    _ = desk.brief(deal, [ann.id], [desk.add_fact(deal, ["ACME"], "2027-03-02")])
    desk.abandon(deal, "2027-03-03")
    wait(day * 5)
    expect ann.restricted_on() == ["ACME"]
  })
}

test "her release date follows partial announcements, an abandoned deal and the calendar" {
  with_server(() => {
    desk = Desk()
    ann = hire(desk.client, "ann")
    deal = desk.open_deal()
    bid = desk.add_fact(deal, ["ACME", "BOLT"], "2027-03-10")
    price = desk.add_fact(deal, ["ACME"], "2027-06-01")
    _ = desk.brief(deal, [ann.id], [bid, price])

    var shown = ann.client.get("/me/restrictions")
    expect shown.text_at("expected_release") == "2027-06-01"
    expect column(shown, "restrictions", "expected_release") == ["2027-06-01", "2027-03-10"]

    _ = desk.announce([price])
    expect ann.client.get("/me/restrictions").text_at("expected_release") == "2027-03-10"

    desk.abandon(deal)
    shown = ann.client.get("/me/restrictions")
    expect shown.text_at("outlook") == "undated" and shown.json_at("expected_release") == "null"

    _ = desk.client.put("/facts/{bid}/forecast", `{"expected_on":"2027-03-01"}`)
    expect ann.client.get("/me/restrictions").text_at("outlook") == "dated"
    wait(day)
    shown = ann.client.get("/me/restrictions")
    expect shown.text_at("outlook") == "overdue" and shown.json_at("expected_release") == "null"

    _ = desk.declare_stale([bid])
    expect ann.client.get("/me/restrictions").text_at("outlook") == "free"
  })
}
