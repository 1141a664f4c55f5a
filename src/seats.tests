import server/scenarios
import ./helpers { Desk, hire, with_server }

with scenarios

test "she joins once she's briefed, and stays restricted when she leaves" {
  with_server(() => {
    desk = Desk()
    ann = hire(desk.client, "ann")
    (deal, other) = (desk.open_deal(), desk.open_deal())
    _ = desk.brief(other, [ann.id], [desk.add_fact(other, ["BOLT"])])
    expect desk.join(deal, ann.id).text_at("error") == "not_briefed"
    expect desk.leave(deal, ann.id).status() == 404

    _ = desk.brief(deal, [ann.id], [desk.add_fact(deal, ["ACME"])])
    for _ in 0..2 { expect desk.join(deal, ann.id).status() == 204 }
    for _ in 0..2 { expect desk.leave(deal, ann.id).status() == 204 }
    expect ann.restricted_on() == ["ACME", "BOLT"]

    expect desk.join(deal, ann.id).status() == 204
    members = desk.client.get("/deals/{deal}/members")
    expect members.json_at("items.0.joined") != "null" and members.int_at("items.0.past.size") == 1
  })
}

test "an abandoned deal or a disabled account takes her off the deal" {
  with_server(() => {
    desk = Desk()
    ann = hire(desk.client, "ann")
    (dropped, other) = (desk.open_deal(), desk.open_deal())
    for deal in [dropped, other] {
      _ = desk.brief(deal, [ann.id], [desk.add_fact(deal, ["ACME"])])
      _ = desk.join(deal, ann.id)
    }

    desk.abandon(dropped)
    expect desk.client.get("/deals/{dropped}/members").json_at("items.0.joined") == "null"
    expect desk.client.get("/deals/{other}/members").json_at("items.0.joined") != "null"
    expect desk.join(dropped, ann.id).text_at("error") == "abandoned"

    _ = desk.client.post("/accounts/{ann.id}/disable", "")
    expect desk.client.get("/deals/{other}/members").json_at("items.0.joined") == "null"
    expect desk.join(other, ann.id).text_at("error") == "disabled"
    expect desk.client.get("/analysts/{ann.id}/restrictions").int_at("restrictions.size") == 1
  })
}
