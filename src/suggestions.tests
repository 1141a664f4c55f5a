import server/scenarios
import ./helpers { column, Desk, Heron, hire, with_server }

with scenarios

test "those who would gain the fewest restrictions come first, then those whose team would" {
  with_server(() => {
    desk = Desk()
    _ = hire(desk.client, "ann", "energy")
    _ = hire(desk.client, "bo", "tech")
    cy = hire(desk.client, "cy", "tech")
    (deal, other) = (desk.open_deal(), desk.open_deal())
    _ = desk.add_fact(deal, ["BOLT", "ACME"])
    loan = desk.add_fact(other, ["ACME", "CORE"])
    _ = desk.brief(other, [cy.id], [loan])

    path = "/deals/{deal}/suggestions"
    ranked = desk.client.get(path)
    expect ranked.json_at("companies") == `["ACME","BOLT"]`
    expect column(ranked, "suggestions", "name") == ["cy", "bo", "ann"]
    expect column(ranked, "suggestions", "new_restrictions") == ["1", "2", "2"]
    expect column(ranked, "suggestions", "new_to_team") == ["1", "1", "2"]
    expect ranked.text_at("suggestions.0.other_deals.0") == other
    expect column(desk.client.get("{path}?limit=1"), "suggestions", "name") == ["cy"]
    expect column(desk.client.get("{path}?team=energy"), "suggestions", "name") == ["ann"]

    _ = desk.announce([loan])
    expect column(desk.client.get(path), "suggestions", "name") == ["ann", "bo", "cy"]
  })
}

test "only the chosen facts count, and only while they're confidential" {
  with_server(() => {
    desk = Desk()
    deal = desk.open_deal()
    (bid, loan) = (desk.add_fact(deal, ["ACME"]), desk.add_fact(deal, ["BOLT"]))
    _ = desk.add_fact(deal, ["CORE"])
    _ = desk.declare_stale([loan])

    path = "/deals/{deal}/suggestions"
    expect desk.client.get(path).json_at("companies") == `["ACME","CORE"]`
    expect desk.client.get("{path}?fact={bid}&fact={loan}").json_at("companies") == `["ACME"]`
    expect desk.client.get("{path}?fact=nothing").text_at("error") == "unknown_fact"
    expect desk.client.get("{path}?fact=").text_at("error") == "unknown_fact"
    desk.abandon(deal)
    expect desk.client.get(path).text_at("error") == "abandoned"
  })
}

test "nobody is suggested who is already on the deal, or has left the bank" {
  with_server(() => {
    desk = Desk()
    (ann, bo, _) = (hire(desk.client, "ann"), hire(desk.client, "bo"), hire(desk.client, "cy"))
    deal = desk.open_deal()
    _ = desk.brief(deal, [ann.id], [desk.add_fact(deal, ["ACME"])])
    _ = desk.join(deal, ann.id)
    _ = desk.client.post("/accounts/{bo.id}/disable", "")
    expect column(desk.client.get("/deals/{deal}/suggestions"), "suggestions", "name") == ["cy"]
  })
}

// Each suggestion's name and its three counts.
fn Desk.costs(self, deal: Str) -> List<Text> {
  ranked = @client.get("/deals/{deal}/suggestions")
  List.filled_by(ranked.int_at("suggestions.size"), i => {
    fields = ["name", "new_restrictions", "new_to_team", "would_suspend"]
    fields.map(field => ranked.text_at("suggestions.{i}.{field}")).join(" ")
  })
}

test "of those who tie, she whose briefing would suspend the fewest assignments comes first" {
  with_server(() => {
    Heron { desk, ann, bob, cy, deal, .. } = Heron()
    for _ in 0..2 { _ = desk.assign(ann.id, ["BOLT"]) }
    _ = (desk.assign(bob.id, ["ACME", "BOLT"]), desk.assign(cy.id, ["CORE"]))
    expect desk.costs(deal) == ["cy 2 2 0", "bob 2 2 1", "ann 2 2 2"]

    other = desk.open_deal()
    sale = desk.add_fact(other, ["ACME"])
    _ = desk.brief(other, [ann.id], [sale])
    expect desk.costs(deal) == ["ann 1 1 2", "cy 2 1 0", "bob 2 1 1"]
    _ = desk.brief(other, [bob.id], [sale])
    expect desk.costs(deal) == ["bob 1 1 0", "ann 1 1 2", "cy 2 1 0"]
  })
}
