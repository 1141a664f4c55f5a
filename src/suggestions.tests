import server/scenarios
import ./helpers { column, Desk, hire, with_server }

with scenarios

test "those who would gain the fewest restrictions come first, then those whose team would" {
  with_server(() => {
    desk = Desk()
    _ = hire(desk.carol, "ann", "energy")
    _ = hire(desk.carol, "bo", "tech")
    cy = hire(desk.carol, "cy", "tech")
    (deal, other) = (desk.open_deal(), desk.open_deal())
    _ = desk.add_fact(deal, ["BOLT", "ACME"])
    loan = desk.add_fact(other, ["ACME", "CORE"])
    _ = desk.brief(other, [cy.id], [loan])

    path = "/deals/{deal}/suggestions"
    ranked = desk.carol.get(path)
    expect ranked.json_at("companies") == `["ACME","BOLT"]`
    expect column(ranked, "suggestions", "name") == ["cy", "bo", "ann"]
    expect column(ranked, "suggestions", "new_restrictions") == ["1", "2", "2"]
    expect column(ranked, "suggestions", "new_to_team") == ["1", "1", "2"]
    expect ranked.text_at("suggestions.0.other_deals.0") == other
    expect column(desk.carol.get("{path}?limit=1"), "suggestions", "name") == ["cy"]
    expect column(desk.carol.get("{path}?team=energy"), "suggestions", "name") == ["ann"]

    _ = desk.announce([loan])
    expect column(desk.carol.get(path), "suggestions", "name") == ["ann", "bo", "cy"]
  })
}

test "only the chosen facts count, and only while they're confidential" {
  with_server(() => {
    desk = Desk()
    deal = desk.open_deal()
    (bid, loan) = (desk.add_fact(deal, ["ACME"]), desk.add_fact(deal, ["BOLT"]))
    _ = desk.add_fact(deal, ["CORE"])
    _ = desk.declare_stale([loan])

    path = "/deals/{deal}/suggestions"
    expect desk.carol.get(path).json_at("companies") == `["ACME","CORE"]`
    expect desk.carol.get("{path}?fact={bid}&fact={loan}").json_at("companies") == `["ACME"]`
    expect desk.carol.get("{path}?fact=nothing").text_at("error") == "unknown_fact"
    desk.abandon(deal)
    expect desk.carol.get(path).text_at("error") == "abandoned"
  })
}

test "nobody is suggested who is already on the deal, or has left the bank" {
  with_server(() => {
    desk = Desk()
    (ann, bo, _) = (hire(desk.carol, "ann"), hire(desk.carol, "bo"), hire(desk.carol, "cy"))
    deal = desk.open_deal()
    _ = desk.brief(deal, [ann.id], [desk.add_fact(deal, ["ACME"])])
    _ = desk.join(deal, ann.id)
    _ = desk.carol.post("/accounts/{bo.id}/disable", "")
    expect column(desk.carol.get("/deals/{deal}/suggestions"), "suggestions", "name") == ["cy"]
  })
}
