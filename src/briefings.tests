import server/scenarios
import ./helpers { briefing_json, Desk, hire, invite, with_server }

with scenarios

test "a briefing names analysts and facts of its own deal, at a time that has passed" {
  with_server(() => {
    desk = Desk()
    ann = hire(desk.carol, "ann")
    (deal, other) = (desk.open_deal(), desk.open_deal())
    (fact, foreign) = (desk.add_fact(deal, ["ACME"]), desk.add_fact(other, ["BOLT"]))
    path = "/deals/{deal}/briefings"
    for (body, code) in [
      (briefing_json([ann.id], [fact, foreign]), "unknown_fact"),
      (briefing_json([ann.id, "nobody"], [fact]), "unknown_analyst"),
      (briefing_json([ann.id], [fact], "2027-03-02T00:00:00Z"), "in_future"),
    ] {
      expect desk.carol.post(path, body).text_at("error") == code
    }

    expect ann.restricted_on() == []
    _ = desk.brief(deal, [ann.id], [fact], "2027-02-01T12:00:00+02:00")
    expect desk.carol.get(path).text_at("items.0.at").starts_with("2027-02-01T10:00:00")
  })
}

test "a deal's briefings tell at most 200,000 facts, and a full deal's documents still open" {
  with_server(() => {
    desk = Desk()
    ann = hire(desk.carol, "ann")
    deal = desk.open_deal()
    bid = desk.add_fact(deal, ["ACME"])
    for _ in 0..10 {
      _ = desk.brief(deal, List.filled(100, ann.id), List.filled(200, bid))
    }

    one_more = desk.carol.post("/deals/{deal}/briefings", briefing_json([ann.id], [bid]))
    expect one_more.text_at("error") == "deal_full"

    _ = desk.join(deal, ann.id)
    expect ann.open(desk.add_document(deal, [bid])).status() == 200
  })
}

test "repeated briefings don't shut a new insider out" {
  set_time_limit(120s)
  with_server(() => {
    desk = Desk()
    (bob, cy) = (hire(desk.carol, "bob"), hire(desk.carol, "cy"))
    deal = desk.open_deal()
    var regulars = List<Text>(), facts = List<Text>()
    for number in 0..100 { regulars.push(invite(desk.carol, "a{number}").text_at("id")) }
    for _ in 0..200 { facts.push(desk.add_fact(deal, ["ACME"])) }
    for _ in 0..10 { _ = desk.brief(deal, regulars, facts) }

    _ = desk.brief(deal, [bob.id], [facts[0]])
    expect bob.restricted_on() == ["ACME"]

    // This uses the last of the repeats.
    _ = desk.brief(deal, regulars, facts)
    mixed = desk.carol.post("/deals/{deal}/briefings", briefing_json([cy.id, bob.id], [facts[0]]))
    expect mixed.status() == 409 and mixed.text_at("error") == "deal_full"
    expect mixed.text_at("message").contains("new pairs can still be sent alone")
    expect cy.restricted_on() == []

    _ = desk.brief(deal, [cy.id], [facts[0]])
    expect desk.issue(deal, "2027-03-01").int_at("insiders.size") == 102
  })
}
