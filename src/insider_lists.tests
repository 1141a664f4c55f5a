import tasks
import server/scenarios { power_loss, start }
import ./helpers { column, Desk, hire, with_server }

with scenarios

test "a list says who was inside at the end of its date" {
  with_server(() => {
    desk = Desk()
    (ann, bo, cy) = (hire(desk.client, "ann"), hire(desk.client, "bo"), hire(desk.client, "cy"))
    deal = desk.open_deal()
    (bid, price) = (desk.add_fact(deal, ["ACME"]), desk.add_fact(deal, ["ACME"]))
    _ = desk.brief(deal, [ann.id], [bid, price], "2027-02-03T00:00:00Z")
    _ = desk.brief(deal, [ann.id, bo.id], [bid], "2027-02-01T23:59:59.999Z")
    _ = desk.announce([bid], "2027-02-05T07:00:00Z")
    _ = desk.brief(deal, [cy.id], [bid], "2027-02-05T07:00:01Z")  // It's public by now.

    expect desk.issue(deal, "2027-01-31").int_at("insiders.size") == 0
    first = desk.issue(deal, "2027-02-01")
    expect column(first, "insiders", "is_inside") == ["true", "true"]
    expect first.json_at("insiders.0.facts.0.cleared_at") == "null"
    expect desk.issue(deal, "2027-02-02").int_at("insiders.0.facts.size") == 1

    later = desk.issue(deal, "2027-02-05")
    expect column(later, "insiders", "name") == ["ann", "bo"]
    expect column(later, "insiders", "is_inside") == ["true", "false"]
    expect later.text_at("insiders.0.facts.0.told_at").starts_with("2027-02-01T23:59:59.999")
    expect later.text_at("insiders.0.facts.0.cleared_at").starts_with("2027-02-05T07:00:00")
    expect desk.issue(deal, "2027-03-02").text_at("error") == "in_future"
  })
}

test "a correction is a new version, and the old one still says what it said" {
  with_server(() => {
    desk = Desk()
    (ann, bo) = (hire(desk.client, "ann"), hire(desk.client, "bo"))
    deal = desk.open_deal()
    bid = desk.add_fact(deal, ["ACME"])
    mistaken = desk.brief(deal, [ann.id], [bid], "2027-02-01T10:00:00Z")
    original = desk.issue(deal, "2027-02-01")
    expect desk.issue(deal, "2027-02-01", "Again").text_at("error") == "unchanged"

    _ = desk.strike(mistaken, ann.id, [bid])
    _ = desk.brief(deal, [bo.id], [bid], "2027-02-01T10:00:00Z")
    _ = desk.client.put("/analysts/{ann.id}", `{"name":"Ann Lee","team":"tech"}`)
    path = "/deals/{deal}/insider-lists"
    expect desk.client.get("{path}/2027-02-01").json_at("matches_records") == "false"
    expect desk.issue(deal, "2027-02-01").text_at("error") == "reason_needed"
    expect desk.issue(deal, "2027-02-01", "It was Bo").int_at("version") == 2

    power_loss()
    start([])
    (first, latest) = (desk.client.get("{path}/2027-02-01/1"), desk.client.get("{path}/2027-02-01"))
    expect first.json_at("insiders") == original.json_at("insiders")
    expect first.int_at("latest_version") == 2 and column(first, "insiders", "name") == ["ann"]
    expect column(latest, "insiders", "name") == ["bo"] and latest.text_at("reason") == "It was Bo"
    expect latest.json_at("matches_records") == "true"
    expect column(desk.client.get(path), "items", "version") == ["1", "2"]
    expect desk.client.get("{path}/2027-02-02").status() == 404
  })
}

test "when two officers issue the same list at once, there's one version" {
  with_server(() => {
    desk = Desk()
    deal = desk.open_deal()
    statuses =
      simulate(only: [], () => tasks.map_index(2, _ => desk.issue(deal, "2027-02-01").status()))
    expect statuses.sorted() == [201, 409]
  })
}

test "a briefing can be dated from the start of the calendar, and no earlier" {
  with_server(() => {
    desk = Desk()
    ann = hire(desk.client, "ann")
    deal = desk.open_deal()
    bid = desk.add_fact(deal, ["ACME"])
    too_early = helpers.briefing_json([ann.id], [bid], "0000-01-01T00:00:00+02:00")
    expect desk.client.post("/deals/{deal}/briefings", too_early).status() == 400
    _ = desk.brief(deal, [ann.id], [bid], "0000-01-01T00:00:00Z")
    expect desk.issue(deal, "0000-01-01").int_at("insiders.size") == 1
  })
}

test "a list still matches when a correction changes nothing that it says" {
  with_server(() => {
    desk = Desk()
    ann = hire(desk.client, "ann")
    deal = desk.open_deal()
    (bid, price) = (desk.add_fact(deal, ["ACME"]), desk.add_fact(deal, ["ACME"]))
    first = desk.brief(deal, [ann.id], [bid, price], "2027-02-01T10:00:00Z")
    _ = desk.brief(deal, [ann.id], [bid], "2027-02-01T09:00:00Z")
    _ = desk.issue(deal, "2027-02-01")

    // The list already has her told at 09:00.
    _ = desk.strike(first, ann.id, [bid])
    shown = desk.client.get("/deals/{deal}/insider-lists/2027-02-01")
    expect shown.json_at("matches_records") == "true"
    expect desk.issue(deal, "2027-02-01", "Again").text_at("error") == "unchanged"
  })
}
