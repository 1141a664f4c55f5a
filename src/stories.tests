// Short stories that each cross several parts of the API.
import server/scenarios { Reply }
import ./helpers { column, dated_block, Desk, hire, texts, with_server }

with scenarios

// Ann and Bob are on one team. The deal has a fact about each of ACME, BOLT and CORE.
data Story { desk: Desk, ann: Text, bob: Text, deal: Text, f1: Text, f2: Text, f3: Text }

fn Story.new() -> Story {
  desk = Desk()
  (ann, bob) = (hire(desk.client, "ann").id, hire(desk.client, "bob").id)
  deal = desk.open_deal()
  f1 = desk.add_fact(deal, ["ACME"], "2030-03-01")
  f2 = desk.add_fact(deal, ["BOLT"], "2030-06-01")
  Story { desk, ann, bob, deal, f1, f2, f3: desk.add_fact(deal, ["CORE"]) }
}

test "a correction for one analyst shows in searches, availability, suggestions and briefings" {
  with_server(() => {
    Story { desk, ann, bob, deal, f1, f2, f3 } = Story()
    (a1, a2) = (desk.assign(ann, ["ACME", "CORE"]), desk.assign(bob, ["ACME", "CORE"]))
    briefed = desk.try_brief(deal, [ann, bob], [f1, f2])
    expect texts(briefed, "suspends") == [a1, a2]

    expect desk.strike(briefed.text_at("id"), ann, [f1]).status() == 204
    expect column(desk.client.get("/assignments?status=active"), "items", "id") == [a1]
    expect column(desk.client.get("/assignments?status=suspended"), "items", "id") == [a2]

    available = desk.client.get("/availability?company=ACME&company=BOLT")
    expect column(available, "items", "analyst") == [ann, bob]
    expect available.json_at("items.0.block") == dated_block(["BOLT"], "2030-06-01")
    expect available.json_at("items.1.block") == dated_block(["ACME", "BOLT"], "2030-06-01")

    suggested = desk.client.get("/deals/{deal}/suggestions?fact={f3}")
    expect column(suggested, "suggestions", "analyst") == [bob, ann]
    expect column(suggested, "suggestions", "would_suspend") == ["0", "1"]
    expect texts(desk.try_brief(deal, [ann, bob], [f3]), "suspends") == [a1]
  })
}

test "a fact that was cleared twice restricts her again only once both are corrected away" {
  with_server(() => {
    Story { desk, ann, deal, f1, .. } = Story()
    a1 = desk.assign(ann, ["ACME"])
    _ = desk.brief(deal, [ann], [f1])
    (announcement, declaration) = (desk.announce([f1]), desk.declare_stale([f1]))
    expect desk.client.get("/deals/{deal}/facts").text_at("items.0.status") == "public"

    expect desk.withdraw(announcement, [f1]).status() == 204
    expect desk.client.get("/deals/{deal}/facts").text_at("items.0.status") == "stale"
    expect desk.client.get("/assignments/{a1}").text_at("status") == "active"

    expect desk.withdraw(declaration, [f1]).status() == 204
    expect desk.client.get("/deals/{deal}/facts").text_at("items.0.status") == "confidential"
    shown = desk.client.get("/assignments/{a1}")
    expect shown.text_at("status") == "suspended"
    expect shown.json_at("block") == dated_block(["ACME"], "2030-03-01")
  })
}

test "lists, overlaps and announcements agree on when she was first told" {
  with_server(() => {
    Story { desk, ann, deal, f1, .. } = Story()
    given = desk.try_assign(ann, ["ACME"])
    briefings = ["2026-12-20", "2026-11-02", "2026-12-01"].map(
      date => desk.brief(deal, [ann], [f1], "{date}T09:00:00Z")
    )
    expect desk.strike(briefings[1], ann, [f1]).status() == 204

    first = "2026-12-01T09:00:00.000Z"
    expect column(desk.issue(deal, "2026-12-31"), "insiders.0.facts", "told_at") == [first]

    path = "/assignments/{given.text_at("id")}/overlaps"
    overlaps = desk.client.get(path)
    expect column(overlaps, "items", "fact") == [f1]
    expect overlaps.text_at("items.0.from") == given.text_at("recorded.at")
    expect overlaps.json_at("items.0.until") == "null"

    refused = desk.try_announce([f1], "2026-11-20T07:00:00Z")
    expect refusal(refused) == (409, "announced_before_told")
    expect refused.text_at("message").contains(first)
    expect desk.try_announce([f1], "2026-12-10T07:00:00Z").status() == 201
    expect desk.client.get(path).int_at("items.size") == 0
  })
}

fn refusal(reply: Reply) -> (Int, Text) { (reply.status(), reply.text_at("error")) }

test "a refused query neither uses up an idempotency key nor gets its stored reply" {
  with_server(() => {
    desk = Story().desk
    retrier = desk.client.with_header("idempotency-key", "k")
    replies = ["/deals?x=1", "/deals", "/deals?x=1", "/deals"].map(
      path => retrier.post(path, `{"name":"Otter"}`)
    )
    for i in [0, 2] { expect refusal(replies[i]) == (400, "unknown_name") }
    for i in [1, 3] { expect replies[i].status() == 201 }
    expect replies[1].body == replies[3].body
    expect column(desk.client.get("/deals"), "items", "name") == ["Project Heron", "Otter"]
  })
}

test "a slip in a path, a query or a body gets its own refusal" {
  with_server(() => {
    Story { desk, deal, f1, .. } = Story()
    expect refusal(desk.client.get("/deals/nothing/facts?x=1")) == (400, "unknown_name")
    expect desk.client.get("/deals/nothing/facts").status() == 404
    expect refusal(desk.client.get("/assignments?status=ended&status=active"))
      == (400, "bad_request")

    briefed = desk.try_brief(deal, ["nobody"], [f1])
    expect refusal(briefed) == (400, "unknown_analyst")
    expect briefed.text_at("message") == "One of those isn't an analyst."

    searched = desk.client.get("/assignments?analyst=nobody")
    expect refusal(searched) == (400, "unknown_analyst")
    expect searched.text_at("message") == "That isn't an analyst."
  })
}
