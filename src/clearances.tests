import server/scenarios { checkpoint, move_clock, Reply, wait }
import ./helpers { column, Desk, Heron, hire, Person, with_server }

with scenarios

test "a partial announcement clears only the facts that it names" {
  with_server(() => {
    desk = Desk()
    ann = hire(desk.client, "ann")
    deal = desk.open_deal()
    (bid, price) = (desk.add_fact(deal, ["ACME", "BOLT"]), desk.add_fact(deal, ["ACME"]))
    _ = desk.brief(deal, [ann.id], [bid, price])

    _ = desk.announce([bid])
    expect ann.restricted_on() == ["ACME"]
    expect column(desk.client.get("/deals/{deal}/facts"), "items", "status")
      == ["public", "confidential"]

    _ = desk.announce([bid, price])
    expect ann.restricted_on() == []
    expect desk.client.get("/facts/{bid}/clearances").int_at("items.size") == 2
  })
}

test "another deal's fact keeps her restricted on the same company until it's stale" {
  with_server(() => {
    desk = Desk()
    ann = hire(desk.client, "ann")
    (first, second) = (desk.open_deal(), desk.open_deal())
    (bid, loan) = (desk.add_fact(first, ["ACME"]), desk.add_fact(second, ["ACME"]))
    _ = desk.brief(first, [ann.id], [bid])
    _ = desk.brief(second, [ann.id], [loan])

    _ = desk.announce([bid])
    expect ann.restricted_on() == ["ACME"]
    _ = desk.declare_stale([loan])
    expect ann.restricted_on() == []
    expect desk.client.get("/deals/{second}/facts").text_at("items.0.status") == "stale"

    _ = desk.announce([loan])
    expect desk.client.get("/deals/{second}/facts").text_at("items.0.status") == "public"
  })
}

test "a refused announcement clears nothing" {
  with_server(() => {
    desk = Desk()
    ann = hire(desk.client, "ann")
    deal = desk.open_deal()
    bid = desk.add_fact(deal, ["ACME"])
    _ = desk.brief(deal, [ann.id], [bid])

    body = json.object().put("source", "RNS").put("facts", [bid])
    early = body.put("at", "2027-03-02T07:00:00Z").finish()
    mistyped = json.object().put("source", "RNS").put("facts", [bid, "nothing"]).finish()
    expect desk.client.post("/announcements", early).text_at("error") == "in_future"
    expect desk.client.post("/announcements", mistyped).text_at("error") == "unknown_fact"
    expect ann.client.post("/announcements", body.finish()).status() == 403
    expect ann.restricted_on() == ["ACME"]
  })
}

// Ann was told of the bid on 2 November, and Bob on 1 December.
data Scene { desk: Desk, ann: Person, bob: Person, deal: Text, bid: Text, bobs_briefing: Text }

fn set_up() -> Scene {
  desk = Desk()
  (ann, bob) = (hire(desk.client, "ann"), hire(desk.client, "bob"))
  deal = desk.open_deal()
  bid = desk.add_fact(deal, ["ACME"])
  _ = desk.brief(deal, [ann.id], [bid], "2026-11-02T09:00:00Z")
  bobs_briefing = desk.brief(deal, [bob.id], [bid], "2026-12-01T09:00:00Z")
  Scene { desk, ann, bob, deal, bid, bobs_briefing }
}

test "an announcement with a mistyped year is refused, and the list keeps its insiders" {
  with_server(() => {
    Scene { desk, ann, bob, deal, bid, .. } = set_up()
    for confirm_date in [none, some(false)] {
      mistyped = desk.try_announce([bid], "2026-01-05T07:00:00Z", confirm_date)
      expect mistyped.status() == 409 and mistyped.text_at("error") == "announced_before_told"
    }

    expect desk.client.get("/facts/{bid}/clearances").int_at("items.size") == 0
    expect ann.restricted_on() == ["ACME"] and bob.restricted_on() == ["ACME"]

    _ = desk.announce([bid], "2027-01-05T07:00:00Z")
    expect ann.restricted_on() == [] and bob.restricted_on() == []
    expect column(desk.issue(deal, "2026-12-15"), "insiders", "is_inside") == ["true", "true"]
  })
}

test "a refusal says who was told later, and a confirmed date is accepted" {
  with_server(() => {
    Scene { desk, deal, bid, .. } = set_up()
    since = checkpoint()
    refused = desk.try_announce([bid], "2026-11-20T07:00:00Z")
    message = refused.text_at("message")
    expect refused.status() == 409 and message.starts_with("bob ")
    expect message.contains("2026-12-01T09:00:00") and since.places_reached("bob") == []

    expect desk.try_announce([bid], "2026-11-20T07:00:00Z", confirm_date: true).status() == 201
    list = desk.issue(deal, "2026-12-15")
    expect column(list, "insiders", "name") == ["ann"]
    expect column(list, "insiders", "is_inside") == ["false"]

    // By now it was public before Bob was told.
    _ = desk.announce([bid], "2026-11-25T07:00:00Z")
  })
}

test "only the first time that she was told counts, and an equal time is accepted" {
  with_server(() => {
    Scene { desk, ann, deal, bid, .. } = set_up()
    _ = desk.brief(deal, [ann.id], [bid], "2026-12-20T09:00:00Z")
    expect desk.try_announce([bid], "2026-12-01T08:59:59.999Z").status() == 409
    _ = desk.announce([bid], "2026-12-01T09:00:00Z")
    expect column(desk.issue(deal, "2026-12-15"), "insiders", "is_inside") == ["false", "false"]

    // Bob was told at the very moment that it was cleared, so he's still on the list.
    expect desk.try_announce([bid], "2026-12-01T08:59:59.999Z").status() == 409
  })
}

test "one fact's date refuses the whole announcement, until a correction" {
  with_server(() => {
    Scene { desk, bob, deal, bid, bobs_briefing, .. } = set_up()
    untold = desk.add_fact(deal, ["BOLT"])
    expect desk.try_announce([untold, bid], "2026-11-20T07:00:00Z").status() == 409
    expect desk.try_announce([bid, "nothing"], "2026-11-20T07:00:00Z").status() == 400
    expect desk.client.get("/deals/{deal}/facts").text_at("items.1.status") == "confidential"

    expect desk.strike(bobs_briefing, bob.id, [bid]).status() == 204
    _ = desk.announce([untold, bid], "2026-11-20T07:00:00Z")
  })
}

test "a clearance that was corrected away excuses no date, and a reading counts as being told" {
  with_server(() => {
    Scene { desk, bob, deal, bid, bobs_briefing, .. } = set_up()
    mistaken = desk.try_announce([bid], "2026-01-05T07:00:00Z", confirm_date: true)
    expect desk.withdraw(mistaken.text_at("id"), [bid]).status() == 204
    expect desk.try_announce([bid], "2026-11-20T07:00:00Z").status() == 409

    _ = desk.join(deal, bob.id)
    expect bob.open(desk.add_document(deal, [bid])).status() == 200
    expect desk.strike(bobs_briefing, bob.id, [bid]).status() == 204
    expect desk.try_announce([bid], "2027-01-05T07:00:00Z").status() == 409
  })
}

// Ann was briefed on F1 at 09:00, Bob at 09:30, and Ann again at 09:45.
data Morning { heron: Heron, anns: Reply, bobs: Reply }

fn brief_all_morning(take heron: Heron) -> Morning {
  Heron { desk, ann, bob, deal, f1, .. } = heron
  anns = desk.try_brief(deal, [ann.id], [f1])
  wait(30m)
  bobs = desk.try_brief(deal, [bob.id], [f1])
  wait(15m)
  _ = desk.brief(deal, [ann.id], [f1])
  Morning { heron, anns, bobs }
}

fn set_clock_back_to_seven() { move_clock(-2h - 45m) }

test "a stale declaration keeps the day's insiders after the clock is set back" {
  with_server(() => {
    Morning { heron: Heron { desk, ann, bob, deal, f1, .. }, bobs, .. } = brief_all_morning(Heron())
    set_clock_back_to_seven()
    declared = desk.try_declare_stale([f1])
    list = desk.issue(deal, "2027-03-01")
    expect column(list, "insiders", "name") == ["ann", "bob"]
    expect column(list, "insiders", "is_inside") == ["false", "false"]
    for i in 0..2 { expect column(list, "insiders.{i}.facts", "fact") == [f1] }

    expect declared.status() == 201 and declared.text_at("at") == bobs.text_at("at")
    expect declared.text_at("recorded.at").starts_with("2027-03-01T07:00")
    expect ann.restricted_on() == [] and bob.restricted_on() == []
  })
}

test "a briefing that was corrected away doesn't date a stale declaration" {
  with_server(() => {
    Morning { heron: Heron { desk, bob, deal, f1, .. }, anns, bobs } = brief_all_morning(Heron())
    expect desk.strike(bobs.text_at("id"), bob.id, [f1]).status() == 204
    set_clock_back_to_seven()
    expect desk.try_declare_stale([f1]).text_at("at") == anns.text_at("at")
    expect column(desk.issue(deal, "2027-03-01"), "insiders", "name") == ["ann"]
  })
}

test "a stale declaration is dated now if its fact was public first, or the clock was left alone" {
  was_public = each(true, false)
  with_server(() => {
    heron = Heron()
    if was_public { _ = heron.desk.announce([heron.f1], "2027-03-01T08:00:00Z") }
    _ = brief_all_morning(heron)
    if was_public { set_clock_back_to_seven() }
    declared = heron.desk.try_declare_stale([heron.f1])
    expect declared.text_at("at") == declared.text_at("recorded.at")
  })
}
