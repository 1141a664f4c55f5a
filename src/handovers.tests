import json
import tasks
import server/scenarios { kill, Reply, start, wait }
import ./helpers { column, Desk, Heron, hire, origin_json, texts, with_server }

with scenarios

// Ann has a1, on CORE and ACME. Heron's f1 is about ACME, and not CORE.
fn set_up() -> (Heron, Text) {
  heron = Heron()
  body = json.object()
    .put("analyst", heron.ann.id)
    .put("title", "Sector note")
    .put("companies", ["CORE", "ACME"])
  a1 = heron.desk.client.post("/assignments", body.finish()).text_at("id")
  wait(1h)
  (heron, a1)
}

fn Desk.show(self, assignment: Str) -> Reply { @client.get("/assignments/{assignment}") }

fn Desk.on_acme(self, status: Str = "") -> List<Text> {
  column(@client.get("/assignments?company=ACME&status={status}"), "items", "id")
}

// The JSON of its `handed_from`, and of its `handed_to`.
fn links(shown: Reply, path: Str = "") -> (Text, Text) {
  (shown.json_at("{path}handed_from"), shown.json_at("{path}handed_to"))
}

fn refusal(reply: Reply) -> (Int, Text) { (reply.status(), reply.text_at("error")) }

test "a suspended assignment ends just as the same work starts for a colleague" {
  with_server(() => {
    (Heron { desk, ann, bob, deal, f1, .. }, a1) = set_up()
    expect texts(desk.try_brief(deal, [ann.id], [f1]), "suspends") == [a1]
    restrictions = ann.client.get("/me/restrictions")

    second = desk.try_hand_over(a1, bob.id, "Briefed on Heron")
    a2 = second.text_at("id")
    expect second.status() == 201 and second.text_at("status") == "active"
    expect second.text_at("analyst") == bob.id and second.text_at("title") == "Sector note"
    expect second.json_at("companies") == `["CORE","ACME"]`
    expect links(second) == (origin_json(a1, ann.id, "Briefed on Heron"), "null")

    first = desk.show(a1)
    expect first.text_at("status") == "ended" and first.text_at("analyst") == ann.id
    expect links(first) == ("null", json.quote(a2))
    expect first.text_at("ended.reason") == "Briefed on Heron"
    expect first.text_at("ended.at") == second.text_at("recorded.at")
    expect first.text_at("ended.at") != first.text_at("recorded.at")

    expect ann.client.get("/me/restrictions").body == restrictions.body
    expect restrictions.text_at("restrictions.0.company") == "ACME"
    expect restrictions.text_at("restrictions.0.expected_release") == "2030-03-01"

    _ = desk.announce([f1])
    expect desk.show(a1).body == first.body and desk.show(a2).body == second.body
    kill()
    start([])
    expect desk.show(a1).body == first.body and desk.show(a2).body == second.body
  })
}

test "work can be handed back, but each assignment is handed over only once" {
  with_server(() => {
    (Heron { desk, ann, bob, cy, .. }, a1) = set_up()
    a2 = desk.hand_over(a1, bob.id)
    a3 = desk.hand_over(a2, ann.id)
    expect desk.on_acme() == [a1, a2, a3] and desk.on_acme("active") == [a3]
    listed = desk.client.get("/assignments?company=ACME")
    expect links(listed, "items.0.") == ("null", json.quote(a2))
    expect links(listed, "items.1.") == (origin_json(a1, ann.id, "Busy"), json.quote(a3))
    expect links(listed, "items.2.") == (origin_json(a2, bob.id, "Busy"), "null")

    for analyst in [cy.id, ann.id, "nobody"] {
      expect refusal(desk.try_hand_over(a1, analyst)) == (409, "already_ended")
    }

    expect refusal(desk.try_hand_over(a3, ann.id)) == (409, "same_analyst")
  })
}

test "a handover is refused for the first reason that applies, and changes nothing" {
  with_server(() => {
    (Heron { desk, ann, bob, cy, deal, f1, .. }, a1) = set_up()
    before = desk.show(a1)
    _ = desk.brief(deal, [bob.id], [f1])
    for _ in 0..50 { _ = desk.assign(cy.id, ["BOLT"]) }

    restricted = desk.try_hand_over(a1, bob.id)
    expect refusal(restricted) == (409, "restricted")
    expect restricted.text_at("message") == "She's restricted on ACME."
    expect refusal(desk.try_hand_over(a1, cy.id)) == (409, "too_many_assignments")
    _ = desk.client.post("/accounts/{cy.id}/disable", "")
    expect refusal(desk.try_hand_over(a1, cy.id)) == (409, "disabled")
    expect refusal(desk.try_hand_over(a1, "nobody")) == (400, "unknown_analyst")
    expect desk.try_hand_over("nothing", "nobody").status() == 404

    di = hire(desk.client, "di")
    for reason in [" ", "a".repeat(2001)] {
      expect desk.try_hand_over(a1, di.id, reason).status() == 400
    }

    expect Desk { client: ann.client }.try_hand_over(a1, di.id).status() == 403
    expect desk.show(a1).body == before.body and before.text_at("status") == "active"
    expect desk.on_acme() == [a1] and links(before) == ("null", "null")

    // Given afresh, it would be refused as `restricted`.
    _ = desk.brief(deal, [ann.id], [f1])
    expect refusal(desk.try_hand_over(a1, ann.id)) == (409, "same_analyst")
    expect desk.try_hand_over(a1, di.id, "a".repeat(2000)).status() == 201
  })
}

test "each of the two has its own overlaps" {
  with_server(() => {
    (Heron { desk, ann, bob, deal, f1, .. }, a1) = set_up()
    a2 = desk.hand_over(a1, bob.id)
    (began, handed) = (desk.show(a1).json_at("recorded.at"), desk.show(a2).json_at("recorded.at"))
    briefing = desk.try_brief(deal, [ann.id, bob.id], [f1], "2026-11-02T09:00:00Z")
    expect texts(briefing, "suspends") == [a2]
    for (id, from, until) in [(a1, began, handed), (a2, handed, "null")] {
      expect desk.client.get("/assignments/{id}/overlaps").json_at("items")
        == "[\{\"fact\":\"{f1}\",\"from\":{from},\"until\":{until}}]"
    }
  })
}

test "of two handovers at once, just one happens" {
  with_server(() => {
    (Heron { desk, ann, bob, cy, .. }, a1) = set_up()
    people = [bob.id, cy.id]
    replies = tasks.map_index(2, i => desk.try_hand_over(a1, people[i]))
    [won, lost] = replies.sorted_by(it => it.status()) else panic("there are two")
    expect won.status() == 201 and refusal(lost) == (409, "already_ended")
    a2 = won.text_at("id")
    expect desk.on_acme("active") == [a2]

    first = desk.show(a1)
    _ = desk.client.post("/accounts/{won.text_at("analyst")}/disable", "")
    second = desk.show(a2)
    expect second.text_at("ended.reason") == "Account disabled"
    expect links(second) == (origin_json(a1, ann.id, "Busy"), "null")
    expect desk.show(a1).body == first.body and desk.on_acme("ended") == [a1, a2]
  })
}

test "a retry doesn't show the new assignment as active once he has been briefed" {
  with_server(() => {
    (Heron { desk, bob, deal, f1, .. }, a1) = set_up()
    retrier = Desk { client: desk.client.with_header("idempotency-key", "k") }
    first = retrier.try_hand_over(a1, bob.id)
    expect retrier.try_hand_over(a1, bob.id).body == first.body

    _ = desk.brief(deal, [bob.id], [f1])
    again = retrier.try_hand_over(a1, bob.id)
    expect again.status() == 201 and again.text_at("id") == first.text_at("id")
    expect again.text_at("status") == "suspended"
  })
}

test "he isn't told whose it was, or why it was handed over" {
  with_server(() => {
    (Heron { desk, ann, bob, .. }, a1) = set_up()
    a2 = desk.try_hand_over(a1, bob.id, "Briefed on Heron").text_at("id")
    own = bob.client.get("/me/assignments")
    expect column(own, "items", "id") == [a2] and links(own, "items.0.") == ("null", "null")
    expect not own.contains(a1) and not own.contains(ann.id) and not own.contains("Heron")
    expect ann.client.get("/me/assignments").json_at("items") == "[]"
  })
}

// This runs many times, each with a crash, a power loss or a disk fault at a different point.
test "whatever fails, the work is with just one person, and an acknowledged handover is kept" {
  with_server(() => {
    (Heron { desk, ann, bob, cy, .. }, a1) = set_up()
    people = [bob.id, cy.id]
    replies = simulate(() => tasks.map_index(2, i => desk.try_hand_over(a1, people[i])))
    [active] = desk.on_acme("active") else panic("just one assignment should be active")
    for reply in replies {
      if reply.end is :status(201) { expect reply.text_at("id") == active }
    }

    if active == a1 {
      expect desk.on_acme() == [a1] and links(desk.show(a1)) == ("null", "null")
    } else {
      expect desk.on_acme() == [a1, active] and links(desk.show(a1)) == ("null", json.quote(active))
      expect links(desk.show(active)) == (origin_json(a1, ann.id, "Busy"), "null")
    }
  })
}
