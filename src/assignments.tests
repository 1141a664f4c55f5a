import tasks
import server/scenarios { kill, start }
import ./helpers { assignment_json, dated_block, Desk, Heron, with_server }

with scenarios

// An assignment's status, and the JSON of its block.
fn Desk.standing_of(self, assignment: Str) -> (Text, Text) {
  shown = @client.get("/assignments/{assignment}")
  (shown.text_at("status"), shown.json_at("block"))
}

test "she isn't given work on a company until its facts are cleared" {
  with_server(() => {
    Heron { desk, ann, deal, f1, .. } = Heron()
    _ = desk.brief(deal, [ann.id], [f1])
    refused = desk.try_assign(ann.id, ["CORE", "BOLT"])
    expect refused.status() == 409 and refused.text_at("error") == "restricted"
    expect refused.text_at("message") == "She's restricted on BOLT."

    expect desk.join(deal, ann.id).status() == 204 and desk.leave(deal, ann.id).status() == 204
    expect desk.try_assign(ann.id, ["CORE", "BOLT"]).body == refused.body
    desk.abandon(deal)
    expect desk.try_assign(ann.id, ["CORE", "BOLT"]).body == refused.body

    expect desk.client.get("/assignments").int_at("items.size") == 0

    given = desk.try_assign(ann.id, ["CORE"])
    expect given.status() == 201 and given.text_at("status") == "active"
    expect given.json_at("block") == "null" and given.json_at("ended") == "null"
    expect given.text_at("analyst") == ann.id and given.text_at("title") == "Note"
    expect given.text_at("recorded.at").starts_with("2027-03-01T09:")
    expect desk.client.get("/assignments/{given.text_at("id")}").body == given.body

    _ = desk.declare_stale([f1])
    expect desk.try_assign(ann.id, ["CORE", "BOLT"]).json_at("companies") == `["CORE","BOLT"]`
  })
}

test "an assignment is refused for the first reason that applies" {
  with_server(() => {
    Heron { desk, ann, deal, f1, .. } = Heron()
    for _ in 0..50 { _ = desk.assign(ann.id, ["BOLT"]) }
    _ = desk.brief(deal, [ann.id], [f1])
    full = desk.try_assign(ann.id, ["CORE"])
    expect full.status() == 409 and full.text_at("error") == "too_many_assignments"
    expect desk.try_assign(ann.id, ["BOLT", "CORE", "ACME", "BOLT"]).text_at("message")
      == "She's restricted on ACME, BOLT."

    _ = desk.client.post("/accounts/{ann.id}/disable", "")
    for (analyst, company, status, code) in [
      (ann.id, "ACME", 409, "disabled"),
      (ann.id, "ACMEE", 400, "unknown_company"),
      ("nobody", "ACMEE", 400, "unknown_analyst"),
    ] {
      refused = desk.try_assign(analyst, ["BOLT", company])
      expect refused.status() == status and refused.text_at("error") == code
    }

    for size in [0, 21] {
      expect desk.try_assign(ann.id, List.filled(size, "CORE")).status() == 400
    }

    expect desk.client.get("/assignments/nothing").status() == 404
  })
}

test "an assignment is suspended for just as long as she's restricted" {
  with_server(() => {
    Heron { desk, ann, deal, f1, f2, .. } = Heron()
    a1 = desk.assign(ann.id, ["BOLT", "ACME"])
    (a2, a3) = (desk.assign(ann.id, ["CORE"]), desk.assign(ann.id, ["ACME"]))
    _ = desk.brief(deal, [ann.id], [f1, f2])
    expect desk.standing_of(a1) == ("suspended", dated_block(["ACME", "BOLT"], "2030-06-01"))
    expect desk.standing_of(a2) == ("active", "null")
    expect desk.standing_of(a3) == ("suspended", dated_block(["ACME"], "2030-03-01"))

    _ = desk.announce([f1])
    expect desk.standing_of(a3) == ("active", "null")
    expect desk.standing_of(a1) == ("suspended", dated_block(["BOLT"], "2030-06-01"))

    _ = desk.client.put("/facts/{f2}/forecast", `{"expected_on":null}`)
    undated = `{"companies":["BOLT"],"outlook":"undated","expected_release":null}`
    expect desk.standing_of(a1) == ("suspended", undated)

    announcement = desk.announce([f2])
    expect desk.standing_of(a1) == ("active", "null")
    _ = desk.withdraw(announcement, [f2])
    expect desk.standing_of(a1) == ("suspended", undated)
    kill()
    start([])
    expect desk.standing_of(a1) == ("suspended", undated)
  })
}

test "a retry doesn't show an assignment as active once she has been briefed" {
  with_server(() => {
    Heron { desk, ann, deal, f1, .. } = Heron()
    retrier = desk.client.with_header("idempotency-key", "k")
    body = assignment_json(ann.id, ["ACME"])
    first = retrier.post("/assignments", body)
    expect retrier.post("/assignments", body).body == first.body

    _ = desk.brief(deal, [ann.id], [f1])
    again = retrier.post("/assignments", body)
    expect again.status() == 201 and again.text_at("id") == first.text_at("id")
    expect again.text_at("status") == "suspended"
  })
}

test "of several requests at once, just one gets her last place" {
  with_server(() => {
    Heron { desk, ann, .. } = Heron()
    for _ in 0..49 { _ = desk.assign(ann.id, ["CORE"]) }
    statuses = tasks.map_index(3, _ => desk.try_assign(ann.id, ["CORE"]).status())
    expect statuses.sorted() == [201, 409, 409]
  })
}

test "an assignment ends for good, by request or when her account is disabled" {
  with_server(() => {
    Heron { desk, ann, bob, .. } = Heron()
    var ids = List<Text>()
    for _ in 0..50 { ids.push(desk.assign(ann.id, ["CORE"])) }
    expect desk.try_assign(ann.id, ["CORE"]).text_at("error") == "too_many_assignments"
    other = desk.assign(bob.id, ["CORE"])

    ended = desk.end(ids[0])
    expect ended.status() == 200 and ended.text_at("status") == "ended"
    expect ended.text_at("ended.by") == ended.text_at("recorded.by")
    expect ended.text_at("ended.at").starts_with("2027-03-01T09:")
    again = desk.end(ids[0])
    expect again.status() == 409 and again.text_at("error") == "already_ended"
    expect desk.end("nothing").status() == 404
    ids.push(desk.assign(ann.id, ["CORE"]))

    expect desk.client.post("/accounts/{ann.id}/disable", "").status() == 204
    expect desk.try_assign(ann.id, ["CORE"]).text_at("error") == "disabled"
    expect desk.client.post("/accounts/{ann.id}/enable", "").status() == 204
    for i, id in ids {
      shown = desk.client.get("/assignments/{id}")
      expect shown.text_at("status") == "ended"
      expect shown.text_at("ended.reason") == if i == 0 { "Done" } else { "Account disabled" }
    }

    expect desk.try_assign(ann.id, ["CORE"]).status() == 201
    expect desk.standing_of(other) == ("active", "null")
  })
}

test "a suspended assignment can end, which takes away its block and no restriction" {
  with_server(() => {
    Heron { desk, ann, deal, f1, .. } = Heron()
    assignment = desk.assign(ann.id, ["ACME"])
    _ = desk.brief(deal, [ann.id], [f1])
    statuses = tasks.map_index(2, _ => desk.end(assignment).status())
    expect statuses.sorted() == [200, 409]
    expect desk.standing_of(assignment) == ("ended", "null")
    expect ann.restricted_on() == ["ACME", "BOLT"]
  })
}
