import server/scenarios
import ./helpers { assignment_json, column, dated_block, Desk, Heron, with_server }

with scenarios

fn Desk.found(self, query: Str) -> List<Text> {
  column(@client.get("/assignments?{query}"), "items", "id")
}

test "assignments are listed if they match every filter" {
  with_server(() => {
    Heron { desk, ann, bob, deal, f2, .. } = Heron()
    (a1, a2) = (desk.assign(ann.id, ["BOLT"]), desk.assign(ann.id, ["CORE"]))
    a3 = desk.assign(bob.id, ["BOLT", "BOLT"])
    _ = desk.end(a2)
    _ = desk.brief(deal, [ann.id], [f2])

    expect desk.found("") == [a1, a2, a3]
    expect desk.found("analyst=&company=&status=") == [a1, a2, a3]
    expect desk.found("analyst={ann.id}") == [a1, a2]
    expect desk.found("company=BOLT") == [a1, a3]
    expect desk.found("company=BOLT&status=active") == [a3]
    expect desk.found("analyst={ann.id}&company=CORE") == [a2]
    expect desk.found("analyst={bob.id}&status=suspended") == []
    expect desk.found("status=suspended") == [a1]
    expect desk.found("status=ended") == [a2]
  })
}

test "a typing slip in a filter is refused" {
  with_server(() => {
    desk = Desk()
    for query in [
      "status=paused", "company=acme", "analyst=nobody", "company=ACMEE",
      "company=ACMEE&company=ACME", "company=ACME&company=ACMEE",
    ] {
      expect desk.client.get("/assignments?{query}").status() == 400
    }

    expect desk.client.get("/assignments?analyst=nobody").text_at("error") == "unknown_analyst"
    expect desk.client.get("/assignments?company=ACMEE").text_at("error") == "unknown_company"
  })
}

test "an analyst sees just her own open assignments, and no fact or deal" {
  with_server(() => {
    Heron { desk, ann, bob, deal, f2, .. } = Heron()
    a1 = desk.assign(ann.id, ["BOLT"])
    _ = desk.end(desk.assign(ann.id, ["CORE"]))
    _ = desk.assign(bob.id, ["BOLT"])
    before = bob.client.get("/me/assignments")
    _ = desk.brief(deal, [ann.id], [f2])
    expect bob.client.get("/me/assignments").body == before.body

    own = ann.client.get("/me/assignments")
    expect column(own, "items", "id") == [a1] and own.text_at("items.0.status") == "suspended"
    expect own.json_at("items.0.block") == dated_block(["BOLT"], "2030-06-01")
    expect not own.contains(f2) and not own.contains(deal) and not own.contains("Heron")
    expect desk.client.get("/me/assignments").int_at("items.size") == 0

    for person in [ann, bob] {
      for path in ["/assignments", "/assignments/{a1}"] {
        expect person.client.get(path).status() == 403
      }

      expect person.client.post("/assignments", assignment_json(ann.id, ["CORE"])).status() == 403
      expect Desk { client: person.client }.end(a1).status() == 403
    }
  })
}
