import server/scenarios { wait }
import ./helpers { Desk, Heron, pages, with_server }

with scenarios

// Each overlap's fact, `from` and `until`.
fn Desk.overlaps(self, assignment: Str) -> List<(Text, Text, Text?)> {
  pages(@client, "/assignments/{assignment}/overlaps").map(page => {
    is_open = page.json_at("items.0.until") == "null"
    until = if is_open { none } else { some(page.text_at("items.0.until")) }
    (page.text_at("items.0.fact"), page.text_at("items.0.from"), until)
  })
}

test "a late briefing shows when she worked while inside, by the records as corrected" {
  with_server(() => {
    Heron { desk, ann, deal, f1, f2, .. } = Heron()
    given = desk.try_assign(ann.id, ["BOLT"])
    (a1, start) = (given.text_at("id"), given.text_at("recorded.at"))
    expect desk.overlaps(a1) == []

    briefing = desk.brief(deal, [ann.id], [f2, f1], "2026-11-02T09:00:00Z")
    _ = desk.brief(deal, [ann.id], [desk.add_fact(deal, ["CORE"])])
    expect desk.overlaps(a1) == [(f1, start, none), (f2, start, none)]

    wait(1h)
    announced = desk.try_announce([f1], none).text_at("at")
    wait(1h)
    end = desk.end(a1).text_at("ended.at")
    expect desk.overlaps(a1) == [(f1, start, some(announced)), (f2, start, some(end))]

    early = desk.announce([f2], "2026-12-01T07:00:00Z")
    expect desk.overlaps(a1) == [(f1, start, some(announced))]
    _ = desk.strike(briefing, ann.id, [f1])
    expect desk.overlaps(a1) == []
    _ = desk.withdraw(early, [f2])
    expect desk.overlaps(a1) == [(f2, start, some(end))]

    expect desk.client.get("/assignments/nothing/overlaps").status() == 404
    expect ann.client.get("/assignments/{a1}/overlaps").status() == 403
  })
}

test "there's no overlap with a fact that was cleared as it began, or told as it ended" {
  with_server(() => {
    Heron { desk, ann, deal, f1, f2, .. } = Heron()
    wait(300us)  // A reply's times are in whole milliseconds.
    given = desk.try_assign(ann.id, ["BOLT"])
    _ = desk.brief(deal, [ann.id], [f1], "2026-11-02T09:00:00Z")
    _ = desk.announce([f1], given.text_at("recorded.at"))
    wait(1h)
    _ = desk.brief(deal, [ann.id], [f2], desk.end(given.text_at("id")).text_at("ended.at"))
    expect desk.overlaps(given.text_at("id")) == []
  })
}
