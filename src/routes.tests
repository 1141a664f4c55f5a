import server/scenarios { anonymous, Reply, fill_in_path, served_routes }
import ./helpers { briefing_json, column, Desk, hire, logged_in, with_server }

with scenarios

fn is_refused_for(reply: Reply, name: Str) -> Bool {
  reply.status() == 400
    and reply.text_at("error") == "unknown_name"
    and reply.text_at("message").contains(name)
}

test "a misspelled filter is refused, and doesn't show a restricted analyst as free" {
  with_server(() => {
    desk = Desk()
    (ann, bob) = (hire(desk.client, "ann"), hire(desk.client, "bob"))
    deal = desk.open_deal()
    f1 = desk.add_fact(deal, ["BOLT"])
    _ = desk.brief(deal, [bob.id], [f1])
    free = desk.client.get("/availability?company=CORE&company=BOLT&free=true")
    expect column(free, "items", "name") == ["ann"]

    for (path, name) in [
      ("/availability?company=CORE&compnay=BOLT&free=true", "compnay"),
      ("/availability?company=CORE&Company=BOLT&free=true", "Company"),
      ("/availability?compnay=BOLT", "compnay"),
      ("/assignments?stauts=ended", "stauts"),
      ("/assignments?stauts=", "stauts"),
      ("/assignments?stauts", "stauts"),
      ("/analysts?team=tech", "team"),
      ("/deals/{deal}/suggestions?facts={f1}", "facts"),
      ("/analysts/{bob.id}/restrictions?date=2026-01-01", "date"),
    ] {
      expect is_refused_for(desk.client.get(path), name)
    }

    expect is_refused_for(ann.client.get("/me/restrictions?x=1"), "x")
    for path in [
      "/assignments?",
      "/assignments?status=&limit=1",
      "/assignments?&%6Cimit=1&",
      "/healthz?x=1",
    ] {
      expect desk.client.get(path).status() == 200
    }
  })
}

test "a write with a date in its address is refused, and records nothing" {
  with_server(() => {
    desk = Desk()
    ann = hire(desk.client, "ann")
    deal = desk.open_deal()
    body = briefing_json([ann.id], [desk.add_fact(deal, ["BOLT"])])
    path = "/deals/{deal}/briefings?at=2026-12-01T09:00:00Z"
    expect is_refused_for(desk.client.post(path, body), "at")
    expect desk.client.get("/deals/{deal}/briefings").int_at("items.size") == 0
    expect ann.restricted_on() == []
    expect anonymous().post(path, body).status() == 401
    expect ann.client.post(path, body).status() == 403

    lists = "/deals/{deal}/insider-lists"
    expect is_refused_for(desk.client.post("{lists}?date=2026-12-15", "\{}"), "date")
    expect desk.client.get(lists).int_at("items.size") == 0
  })
}

const open_to_anyone: List<Text> = ["/login", "/logout", "/password", "/healthz"]
const paging: List<Text> = ["from", "limit"]

// The query names that README.md gives a route. One that isn't here takes none.
fn names_taken(route: Str) -> List<Text> {
  match route {
    "GET /assignments" => paging + ["analyst", "company", "status"]
    "GET /availability" => paging + ["company", "team", "free"]
    "GET /deals/:deal/suggestions" => ["fact", "team", "limit"]
    "GET /accounts" | "GET /analysts" | "GET /assignments/:assignment/overlaps"
      | "GET /briefings/:briefing/corrections" | "GET /clearances/:clearance/corrections"
      | "GET /companies" | "GET /deals" | "GET /deals/:deal/briefings"
      | "GET /deals/:deal/documents" | "GET /deals/:deal/facts" | "GET /deals/:deal/insider-lists"
      | "GET /deals/:deal/members" | "GET /documents/:document/readers"
      | "GET /facts/:fact/clearances" | "GET /me/assignments" | "GET /me/documents" => paging
    else => []
  }
}

// Each that some route takes, and some that only a path or a body has, or nothing does.
const names_to_try: List<Text> =
  paging + ["analyst", "company", "status", "team", "free", "fact", "deal", "at", "Limit", ""]

test "every route refuses just the query names that it doesn't take, after its caller is checked" {
  set_time_limit(5m)
  with_server(() => {
    desk = Desk()
    ann = hire(desk.client, "ann")
    expect served_routes().size > 50
    for (method, pattern) in served_routes() {
      path = fill_in_path(pattern, ["1"])[0]
      if open_to_anyone.has(pattern) {
        expect not is_refused_for(logged_in("ann").call(method, "{path}?x=1", ""), "x")
        continue
      }

      for name in names_to_try {
        reply = desk.client.call(method, "{path}?{name}=", "")
        expect is_refused_for(reply, name) == not names_taken("{method} {pattern}").has(name)
      }

      expect anonymous().call(method, "{path}?x=1", "").status() == 401
      own = ann.client.call(method, "{path}?x=1", "")
      is_hers = pattern.starts_with("/me/") or pattern == "/documents/:document/open"
      expect if is_hers { is_refused_for(own, "x") } else { own.status() == 403 }
    }
  })
}
