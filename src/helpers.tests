// Steps that the scenes share. A scene runs the real server on a simulated network, disk and clock,
// and begins on 2027-03-01 just after 09:00 UTC.
import json
import server/scenarios { Reply, TestClient, anonymous, as_user }
import ./main

// Carol is the first compliance officer.
pub fn with_server(scene: fn()) {
  scenarios.run(main.main, settings: ["ADMIN_NAME=carol", "ADMIN_PASSWORD=carol password"], scene)
}

pub fn logged_in(name: Str) -> TestClient {
  as_user(name)
    .with_login(anonymous().post("/login", "name={name}&password={name}+password", :form))
}

pub fn accept(name: Str, invitation: Reply) -> Reply {
  body = json.object().put("code", invitation.text_at("code")).put("password", "{name} password")
  anonymous().post("/password", body.finish())
}

pub data Person { id: Text, client: TestClient }

pub fn invite(officer: TestClient, name: Str, team: Str = "tech") -> Reply {
  body = json.object().put("login", name).put("name", name).put("team", team)
  officer.post("/analysts", body.finish())
}

pub fn hire(officer: TestClient, name: Str, team: Str = "tech") -> Person {
  invitation = invite(officer, name, team)
  expect accept(name, invitation).status() == 204
  Person { id: invitation.text_at("id"), client: logged_in(name) }
}

// Makes the requests of compliance staff, as `client`, who may be someone who isn't allowed to.
pub data Desk { client: TestClient }

// Carol's desk, at a bank that has registered the companies ACME, BOLT and CORE.
pub fn Desk.new() -> Desk {
  carol = logged_in("carol")
  for code in ["ACME", "BOLT", "CORE"] {
    _ = carol.post("/companies", json.object().put("code", code).put("name", code).finish())
  }

  Desk { client: carol }
}

// Returns the id of what the request made.
fn Desk.create(self, path: Str, body: Str) -> Text {
  reply = @client.post(path, body)
  expect reply.status() == 201
  reply.text_at("id")
}

pub fn Desk.open_deal(self) -> Text { @create("/deals", `{"name":"Project Heron"}`) }

data NewFact is json.Json { summary: Text, companies: List<Text>, expected_on: Text? }

pub fn Desk.add_fact(self, deal: Str, companies: List<Text>, expected_on: Text? = none) -> Text {
  @create("/deals/{deal}/facts", json.encode(NewFact { summary: "A bid", companies, expected_on }))
}

data Abandon is json.Json { reason: Text = "No price agreed", expected_stale_on: Text? }

pub fn Desk.abandon(self, deal: Str, expected_stale_on: Text? = none) {
  reply = @client.post("/deals/{deal}/abandon", json.encode(Abandon { expected_stale_on }))
  expect reply.status() == 200
}

data NewBriefing is json.Json { analysts: List<Text>, facts: List<Text>, at: Text? }

pub fn briefing_json(analysts: List<Text>, facts: List<Text>, at: Text? = none) -> Text {
  json.encode(NewBriefing { analysts, facts, at })
}

pub fn Desk.try_brief(
  self,
  deal: Str,
  analysts: List<Text>,
  facts: List<Text>,
  at: Text? = none,
) -> Reply {
  @client.post("/deals/{deal}/briefings", briefing_json(analysts, facts, at))
}

pub fn Desk.brief(
  self,
  deal: Str,
  analysts: List<Text>,
  facts: List<Text>,
  at: Text? = none,
) -> Text {
  @create("/deals/{deal}/briefings", briefing_json(analysts, facts, at))
}

data Announcement is json.Json {
  source: Text = "RNS",
  facts: List<Text>,
  at: Text?,
  confirm_date: Bool? = none,
}

pub fn Desk.try_announce(self, facts: List<Text>, at: Text?, confirm_date: Bool? = none) -> Reply {
  @client.post("/announcements", json.encode(Announcement { facts, at, confirm_date }))
}

pub fn Desk.announce(self, facts: List<Text>, at: Text? = none) -> Text {
  @create("/announcements", json.encode(Announcement { facts, at }))
}

pub fn Desk.try_declare_stale(self, facts: List<Text>) -> Reply {
  body = json.object().put("reason", "Old").put("facts", facts)
  @client.post("/stale-declarations", body.finish())
}

pub fn Desk.declare_stale(self, facts: List<Text>) -> Text {
  reply = @try_declare_stale(facts)
  expect reply.status() == 201
  reply.text_at("id")
}

pub fn Desk.strike(self, briefing: Str, analyst: Str, facts: List<Text>) -> Reply {
  body = json.object().put("analyst", analyst).put("facts", facts).put("reason", "Absent")
  @client.post("/briefings/{briefing}/corrections", body.finish())
}

pub fn Desk.withdraw(self, clearance: Str, facts: List<Text>) -> Reply {
  body = json.object().put("facts", facts).put("reason", "Not named")
  @client.post("/clearances/{clearance}/corrections", body.finish())
}

pub fn Desk.join(self, deal: Str, analyst: Str) -> Reply {
  @client.put("/deals/{deal}/members/{analyst}", "")
}

pub fn Desk.leave(self, deal: Str, analyst: Str) -> Reply {
  @client.delete("/deals/{deal}/members/{analyst}")
}

pub fn Desk.add_document(self, deal: Str, facts: List<Text>) -> Text {
  body = json.object().put("title", "Memo").put("facts", facts).put("contents", "The offer is 412p")
  @create("/deals/{deal}/documents", body.finish())
}

pub fn Desk.recall(self, document: Str) -> Reply {
  @client.post("/documents/{document}/recall", `{"reason":"Misfiled"}`)
}

pub fn Person.open(self, document: Str) -> Reply { @client.post("/documents/{document}/open", "") }

data NewList is json.Json { date: Text, reason: Text? }

pub fn Desk.issue(self, deal: Str, date: Str, reason: Text? = none) -> Reply {
  @client.post("/deals/{deal}/insider-lists", json.encode(NewList { date, reason }))
}

pub fn assignment_json(analyst: Str, companies: List<Text>) -> Text {
  json.object().put("analyst", analyst).put("title", "Note").put("companies", companies).finish()
}

pub fn Desk.try_assign(self, analyst: Str, companies: List<Text>) -> Reply {
  @client.post("/assignments", assignment_json(analyst, companies))
}

pub fn Desk.assign(self, analyst: Str, companies: List<Text>) -> Text {
  @create("/assignments", assignment_json(analyst, companies))
}

pub fn Desk.end(self, assignment: Str) -> Reply {
  @client.post("/assignments/{assignment}/end", `{"reason":"Done"}`)
}

pub fn Desk.try_hand_over(self, assignment: Str, analyst: Str, reason: Str = "Busy") -> Reply {
  body = json.object().put("analyst", analyst).put("reason", reason)
  @client.post("/assignments/{assignment}/handover", body.finish())
}

pub fn Desk.hand_over(self, assignment: Str, analyst: Str) -> Text {
  reply = @try_hand_over(assignment, analyst)
  expect reply.status() == 201
  reply.text_at("id")
}

// Ann, Bob and Cy are on one team. The deal has f1, about ACME and BOLT, and f2, about BOLT.
pub data Heron { desk: Desk, ann: Person, bob: Person, cy: Person, deal: Text, f1: Text, f2: Text }

pub fn Heron.new() -> Heron {
  desk = Desk()
  (ann, bob, cy) = (hire(desk.client, "ann"), hire(desk.client, "bob"), hire(desk.client, "cy"))
  deal = desk.open_deal()
  f1 = desk.add_fact(deal, ["ACME", "BOLT"], "2030-03-01")
  f2 = desk.add_fact(deal, ["BOLT"], "2030-06-01")
  Heron { desk, ann, bob, cy, deal, f1, f2 }
}

pub fn dated_block(companies: List<Text>, date: Str) -> Text {
  json.object()
    .put("companies", companies)
    .put("outlook", "dated")
    .put("expected_release", date)
    .finish()
}

pub fn origin_json(assignment: Str, analyst: Str, reason: Str) -> Text {
  json.object().put("assignment", assignment).put("analyst", analyst).put("reason", reason).finish()
}

// Returns one field of each item of the list at `path`.
pub fn column(reply: Reply, path: Str, field: Str) -> List<Text> {
  List.filled_by(reply.int_at("{path}.size"), i => reply.text_at("{path}.{i}.{field}"))
}

pub fn texts(reply: Reply, path: Str) -> List<Text> {
  List.filled_by(reply.int_at("{path}.size"), i => reply.text_at("{path}.{i}"))
}

// Follows a list's pages of one item each, and returns those that have one.
pub fn pages(client: TestClient, path: Str) -> List<Reply> {
  separator = if path.contains("?") { "&" } else { "?" }
  var found = List<Reply>(), from = ""
  loop {
    page = client.get("{path}{separator}limit=1&from={from}")
    expect page.int_at("items.size") <= 1
    if page.int_at("items.size") == 1 { found.push(page) }
    if page.json_at("next") == "null" { return found }
    from = page.text_at("next")
  }
}

pub fn Person.restricted_on(self) -> List<Text> {
  column(@client.get("/me/restrictions"), "restrictions", "company")
}
