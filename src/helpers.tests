// Steps that the scenes share. A scene runs the real server on a simulated network, disk and clock,
// and begins on 2027-03-01 just after 09:00 UTC.
import json
import server/scenarios { Reply, TestClient, anonymous, as_user }
import ./main

// Carol is the first compliance officer.
pub fn with_server(scene: fn()) {
  scenarios.run(main.main, settings: ["ADMIN_NAME=carol", "ADMIN_PASSWORD=carol password"], scene)
}

pub fn logged_in(name: Str) -> TestClient {
  as_user(name)
    .with_login(anonymous().post("/login", "name={name}&password={name}+password", :form))
}

pub fn accept(name: Str, invitation: Reply) -> Reply {
  body = json.object().put("code", invitation.text_at("code")).put("password", "{name} password")
  anonymous().post("/password", body.finish())
}

pub data Person { id: Text, client: TestClient }

pub fn hire(officer: TestClient, name: Str, team: Str = "tech") -> Person {
  body = json.object().put("login", name).put("name", name).put("team", team)
  invitation = officer.post("/analysts", body.finish())
  expect accept(name, invitation).status() == 204
  Person { id: invitation.text_at("id"), client: logged_in(name) }
}

// Carol's desk, at a bank that has registered the companies ACME, BOLT and CORE.
pub data Desk { carol: TestClient }

pub fn Desk.new() -> Desk {
  carol = logged_in("carol")
  for code in ["ACME", "BOLT", "CORE"] {
    _ = carol.post("/companies", json.object().put("code", code).put("name", code).finish())
  }

  Desk { carol }
}

// Returns the id of what the request made.
fn Desk.create(self, path: Str, body: Str) -> Text {
  reply = @carol.post(path, body)
  expect reply.status() == 201
  reply.text_at("id")
}

pub fn Desk.open_deal(self) -> Text { @create("/deals", `{"name":"Project Heron"}`) }

data NewFact is json.Json { summary: Text, companies: List<Text>, expected_on: Text? }

pub fn Desk.add_fact(self, deal: Str, companies: List<Text>, expected_on: Text? = none) -> Text {
  @create("/deals/{deal}/facts", json.encode(NewFact { summary: "A bid", companies, expected_on }))
}
