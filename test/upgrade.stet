// Starts the built server on data that the last release without handovers wrote. There Ann has an
// open assignment and then one that has ended, and Bob has none.
import io
import json
import web
import ./support/bank { log_in, start, stop }

const old_files = embed "support/before_handovers/"

data Analyst is json.Json { id: Text, name: Text }
data Analysts is json.Json { items: List<Analyst> }

data Assignment is json.Json {
  id: Text,
  status: Text,
  handed_from: json.RawJson,
  handed_to: json.RawJson,
}

data Assignments is json.Json { items: List<Assignment> }

fn main() {
  io.make_folders("data")
  for (name, contents) in old_files { io.save("data/{name}", contents) }
  server = start()
  api = log_in("carol")

  kept = api.get_json<Assignments>("/assignments").items
  if kept.map(it => it.status) != ["active", "ended"] { panic("the old assignments are wrong") }
  if kept.any(it => it.handed_from.text() != "null" or it.handed_to.text() != "null") {
    panic("an old assignment has a link")
  }

  analysts = api.get_json<Analysts>("/analysts").items
  bob = analysts.first_where(it => it.name == "bob") else panic("Bob is missing")
  body = json.object().put("analyst", bob.id).put("reason", "Busy").finish()
  reply = api.request("/assignments/{kept[0].id}/handover", web.Request {
    method: "POST",
    body: :json(body),
  })

  if reply.status != 201 { panic("the handover got {reply.status}") }
  stop(server)
}
