// Takes the largest deal that the limits allow through the built server, on real sockets and files.
// It starts in an empty folder, with the program's path in PROGRAM and its address in URL.
import exec
import json
import settings
import web

const fact_count = 200
const companies_per_fact = 20
const analyst_count = 1000
const analysts_per_briefing = 100
const longest_document = 250_000
const longest_reply = 64 << 20

// Starts the server, and waits until it says that it's ready.
fn start() -> exec.Child {
  program = settings.program("PROGRAM") else panic("PROGRAM isn't set")
  options = exec.Start {
    output: :pipe,
    overrides: exec.any_environment(),
    settings: [
      exec.EnvVar { name: "ADMIN_NAME", value: "carol" },
      exec.EnvVar { name: "ADMIN_PASSWORD", value: "a long password" },
    ],
  }

  :started(server) = exec.start(program, options) else panic("the server didn't start")
  if Exec.stream(server, :output)?.next() is none { panic("the server didn't start") }
  server
}

data Session is json.Json { token: Text }
data Made is json.Json { id: Text }
data Anything is json.Json {}
data Standing is json.Json { restrictions: List<Anything> }
data InsiderList is json.Json { insiders: List<Anything>, matches_records: Bool }
data Suggestions is json.Json { suggestions: List<Anything> }
data Opened is json.Json { contents: Text }

fn timed<E>(what: Str, passes: fn() -> Bool fails E) {
  began = Clock.monotonic()
  if not passes() { panic("wrong answer: {what}") }
  Console.print("{what}: {(Clock.monotonic() - began).ms()} ms")
}

// Each fact is about companies of its own.
fn add_fact(api: web.Client, deal: Str, number: Int) -> Text {
  codes = List.filled_by(companies_per_fact, i => "C{number}-{i}")
  for code in codes {
    body = json.object().put("code", code).put("name", code)
    _ = api.post_json<Anything>("/companies", body.finish())
  }

  body = json.object().put("summary", "a".repeat(2000)).put("companies", codes)
  api.post_json<Made>("/deals/{deal}/facts", body.finish()).id
}

fn add_analyst(api: web.Client, number: Int) -> Text {
  body = json.object()
    .put("login", "a{number}")
    .put("name", "a".repeat(200))
    .put("team", "t{number % 50}")
  api.post_json<Made>("/analysts", body.finish()).id
}

fn restriction_count(api: web.Client, analyst: Str) -> Int {
  api.get_json<Standing>("/analysts/{analyst}/restrictions").restrictions.size
}

fn main() {
  url = settings.url("URL") else panic("URL isn't set")
  var api = web.Client { site: web.site(url) }, server = start()
  token = api.post_json<Session>("/login", `{"name":"carol","password":"a long password"}`).token
  api.auth = web.bearer_from_secret(copy token, url)

  deal = api.post_json<Made>("/deals", `{"name":"Project Heron"}`).id
  var facts = List<Text>(), analysts = List<Text>()
  for number in 0..fact_count { facts.push(add_fact(api, deal, number)) }
  for number in 0..analyst_count { analysts.push(add_analyst(api, number)) }
  for group in analysts.chunks(analysts_per_briefing) {
    body =
      json.object().put("analysts", group).put("facts", facts).put("at", "2020-01-01T09:00:00Z")
    _ = api.post_json<Made>("/deals/{deal}/briefings", body.finish())
  }

  timed(
    "restrictions",
    () => restriction_count(api, analysts[0]) == fact_count * companies_per_fact,
  )
  timed("suggestions", () => {
    api.get_json<Suggestions>("/deals/{deal}/suggestions?limit=200").suggestions.size == 200
  })

  timed("document", () => {
    contents = "\u{1}".repeat(longest_document)  // JSON takes six bytes for each of these.
    body = json.object().put("title", "Memo").put("facts", facts).put("contents", contents)
    document = api.post_json<Made>("/deals/{deal}/documents", body.finish()).id
    api.get_json<Opened>("/documents/{document}").contents == contents
  })

  partial =
    json.object().put("source", "RNS").put("facts", facts[1..]).put("at", "2020-01-02T09:00:00Z")
  _ = api.post_json<Made>("/announcements", partial.finish())
  timed("issuing a list", () => {
    call = web.Request {
      method: "POST",
      body: :json(`{"date":"2020-01-02"}`),
      max_body: longest_reply,
    }

    issued = api.request("/deals/{deal}/insider-lists", call).parse_json<InsiderList>()
    issued.insiders.size == analyst_count
  })

  // It's all really on the disk.
  _ = exec.stop(server, :kill, 0s)
  server = start()
  timed(
    "restrictions after a kill",
    () => restriction_count(api, analysts[0]) == companies_per_fact,
  )
  timed("the list after a kill", () => {
    call = web.Request { max_body: longest_reply }
    api.request(
      "/deals/{deal}/insider-lists/2020-01-02/1",
      call,
    ).parse_json<InsiderList>().matches_records
  })

  if exec.stop(server, :term, 10s) is not :exited(0) { panic("the server didn't stop cleanly") }
}
