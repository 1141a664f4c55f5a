// Steps that the scripts share. A script starts in an empty folder, with the built program's path
// in PROGRAM and its address in URL.
import exec
import json
import settings
import web

pub const fact_count = 200
pub const analyst_count = 1000
const longest_reply = 128 << 20

// Starts the server, and waits until it says that it's ready.
pub fn start(memory: Setting = "2G") -> exec.Child {
  program = settings.program("PROGRAM") else panic("PROGRAM isn't set")
  options = exec.Start {
    output: :pipe,
    overrides: exec.any_environment(),
    settings: [
      exec.EnvVar { name: "ADMIN_NAME", value: "carol" },
      exec.EnvVar { name: "ADMIN_PASSWORD", value: "a long password" },
      exec.EnvVar { name: "STET_MEMORY", value: memory },
    ],
  }

  :started(server) = exec.start(program, options) else panic("the server didn't start")
  if Exec.stream(server, :output)?.next() is none { panic("the server didn't start") }
  server
}

pub fn stop(take server: exec.Child) {
  if exec.stop(server, :term, 10s) is not :exited(0) { panic("the server didn't stop cleanly") }
}

data Session is json.Json { token: Text }

pub fn log_in(name: Str) -> web.Client {
  url = settings.url("URL") else panic("URL isn't set")
  var api = web.Client { site: web.site(url) }
  body = json.object().put("name", name).put("password", "a long password")
  api.auth = web.bearer_from_secret(api.post_json<Session>("/login", body.finish()).token, url)
  api
}

pub data Made is json.Json { id: Text }
pub data Anything is json.Json {}
pub data InsiderList is json.Json { insiders: List<Anything>, matches_records: Bool }

pub fn register(api: web.Client, codes: [Text]) {
  for code in codes {
    body = json.object().put("code", code).put("name", code)
    _ = api.post_json<Anything>("/companies", body.finish())
  }
}

pub fn open_deal(api: web.Client) -> Text {
  api.post_json<Made>("/deals", `{"name":"Project Heron"}`).id
}

pub fn add_fact(api: web.Client, deal: Str, companies: [Text], summary: Str = "A bid") -> Text {
  body = json.object().put("summary", summary).put("companies", companies)
  api.post_json<Made>("/deals/{deal}/facts", body.finish()).id
}

pub data Invited is json.Json { id: Text, code: Text }

pub fn add_analyst(api: web.Client, number: Int) -> Invited {
  body = json.object()
    .put("login", "a{number}")
    .put("name", "a".repeat(200))
    .put("team", "t{number % 50}")
  api.post_json<Invited>("/analysts", body.finish())
}

const first_day = "2020-01-01T09:00:00Z"

// This is after `announce`'s date, so checking that has to find who was told first.
pub const repeat_day = "2020-01-03T09:00:00Z"

fn briefing_json(analysts: [Text], facts: [Text], at: Str) -> Text {
  json.object().put("analysts", analysts).put("facts", facts).put("at", at).finish()
}

pub fn brief(api: web.Client, deal: Str, analysts: [Text], facts: [Text], at: Str = first_day) {
  _ = api.post_json<Made>("/deals/{deal}/briefings", briefing_json(analysts, facts, at))
}

data Briefed is json.Json { suspends: List<Text> }

// Briefs them now, and returns the assignments that it suspends.
pub fn suspended_by(api: web.Client, deal: Str, analysts: [Text], facts: [Text]) -> List<Text> {
  body = json.object().put("analysts", analysts).put("facts", facts)
  api.post_json<Briefed>("/deals/{deal}/briefings", body.finish()).suspends
}

data Refusal is json.Json { error: Text }

pub fn is_too_full(api: web.Client, deal: Str, analyst: Text, fact: Text) -> Bool {
  call = web.Request { method: "POST", body: :json(briefing_json([analyst], [fact], first_day)) }
  :response(response) = api.send("/deals/{deal}/briefings", call) else panic("no reply")
  response.status == 409 and response.parse_json<Refusal>().error == "deal_full"
}

pub fn accept(api: web.Client, invited: Invited) {
  body = json.object().put("code", invited.code).put("password", "a long password")
  _ = api.request("/password", web.Request { method: "POST", body: :json(body.finish()) })
}

pub data FullDeal { id: Text, facts: List<Text> }

// How many analysts and how many facts each briefing has.
pub data Shape { analysts: Size, facts: Size }

// Opens a deal about ACME, and tells each analyst each of its facts.
pub fn fill_deal(api: web.Client, analysts: [Text], shape: Shape) -> FullDeal {
  id = open_deal(api)
  var facts = List<Text>()
  for _ in 0..fact_count { facts.push(add_fact(api, id, ["ACME"])) }
  deal = FullDeal { id, facts }
  brief_all(api, deal, analysts, shape, first_day)
  deal
}

pub fn brief_all(api: web.Client, deal: FullDeal, analysts: [Text], shape: Shape, at: Str) {
  for told in deal.facts.chunks(shape.facts) {
    for group in analysts.chunks(shape.analysts) { brief(api, deal.id, group, told, at) }
  }
}

pub fn announce(api: web.Client, facts: [Text]) {
  body = json.object().put("source", "RNS").put("facts", facts).put("at", "2020-01-02T09:00:00Z")
  _ = api.post_json<Made>("/announcements", body.finish())
}

pub fn declare_stale(api: web.Client, fact: Text) {
  body = json.object().put("reason", "Old").put("facts", [fact])
  _ = api.post_json<Made>("/stale-declarations", body.finish())
}

pub fn issue(api: web.Client, deal: Str, body: Str) -> InsiderList {
  call = web.Request { method: "POST", body: :json(body), max_body: longest_reply }
  api.request("/deals/{deal}/insider-lists", call).parse_json<InsiderList>()
}

// Reads the date's latest list, unless it's given a version.
pub fn read_list(api: web.Client, deal: Str, date: Str, version: Int? = none) -> InsiderList {
  call = web.Request { max_body: longest_reply }
  shown = if version is some(number) {
    api.request("/deals/{deal}/insider-lists/{date}/{number}", call)
  } else {
    api.request("/deals/{deal}/insider-lists/{date}", call)
  }

  shown.parse_json<InsiderList>()
}

pub fn assign(api: web.Client, analyst: Str, companies: [Text], title: Str = "Note") -> Text {
  body = json.object().put("analyst", analyst).put("title", title).put("companies", companies)
  api.post_json<Made>("/assignments", body.finish()).id
}

data Suggestion is json.Json { would_suspend: Int }
data Suggestions is json.Json { suggestions: List<Suggestion> }

// Asks for suggestions, and returns each one's `would_suspend`.
pub fn would_suspend(api: web.Client, deal: Str, limit: Int? = none) -> List<Int> {
  shown = if limit is some(size) {
    api.get_json<Suggestions>("/deals/{deal}/suggestions?limit={size}")
  } else {
    api.get_json<Suggestions>("/deals/{deal}/suggestions")
  }

  shown.suggestions.map(it => it.would_suspend)
}
