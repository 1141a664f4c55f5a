// Takes the largest deal that the limits allow through the built server, on real sockets and files.
import exec
import json
import web
import ./support/bank {
  add_analyst, analyst_count, announce, Anything, brief, fact_count, InsiderList, issue, log_in,
  longest_reply, Made, start, stop, timed,
}

const companies_per_fact = 20
const analysts_per_briefing = 100
const longest_document = 250_000

data Standing is json.Json { restrictions: List<Anything> }
data Suggestions is json.Json { suggestions: List<Anything> }
data Opened is json.Json { contents: Text }

// Each fact is about companies of its own.
fn add_fact(api: web.Client, deal: Str, number: Int) -> Text {
  codes = List.filled_by(companies_per_fact, i => "C{number}-{i}")
  for code in codes {
    body = json.object().put("code", code).put("name", code)
    _ = api.post_json<Anything>("/companies", body.finish())
  }

  body = json.object().put("summary", "a".repeat(2000)).put("companies", codes)
  api.post_json<Made>("/deals/{deal}/facts", body.finish()).id
}

fn restriction_count(api: web.Client, analyst: Str) -> Int {
  api.get_json<Standing>("/analysts/{analyst}/restrictions").restrictions.size
}

fn main() {
  var server = start()
  api = log_in("carol")

  deal = api.post_json<Made>("/deals", `{"name":"Project Heron"}`).id
  var facts = List<Text>(), analysts = List<Text>()
  for number in 0..fact_count { facts.push(add_fact(api, deal, number)) }
  for number in 0..analyst_count { analysts.push(add_analyst(api, number).id) }
  for group in analysts.chunks(analysts_per_briefing) { brief(api, deal, group, facts) }

  timed(
    "restrictions",
    () => restriction_count(api, analysts[0]) == fact_count * companies_per_fact,
  )
  timed("suggestions", () => {
    api.get_json<Suggestions>("/deals/{deal}/suggestions?limit=200").suggestions.size == 200
  })

  timed("document", () => {
    contents = "\u{1}".repeat(longest_document)  // JSON takes six bytes for each of these.
    body = json.object().put("title", "Memo").put("facts", facts).put("contents", contents)
    document = api.post_json<Made>("/deals/{deal}/documents", body.finish()).id
    api.get_json<Opened>("/documents/{document}").contents == contents
  })

  announce(api, facts[1..])
  timed("issuing a list", () => {
    issue(api, deal, `{"date":"2020-01-02"}`).insiders.size == analyst_count
  })

  // It's all really on the disk.
  _ = exec.stop(server, :kill, 0s)
  server = start()
  timed(
    "restrictions after a kill",
    () => restriction_count(api, analysts[0]) == companies_per_fact,
  )
  timed("the list after a kill", () => {
    call = web.Request { max_body: longest_reply }
    api.request(
      "/deals/{deal}/insider-lists/2020-01-02/1",
      call,
    ).parse_json<InsiderList>().matches_records
  })

  stop(server)
}
