// Takes the largest deal that the limits allow through the built server, on real sockets and files.
import exec
import json
import web
import ./support/bank {
  add_analyst, add_fact, analyst_count, announce, Anything, brief, fact_count, issue, log_in, Made,
  open_deal, read_list, register, start, stop, would_suspend,
}
import ./support/timer { Timer }

const companies_per_fact = 20
const analysts_per_briefing = 100
const longest_document = 250_000

data Standing is json.Json { restrictions: List<Anything> }
data Opened is json.Json { contents: Text }

// Each fact is about companies of its own.
fn add_largest_fact(api: web.Client, deal: Str, number: Int) -> Text {
  codes = List.filled_by(companies_per_fact, i => "C{number}-{i}")
  register(api, codes)
  add_fact(api, deal, codes, "a".repeat(2000))
}

fn restriction_count(api: web.Client, analyst: Str) -> Int {
  api.get_json<Standing>("/analysts/{analyst}/restrictions").restrictions.size
}

fn main() {
  var server = start()
  api = log_in("carol")
  var timer = Timer {}

  deal = open_deal(api)
  var facts = List<Text>(), analysts = List<Text>()
  for number in 0..fact_count { facts.push(add_largest_fact(api, deal, number)) }
  for number in 0..analyst_count { analysts.push(add_analyst(api, number).id) }
  for group in analysts.chunks(analysts_per_briefing) { brief(api, deal, group, facts) }

  timer.time(
    "restrictions",
    () => restriction_count(api, analysts[0]) == fact_count * companies_per_fact,
  )
  timer.time("suggestions", () => would_suspend(api, deal, limit: 200).size == 200)

  timer.time("document", () => {
    contents = "\u{1}".repeat(longest_document)  // JSON takes six bytes for each of these.
    body = json.object().put("title", "Memo").put("facts", facts).put("contents", contents)
    document = api.post_json<Made>("/deals/{deal}/documents", body.finish()).id
    api.get_json<Opened>("/documents/{document}").contents == contents
  })

  announce(api, facts[1..])
  timer.time("issuing a list", () => {
    issue(api, deal, `{"date":"2020-01-02"}`).insiders.size == analyst_count
  })

  // It's all really on the disk.
  _ = exec.stop(server, :kill, 0s)
  server = start()
  timer.time(
    "restrictions after a kill",
    () => restriction_count(api, analysts[0]) == companies_per_fact,
  )
  timer.time("the list after a kill", () => read_list(api, deal, "2020-01-02", 1).matches_records)
  stop(server)
}
