// Issues the insider list of a full deal that was briefed a fact at a time, and often announced.
import ./support/bank {
  add_analyst, analyst_count, announce, brief, fact_count, issue, log_in, Made, start, stop, timed,
}

fn main() {
  server = start()
  api = log_in("carol")
  _ = api.post_json<bank.Anything>("/companies", `{"code":"ACME","name":"Acme plc"}`)
  deal = api.post_json<Made>("/deals", `{"name":"Project Heron"}`).id
  var facts = List<Text>(), analysts = List<Text>()
  fact = `{"summary":"A bid","companies":["ACME"]}`
  for _ in 0..fact_count {
    facts.push(api.post_json<Made>("/deals/{deal}/facts", fact).id)
  }

  for number in 0..analyst_count { analysts.push(add_analyst(api, number)) }
  for told in facts.chunks(1) {
    for group in analysts.chunks(100) { brief(api, deal, group, told) }
  }

  for _ in 0..1000 { announce(api, facts) }
  timed("issuing a list", () => issue(api, deal, "\{}").insiders.size == analyst_count)
  stop(server)
}
