// Issues and reads the longest insider list that the limits allow, where each of a deal's different
// pairs has an analyst of its own. Run it as slow/readers.stet says.
import web
import /test/support/bank {
  add_analyst, announce, Anything, brief, fill_deal, InsiderList, issue, log_in, longest_reply,
  repeat_day, Shape, start, stop, timed,
}

const insider_count = 200_000

fn main() {
  server = start()
  api = log_in("carol")
  _ = api.post_json<Anything>("/companies", `{"code":"ACME","name":"Acme plc"}`)
  deal = fill_deal(api, [], Shape { analysts: 1, facts: 1 })
  var analysts = List<Text>()
  for number in 0..insider_count { analysts.push(add_analyst(api, number).id) }
  for group in analysts.chunks(100) {
    brief(api, deal.id, group, deal.facts[..1])
    brief(api, deal.id, group, deal.facts[..1], repeat_day)
  }

  announce(api, deal.facts)
  timed(
    "issuing a list",
    () => issue(api, deal.id, `{"date":"2020-01-02"}`).insiders.size == insider_count,
  )
  timed("reading it", () => {
    call = web.Request { max_body: longest_reply }
    shown = api.request("/deals/{deal.id}/insider-lists/2020-01-02", call)
    shown.parse_json<InsiderList>().matches_records
  })

  stop(server)
}
