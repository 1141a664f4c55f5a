// Issues and reads the longest insider list that the limits allow, where each of a deal's different
// pairs has an analyst of its own.
import /test/support/bank {
  add_analyst, announce, brief, fill_deal, issue, log_in, read_list, register, repeat_day, Shape,
  start, stop,
}
import /test/support/timer { Timer }

const insider_count = 200_000

fn main() {
  server = start()
  api = log_in("carol")
  var timer = Timer {}
  register(api, ["ACME"])
  deal = fill_deal(api, [], Shape { analysts: 1, facts: 1 })
  var analysts = List<Text>()
  for number in 0..insider_count { analysts.push(add_analyst(api, number).id) }
  for group in analysts.chunks(100) {
    brief(api, deal.id, group, deal.facts[..1])
    brief(api, deal.id, group, deal.facts[..1], repeat_day)
  }

  announce(api, deal.facts)
  timer.time(
    "issuing a list",
    () => issue(api, deal.id, `{"date":"2020-01-02"}`).insiders.size == insider_count,
  )
  timer.time("reading it", () => read_list(api, deal.id, "2020-01-02").matches_records)
  stop(server)
}
