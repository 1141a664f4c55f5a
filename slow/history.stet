// Briefs 100 analysts who have assignments, after 1,000 deals of 200 facts. Run it as
// slow/readers.stet says.
import /test/support/bank { fact_count, log_in, start, stop, timed }
import /test/support/history { add_fact, declare_stale, hire, Past, register_companies }

fn is_quick<E>(what: Str, passes: fn() -> Bool fails E) {
  began = Clock.monotonic()
  timed(what, passes)
  if Clock.monotonic() - began >= 2s { panic("too slow: {what}") }
}

fn main() {
  server = start(memory: "4G")
  api = log_in("carol")
  register_companies(api)
  pasts = [
    Past { deals: 1000, company: "ACME", announced: fact_count },
    Past { deals: 1000, company: "BOLT", announced: fact_count },
    Past { deals: 1000, company: "ACME", announced: 0 },
    Past { deals: 1000, company: "BOLT", announced: 0 },
  ]

  for round, past in pasts {
    Console.print("After deals about {past.company}, with {past.announced} facts announced:")
    bank = hire(api, round, [["BOLT"]])
    bank.live_through(api, past)
    f1 = add_fact(api, bank.heron, "BOLT")
    is_over = past.announced == fact_count
    suspends = if is_over or past.company == "ACME" { copy bank.assignments } else { [] }
    if is_over { is_quick("suggestions", () => bank.suggests_ten(api, 1)) }
    is_quick("the briefing", () => bank.suspended_by(api, f1) == suspends)
    if is_over {
      is_quick("the search", () => bank.finds_all_suspended(api))
      is_quick("availability", () => bank.shows_all_blocked(api))
    }

    declare_stale(api, f1)
    bank.close(api)
  }

  stop(server)
}
