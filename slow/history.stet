// Briefs 100 analysts who have assignments, after 1,000 deals of 200 facts.
import /test/support/bank {
  add_fact, declare_stale, fact_count, log_in, register, start, stop, suspended_by,
}
import /test/support/history { hire, Past }
import /test/support/timer { Timer }

fn main() {
  server = start(memory: "4G")
  api = log_in("carol")
  register(api, ["ACME", "BOLT"])
  var timer = Timer { limit: 2s }
  pasts = [
    Past { deals: 1000, company: "ACME", announced: fact_count },
    Past { deals: 1000, company: "BOLT", announced: fact_count },
    Past { deals: 1000, company: "ACME", announced: 0 },
    Past { deals: 1000, company: "BOLT", announced: 0 },
  ]

  for round, past in pasts {
    Console.print("After deals about {past.company}, with {past.announced} facts announced:")
    cohort = hire(api, round, [["BOLT"]])
    cohort.live_through(api, past)
    f1 = add_fact(api, cohort.heron, ["BOLT"])
    is_over = past.announced == fact_count
    suspends = if is_over or past.company == "ACME" { copy cohort.assignments } else { [] }
    if is_over { timer.time("suggestions", () => cohort.suggests_ten(api, 1)) }
    timer.time(
      "the briefing",
      () => suspended_by(api, cohort.heron, cohort.analysts, [f1]) == suspends,
    )
    if is_over {
      timer.time("the search", () => cohort.finds_all_suspended(api))
      timer.time("availability", () => cohort.shows_all_blocked(api))
    }

    declare_stale(api, f1)
    cohort.close(api)
  }

  stop(server)
}
