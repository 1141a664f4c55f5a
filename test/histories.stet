// A past that 100 analysts share costs about as much as one analyst's, whatever it was about and
// however much of it is public. slow/history.stet has a past that's 25 times as long.
import web
import ./support/bank {
  add_fact, Anything, declare_stale, fact_count, log_in, register, start, stop, suspended_by,
}
import ./support/history { Cohort, hire, Past }
import ./support/timer { Timer }

const deal_count = 40
const tries = 3

const alone = "one analyst's restrictions"

// Returns the best of a few tries at each request.
fn time_requests(api: web.Client, cohort: Cohort, past: Past) -> Map<Text, Duration> {
  is_over = past.announced == fact_count
  active_each = if is_over { 2 } else if past.company == "ACME" { 1 } else { 0 }
  active = cohort.assignments[..active_each * cohort.analysts.size]
  var timer = Timer {}
  for _ in 0..tries {
    fact = add_fact(api, cohort.heron, ["BOLT"])
    timer.time(alone, () => {
      _ = api.get_json<Anything>("/analysts/{cohort.analysts[0]}/restrictions")
      true
    })

    // Suggestions go through each fact that anyone still holds on the deal's companies.
    if past.announced > 0 or past.company == "ACME" {
      timer.time("suggestions", () => cohort.suggests_ten(api, active_each))
    }

    timer.time(
      "the briefing",
      () => suspended_by(api, cohort.heron, cohort.analysts, [fact]) == active,
    )

    // These work out each analyst's release date, from every fact that she still holds.
    if past.announced > 0 {
      timer.time("the search", () => cohort.finds_all_suspended(api))
      timer.time("availability", () => cohort.shows_all_blocked(api))
    }

    declare_stale(api, fact)
  }

  timer.best
}

fn main() {
  server = start()
  api = log_in("carol")
  register(api, ["ACME", "BOLT"])
  var round = 0, too_slow = List<Text>()
  for announced in [fact_count, fact_count - 1, 0] {
    for company in ["ACME", "BOLT"] {
      cohort = hire(api, round, [["BOLT"], ["BOLT", "ACME"]])
      past = Past { deals: deal_count, company, announced }
      cohort.live_through(api, past)
      best = time_requests(api, cohort, past)
      for what, taken in best {
        line = "{what}, with {announced} of each deal's facts about {company} public: {taken}"
        Console.print(line)
        if taken > best[alone] * 10 + 100ms { too_slow.push(line) }
      }

      cohort.close(api)
      round += 1
    }
  }

  stop(server)
  if not too_slow.is_empty() { panic("too slow: {too_slow.join("; ")}") }
}
