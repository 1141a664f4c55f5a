// A past that 100 analysts share costs about as much as one analyst's, whatever it was about and
// however much of it is public. slow/history.stet has a past that's 25 times as long.
import web
import ./support/bank { Anything, fact_count, log_in, start, stop }
import ./support/history { add_fact, Bank, declare_stale, hire, Past, register_companies }

const deal_count = 40
const tries = 3

// Only the best of a few tries counts, since other scripts share the machine.
type BestTimes = Map<Text, Duration>

fn measure<E>(edit best: BestTimes, what: Str, passes: fn() -> Bool fails E) {
  began = Clock.monotonic()
  if not passes() { panic("wrong answer: {what}") }
  taken = Clock.monotonic() - began
  best[what] = min(best.get(what) else taken, taken)
}

const alone = "one analyst's restrictions"

fn time_requests(api: web.Client, bank: Bank, past: Past) -> BestTimes {
  is_over = past.announced == fact_count
  active_each = if is_over { 2 } else if past.company == "ACME" { 1 } else { 0 }
  active = bank.assignments[..active_each * bank.analysts.size]
  var best = BestTimes()
  for _ in 0..tries {
    fact = add_fact(api, bank.heron, "BOLT")
    measure(edit best, alone, () => {
      _ = api.get_json<Anything>("/analysts/{bank.analysts[0]}/restrictions")
      true
    })

    // Suggestions go through each fact that anyone still holds on the deal's companies.
    if past.announced > 0 or past.company == "ACME" {
      measure(edit best, "suggestions", () => bank.suggests_ten(api, active_each))
    }

    measure(edit best, "the briefing", () => bank.suspended_by(api, fact) == active)

    // These work out each analyst's release date, from every fact that she still holds.
    if past.announced > 0 {
      measure(edit best, "the search", () => bank.finds_all_suspended(api))
      measure(edit best, "availability", () => bank.shows_all_blocked(api))
    }

    declare_stale(api, fact)
  }

  best
}

fn main() {
  server = start()
  api = log_in("carol")
  register_companies(api)
  var round = 0, too_slow = List<Text>()
  for announced in [fact_count, fact_count - 1, 0] {
    for company in ["ACME", "BOLT"] {
      bank = hire(api, round, [["BOLT"], ["BOLT", "ACME"]])
      past = Past { deals: deal_count, company, announced }
      bank.live_through(api, past)
      best = time_requests(api, bank, past)
      for what, taken in best {
        line = "{what}, with {announced} of each deal's facts about {company} public: {taken}"
        Console.print(line)
        if taken > best[alone] * 10 + 100ms { too_slow.push(line) }
      }

      bank.close(api)
      round += 1
    }
  }

  stop(server)
  if not too_slow.is_empty() { panic("too slow: {too_slow.join("; ")}") }
}
