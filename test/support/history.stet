// A bank whose 100 analysts have assignments on BOLT, and have been briefed on many deals
// since. The requests that look at their assignments have to get past all of that.
import json
import tasks
import web
import ./bank {
  add_analyst, add_fact, announce, assign, brief, fact_count, Made, open_deal, would_suspend,
}

const staff_count = 100

// Each past deal has 200 facts about `company`, of which the first `announced` are public.
pub data Past { deals: Size, company: Text, announced: Size }

// The analysts who were hired together, their assignments, and the deal that's next for them.
pub data Cohort { analysts: List<Text>, assignments: List<Text>, heron: Text }

// Gives each an assignment on each list of companies in `work`. `round` keeps their logins apart
// from those of earlier cohorts on the same server.
pub fn hire(api: web.Client, round: Int, work: [List<Text>]) -> Cohort {
  var analysts = List<Text>(), assignments = List<Text>()
  for number in 0..staff_count {
    analysts.push(add_analyst(api, round * staff_count + number).id)
  }

  for companies in work {
    for analyst in analysts { assignments.push(assign(api, analyst, companies)) }
  }

  Cohort { analysts, assignments, heron: open_deal(api) }
}

pub fn Cohort.live_through(self, api: web.Client, past: Past) {
  for _ in 0..past.deals {
    deal = open_deal(api)
    facts = tasks.map_index(fact_count, _ => add_fact(api, deal, [past.company]))
    brief(api, deal, @analysts, facts)
    if past.announced > 0 { announce(api, facts[..past.announced]) }
  }
}

// Disables their accounts, so that later searches leave them out.
pub fn Cohort.close(self, api: web.Client) {
  for id in @analysts {
    _ = api.request("/accounts/{id}/disable", web.Request { method: "POST" })
  }
}

data Found is json.Json { items: List<Made> }
data Block is json.Json { companies: List<Text> }
data Candidate is json.Json { block: Block? }
data Candidates is json.Json { items: List<Candidate> }

pub fn Cohort.suggests_ten(self, api: web.Client, active_each: Int) -> Bool {
  would_suspend(api, @heron) == List.filled(10, active_each)
}

pub fn Cohort.finds_all_suspended(self, api: web.Client) -> Bool {
  api.get_json<Found>("/assignments?status=suspended&limit=200").items.map(it => it.id)
    == @assignments
}

pub fn Cohort.shows_all_blocked(self, api: web.Client) -> Bool {
  shown = api.get_json<Candidates>("/availability?company=BOLT&limit=200").items
  shown.size == @analysts.size
    and shown.all(it => it.block is some(block) and block.companies == ["BOLT"])
}
