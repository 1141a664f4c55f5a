// A bank whose 100 analysts have assignments on BOLT, and have been briefed on many deals
// since. The requests that look at their assignments have to get past all of that.
import json
import tasks
import web
import ./bank { add_analyst, announce, Anything, brief, fact_count, Made }

const staff_count = 100

// Each past deal has 200 facts about `company`, of which the first `announced` are public.
pub data Past { deals: Size, company: Text, announced: Size }

pub data Bank { analysts: List<Text>, assignments: List<Text>, heron: Text }

pub fn register_companies(api: web.Client) {
  for code in ["ACME", "BOLT"] {
    body = json.object().put("code", code).put("name", code)
    _ = api.post_json<Anything>("/companies", body.finish())
  }
}

fn open_deal(api: web.Client) -> Text {
  api.post_json<Made>("/deals", `{"name":"Project Heron"}`).id
}

pub fn add_fact(api: web.Client, deal: Str, company: Str) -> Text {
  body = json.object().put("summary", "A bid").put("companies", [company])
  api.post_json<Made>("/deals/{deal}/facts", body.finish()).id
}

pub fn declare_stale(api: web.Client, fact: Text) {
  body = json.object().put("reason", "Old").put("facts", [fact])
  _ = api.post_json<Made>("/stale-declarations", body.finish())
}

fn assign(api: web.Client, analyst: Str, companies: [Text]) -> Text {
  body = json.object().put("analyst", analyst).put("title", "Note").put("companies", companies)
  api.post_json<Made>("/assignments", body.finish()).id
}

// Gives each an assignment on each list of companies in `work`. `round` keeps their logins apart
// from those of earlier banks on the same server.
pub fn hire(api: web.Client, round: Int, work: [List<Text>]) -> Bank {
  var analysts = List<Text>(), assignments = List<Text>()
  for number in 0..staff_count {
    analysts.push(add_analyst(api, round * staff_count + number).id)
  }

  for companies in work {
    for analyst in analysts { assignments.push(assign(api, analyst, companies)) }
  }

  Bank { analysts, assignments, heron: open_deal(api) }
}

pub fn Bank.live_through(self, api: web.Client, past: Past) {
  for _ in 0..past.deals {
    deal = open_deal(api)
    facts = tasks.map_index(fact_count, _ => add_fact(api, deal, past.company))
    brief(api, deal, @analysts, facts)
    if past.announced > 0 { announce(api, facts[..past.announced]) }
  }
}

// Disables their accounts, so that later searches leave them out.
pub fn Bank.close(self, api: web.Client) {
  for id in @analysts {
    _ = api.request("/accounts/{id}/disable", web.Request { method: "POST" })
  }
}

data Briefed is json.Json { suspends: List<Text> }
data Suggestion is json.Json { would_suspend: Int }
data Suggestions is json.Json { suggestions: List<Suggestion> }
data Found is json.Json { items: List<Made> }
data Block is json.Json { companies: List<Text> }
data Candidate is json.Json { block: Block? }
data Candidates is json.Json { items: List<Candidate> }

pub fn Bank.suspended_by(self, api: web.Client, fact: Text) -> List<Text> {
  body = json.object().put("analysts", @analysts).put("facts", [fact])
  api.post_json<Briefed>("/deals/{@heron}/briefings", body.finish()).suspends
}

pub fn Bank.suggests_ten(self, api: web.Client, would_suspend: Int) -> Bool {
  shown = api.get_json<Suggestions>("/deals/{@heron}/suggestions").suggestions
  shown.map(it => it.would_suspend) == List.filled(10, would_suspend)
}

pub fn Bank.finds_all_suspended(self, api: web.Client) -> Bool {
  api.get_json<Found>("/assignments?status=suspended&limit=200").items.map(it => it.id)
    == @assignments
}

pub fn Bank.shows_all_blocked(self, api: web.Client) -> Bool {
  shown = api.get_json<Candidates>("/availability?company=BOLT&limit=200").items
  shown.size == @analysts.size
    and shown.all(it => it.block is some(block) and block.companies == ["BOLT"])
}
