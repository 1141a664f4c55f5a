// Gives assignments to 1,500 analysts on the built server, briefs 200 of them, and hands over
// the work of 100.
import json
import tasks
import web
import ./bank {
  add_analyst, analyst_count, announce, Anything, fill_deal, log_in, Made, Shape, start, stop,
  timed,
}

const staff_count = 1500
pub const most_assignments = 50

data Briefed is json.Json { suspends: List<Text> }
data Origin is json.Json { assignment: Text }
data Item is json.Json { id: Text = "", analyst: Text, handed_from: Origin? = none }
data Page is json.Json { items: List<Item>, next: Text? }
data Suggestion is json.Json { would_suspend: Int }
data Suggestions is json.Json { suggestions: List<Suggestion> }

fn all_pages<E>(page_from: fn(Str) -> Page fails E) -> List<Item> {
  var found = List<Item>(), from = ""
  loop {
    page = page_from(from)
    found.extend(page.items)
    from = page.next else return found
  }
}

fn assign_all(api: web.Client, analysts: [Text], count: Size) {
  for analyst in analysts {
    body = json.object()
      .put("analyst", analyst)
      .put("title", "a".repeat(200))
      .put("companies", ["ACME"])
      .finish()
    for _ in 0..count { _ = api.post_json<Made>("/assignments", body) }
  }
}

fn suspended_by(api: web.Client, deal: Str, analysts: [Text], facts: [Text]) -> List<Text> {
  body = json.object().put("analysts", analysts).put("facts", facts)
  api.post_json<Briefed>("/deals/{deal}/briefings", body.finish()).suspends
}

// Hands them all to the analyst, with the longest reason.
fn hand_over_all(api: web.Client, assignments: [Text], analyst: Str) {
  body = json.object().put("analyst", analyst).put("reason", "a".repeat(2000)).finish()
  for id in assignments { _ = api.post_json<Made>("/assignments/{id}/handover", body) }
}

// Those who are briefed get as many as they may have, and the rest get `others_have` each.
pub fn run(others_have: Size) {
  server = start()
  api = log_in("carol")
  _ = api.post_json<Anything>("/companies", `{"code":"ACME","name":"Acme plc"}`)
  var analysts = List<Text>()
  for number in 0..staff_count { analysts.push(add_analyst(api, number).id) }
  _ = tasks.map_index(15, i => {
    assign_all(
      api,
      analysts[i * 100..(i + 1) * 100],
      if i < 2 { most_assignments } else { others_have },
    )
  })

  // This deal is over, but whatever looks at an analyst's restrictions has to get past its records.
  past = fill_deal(api, analysts[..analyst_count], Shape { analysts: 100, facts: 1 })
  for _ in 0..1000 { announce(api, past.facts) }

  deal = fill_deal(api, [], Shape { analysts: 1, facts: 1 })
  timed("suggestions", () => {
    shown = api.get_json<Suggestions>("/deals/{deal.id}/suggestions?limit=200").suggestions
    shown.map(it => it.would_suspend) == List.filled(200, others_have)
  })

  suspended = suspended_by(api, deal.id, analysts[..100], deal.facts[..1])
  timed("finding the 5,000 that were suspended", () => {
    found =
      all_pages(from => api.get_json<Page>("/assignments?status=suspended&limit=200&from={from}"))
    suspended.size == 5000 and found.map(it => it.id) == suspended
  })

  timed("finding the 1,400 who are free", () => {
    found =
      all_pages(from => api.get_json<Page>("/availability?company=ACME&free=true&from={from}"))

    // Ids are in order of age, though accounts that were made in one millisecond tie.
    found.map(it => it.analyst) == analysts[100..].sorted()
  })

  timed(
    "the largest briefing",
    () => suspended_by(api, deal.id, analysts[100..200], deal.facts).size == 5000,
  )

  var newcomers = List<Text>()
  for number in 0..100 { newcomers.push(add_analyst(api, staff_count + number).id) }
  timed("handing over 5,000 and finding them", () => {
    _ = tasks.map_index(100, i => {
      hand_over_all(api, suspended[i * most_assignments..(i + 1) * most_assignments], newcomers[i])
    })

    found =
      all_pages(from => api.get_json<Page>("/assignments?status=active&limit=200&from={from}"))
    found.filter_map(it => it.handed_from?.assignment).sorted() == suspended
  })

  stop(server)
}
