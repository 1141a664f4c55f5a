// Gives assignments to 1,500 analysts on the built server, briefs 200 of them, and hands over
// the work of 100.
import json
import tasks
import web
import ./bank {
  add_analyst, analyst_count, announce, assign, fill_deal, log_in, Made, register, Shape, start,
  stop, suspended_by, would_suspend,
}
import ./timer { Timer }

const staff_count = 1500
pub const most_assignments = 50

data Origin is json.Json { assignment: Text }
data Item is json.Json { id: Text = "", analyst: Text, handed_from: Origin? = none }
data Page is json.Json { items: List<Item>, next: Text? }

fn all_pages<E>(page_from: fn(Str) -> Page fails E) -> List<Item> {
  var found = List<Item>(), from = ""
  loop {
    page = page_from(from)
    found.extend(page.items)
    from = page.next else return found
  }
}

fn assign_all(api: web.Client, analysts: [Text], count: Size) {
  title = "a".repeat(200)
  for analyst in analysts {
    for _ in 0..count { _ = assign(api, analyst, ["ACME"], title) }
  }
}

// Hands them all to the analyst, with the longest reason.
fn hand_over_all(api: web.Client, assignments: [Text], analyst: Str) {
  body = json.object().put("analyst", analyst).put("reason", "a".repeat(2000)).finish()
  for id in assignments { _ = api.post_json<Made>("/assignments/{id}/handover", body) }
}

// Those who are briefed get as many as they may have, and the rest get `others_have` each.
pub fn run(others_have: Size) {
  server = start()
  api = log_in("carol")
  var timer = Timer {}
  register(api, ["ACME"])
  var analysts = List<Text>()
  for number in 0..staff_count { analysts.push(add_analyst(api, number).id) }
  _ = tasks.map_index(15, i => {
    assign_all(
      api,
      analysts[i * 100..(i + 1) * 100],
      if i < 2 { most_assignments } else { others_have },
    )
  })

  // This deal is over, but whatever looks at an analyst's restrictions has to get past its records.
  past = fill_deal(api, analysts[..analyst_count], Shape { analysts: 100, facts: 1 })
  for _ in 0..1000 { announce(api, past.facts) }

  deal = fill_deal(api, [], Shape { analysts: 1, facts: 1 })
  timer.time("suggestions", () => {
    would_suspend(api, deal.id, limit: 200) == List.filled(200, others_have)
  })

  suspended = suspended_by(api, deal.id, analysts[..100], deal.facts[..1])
  timer.time("finding the 5,000 that were suspended", () => {
    found =
      all_pages(from => api.get_json<Page>("/assignments?status=suspended&limit=200&from={from}"))
    suspended.size == 5000 and found.map(it => it.id) == suspended
  })

  timer.time("finding the 1,400 who are free", () => {
    found =
      all_pages(from => api.get_json<Page>("/availability?company=ACME&free=true&from={from}"))

    // Ids are in order of age, though accounts that were made in one millisecond tie.
    found.map(it => it.analyst) == analysts[100..].sorted()
  })

  timer.time(
    "the largest briefing",
    () => suspended_by(api, deal.id, analysts[100..200], deal.facts).size == 5000,
  )

  var newcomers = List<Text>()
  for number in 0..100 { newcomers.push(add_analyst(api, staff_count + number).id) }
  timer.time("handing over 5,000 and finding them", () => {
    _ = tasks.map_index(100, i => {
      hand_over_all(api, suspended[i * most_assignments..(i + 1) * most_assignments], newcomers[i])
    })

    found =
      all_pages(from => api.get_json<Page>("/assignments?status=active&limit=200&from={from}"))
    found.filter_map(it => it.handed_from?.assignment).sorted() == suspended
  })

  stop(server)
}
