// Issues the insider list of the deal with the most records that the limits allow: each analyst
// was told each fact at two briefings of its own, and then read it in a document of its own.
import json
import web
import /test/support/bank {
  accept, add_analyst, analyst_count, announce, Anything, brief_all, fill_deal, Invited, issue,
  log_in, Made, register, repeat_day, Shape, start, stop,
}
import /test/support/timer { Timer }

data Readers is json.Json { items: List<Anything> }

fn main() {
  server = start()
  api = log_in("carol")
  var timer = Timer {}
  register(api, ["ACME"])
  var analysts = List<Invited>(), documents = List<Text>()
  for number in 0..analyst_count { analysts.push(add_analyst(api, number)) }
  (ids, shape) = (analysts.map(it => it.id), Shape { analysts: 1, facts: 1 })
  deal = fill_deal(api, ids, shape)
  brief_all(api, deal, ids, shape, repeat_day)
  for facts in deal.facts.chunks(1) {
    body = json.object().put("title", "Memo").put("facts", facts).put("contents", "412p")
    documents.push(api.post_json<Made>("/deals/{deal.id}/documents", body.finish()).id)
  }

  for number, analyst in analysts {
    _ = api.request("/deals/{deal.id}/members/{analyst.id}", web.Request { method: "PUT" })
    accept(api, analyst)
    reader = log_in("a{number}")
    for document in documents {
      _ = reader.post_json<Anything>("/documents/{document}/open", "\{}")
    }
  }

  timer.time("a page of readers", () => {
    api.get_json<Readers>("/documents/{documents[0]}/readers?limit=200").items.size == 200
  })

  timer.time("announcing", () => {
    announce(api, deal.facts)
    true
  })

  timer.time("issuing a list", () => issue(api, deal.id, "\{}").insiders.size == analyst_count)
  stop(server)
}
