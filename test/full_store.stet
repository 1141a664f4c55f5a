// An officer can be disabled when the store is full, however many codes he has made.
import json
import web
import ./support/bank {
  accept, add_analyst, fill_deal, Invited, log_in, register, Shape, start, stop,
}

fn main() {
  server = start(memory: "200M")
  api = log_in("carol")
  register(api, ["ACME"])
  invited = api.post_json<Invited>("/officers", `{"login":"dev"}`)
  accept(api, invited)
  dev = log_in("dev")
  for number in 0..3000 { _ = add_analyst(dev, number) }

  deal = fill_deal(api, [], Shape { analysts: 1, facts: 1 })
  body = json.object()
    .put("title", "Memo")
    .put("facts", deal.facts[..1])
    .put("contents", "a".repeat(20_000))
  upload = web.Request { method: "POST", body: :json(body.finish()) }
  var status = 201
  while status == 201 {
    :response(response) = api.send("/deals/{deal.id}/documents", upload) else panic("no reply")
    status = response.status
  }

  if status != 507 { panic("a document got {status} before the store was full") }
  _ = api.request("/accounts/{invited.id}/disable", web.Request { method: "POST" })
  stop(server)
}
