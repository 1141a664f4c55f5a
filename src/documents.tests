import tasks
import server/scenarios { day, power_loss, set_disk_fault, start, wait }
import ./helpers { column, Desk, hire, Person, with_server }

with scenarios

// Ann is on a deal, and has been briefed on the one fact in its memo.
data Scene { desk: Desk, ann: Person, deal: Text, bid: Text, briefing: Text, memo: Text }

fn set_up() -> Scene {
  desk = Desk()
  ann = hire(desk.client, "ann")
  deal = desk.open_deal()
  bid = desk.add_fact(deal, ["ACME"])
  briefing = desk.brief(deal, [ann.id], [bid])
  _ = desk.join(deal, ann.id)
  memo = desk.add_document(deal, [bid])
  Scene { desk, ann, deal, bid, briefing, memo }
}

test "leaving ends her access at once, even to a repeat of her request" {
  with_server(() => {
    Scene { desk, ann, deal, bid, memo, .. } = set_up()
    repeating = Person { ..ann, client: ann.client.with_header("idempotency-key", "k") }
    expect repeating.open(memo).text_at("contents") == "The offer is 412p"
    expect ann.client.get("/me/documents").text_at("items.0.id") == memo

    _ = desk.leave(deal, ann.id)
    expect repeating.open(memo).status() == 404 and ann.open(memo).status() == 404
    expect ann.client.get("/me/documents").int_at("items.size") == 0
    expect ann.client.get("/documents/{memo}").status() == 403
    expect ann.restricted_on() == ["ACME"]

    // A briefing that's recorded late doesn't bring her back.
    _ = desk.brief(deal, [ann.id], [bid], "2027-02-01T09:00:00Z")
    expect ann.open(memo).status() == 404
    expect desk.client.get("/documents/{memo}").text_at("contents") == "The offer is 412p"
  })
}

test "a document is closed to her until she's been briefed on all that's in it" {
  with_server(() => {
    Scene { desk, ann, deal, bid, .. } = set_up()
    loan = desk.add_fact(deal, ["BOLT"])
    terms = desk.add_document(deal, [bid, loan])
    expect ann.open(terms).status() == 404 and not ann.client.get("/me/documents").contains(terms)
    expect desk.client.get("/deals/{deal}/documents").contains(terms)

    _ = desk.brief(deal, [ann.id], [loan])
    expect ann.open(terms).status() == 200
  })
}

test "what she has read can't be corrected away" {
  with_server(() => {
    Scene { desk, ann, deal, bid, briefing, memo } = set_up()
    for _ in 0..2 { expect ann.open(memo).status() == 200 }
    expect desk.strike(briefing, ann.id, [bid]).status() == 204
    expect ann.restricted_on() == ["ACME"]

    briefings = desk.client.get("/deals/{deal}/briefings")
    expect briefings.int_at("items.size") == 2 and briefings.text_at("items.1.document") == memo
    expect desk.strike(briefings.text_at("items.1.id"), ann.id, [bid]).text_at("error")
      == "was_read"
  })
}

test "a reading is recorded for just the facts that she hadn't read before" {
  with_server(() => {
    Scene { desk, ann, deal, bid, memo, .. } = set_up()
    loan = desk.add_fact(deal, ["BOLT"])
    _ = desk.brief(deal, [ann.id], [loan])
    pack = desk.add_document(deal, [loan, bid, loan])
    for document in [memo, desk.add_document(deal, [bid]), pack] {
      expect ann.open(document).status() == 200
    }

    briefings = desk.client.get("/deals/{deal}/briefings")
    expect briefings.int_at("items.size") == 4
      and briefings.json_at("items.3.facts") == "[\"{loan}\"]"
  })
}

test "if she opens it as her briefing is corrected, she's either refused or restricted" {
  with_server(() => {
    Scene { desk, ann, bid, briefing, memo, .. } = set_up()
    replies = simulate(only: [], () => tasks.map_index(2, i => {
      if i == 0 { ann.open(memo) } else { desk.strike(briefing, ann.id, [bid]) }
    }))

    expect replies[1].status() == 204
    expect (replies[0].status(), ann.restricted_on().size) is (200, 1) | (404, 0)
  })
}

test "a recalled document is gone for every analyst, and compliance can still read it" {
  with_server(() => {
    Scene { desk, ann, deal, bid, memo, .. } = set_up()
    bob = hire(desk.client, "bob")
    _ = desk.brief(deal, [bob.id], [bid])
    _ = desk.join(deal, bob.id)
    misfiled = desk.add_document(deal, [bid])
    for document in [memo, misfiled] { expect ann.open(document).status() == 200 }
    _ = desk.issue(deal, "2027-03-01")
    members = desk.client.get("/deals/{deal}/members").body

    recalled = desk.recall(misfiled)
    expect recalled.status() == 200 and recalled.text_at("recalled.reason") == "Misfiled"
    expect recalled.text_at("recalled.by") == recalled.text_at("recorded.by")
    expect recalled.text_at("recalled.at").starts_with("2027-03-01T09:")
    expect Desk { client: ann.client }.recall(memo).status() == 403
    expect desk.recall("nothing").status() == 404

    for _ in 0..2 {
      again = desk.recall(misfiled)
      expect again.status() == 409 and again.text_at("error") == "already_recalled"
      for person in [ann, bob] {
        expect column(person.client.get("/me/documents"), "items", "id") == [memo]
        refused = person.open(misfiled)
        expect refused.status() == 404 and refused.body == person.open("nothing").body
        expect person.restricted_on() == ["ACME"]
      }

      listed = desk.client.get("/deals/{deal}/documents")
      expect listed.json_at("items.0.recalled") == "null"
      expect listed.json_at("items.1") == recalled.body
      expect desk.client.get("/documents/{misfiled}").text_at("contents") == "The offer is 412p"
      expect desk.client.get("/deals/{deal}/members").body == members
      expect desk.issue(deal, "2027-03-01", "Again").text_at("error") == "unchanged"

      power_loss()
      start([])
    }

    desk.abandon(deal)
    expect desk.recall(memo).status() == 200
  })
}

test "whoever opens a document is among its readers, once and for good" {
  with_server(() => {
    Scene { desk, ann, deal, bid, briefing, memo } = set_up()
    second = desk.add_document(deal, [bid])
    path = "/documents/{second}/readers"
    expect ann.open(memo).status() == 200
    expect desk.client.get("/documents/{second}").status() == 200
    nobody = desk.client.get(path)
    expect nobody.status() == 200 and nobody.int_at("items.size") == 0

    // She has read its one fact already.
    for _ in 0..2 {
      wait(day)
      expect ann.open(second).status() == 200
    }

    readers = desk.client.get(path)
    expect column(readers, "items", "analyst") == [ann.id]
    expect readers.text_at("items.0.at").starts_with("2027-03-02T")
    expect ann.client.get(path).status() == 403
    expect desk.client.get("/documents/nothing/readers").status() == 404

    expect desk.recall(second).status() == 200 and desk.leave(deal, ann.id).status() == 204
    expect desk.strike(briefing, ann.id, [bid]).status() == 204
    power_loss()
    start([])
    expect desk.client.get(path).body == readers.body
  })
}

test "if she opens it as it's recalled, she's either refused or among its readers" {
  with_server(() => {
    Scene { desk, ann, memo, .. } = set_up()
    replies = simulate(only: [], () => tasks.map_index(3, i => {
      if i == 0 { desk.recall(memo) } else { ann.open(memo) }
    }))

    expect replies[0].status() == 200 and replies.all(reply => reply.status() is 200 | 404)
    was_shown = replies[1..].any(reply => reply.status() == 200)
    expect column(desk.client.get("/documents/{memo}/readers"), "items", "analyst")
      == if was_shown { [ann.id] } else { [] }
  })
}

test "she isn't shown a document if her opening it can't be saved" {
  with_server(() => {
    Scene { desk, ann, deal, bid, memo, .. } = set_up()
    second = desk.add_document(deal, [bid])
    expect ann.open(memo).status() == 200

    set_disk_fault(:full)
    refused = ann.open(second)
    expect refused.status() == 507 and not refused.contains("412p")
  })
}
