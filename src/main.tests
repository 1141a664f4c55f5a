// Tests of the whole API: who may call what, generated requests, and faults.
import tasks
import server/access_test { Customer }
import server/request_search
import server/scenarios { anonymous, Reply }
import server/two_worlds
import ./helpers { briefing_json, Desk, hire, invite, logged_in, Person, with_server }

with scenarios

// Takes a deal through each kind of record, so that every route has something to work on.
fn run_deal(desk: Desk, analyst: Person) {
  deal = desk.open_deal()
  _ = desk.assign(analyst.id, ["ACME", "CORE"])
  _ = desk.end(desk.assign(analyst.id, ["BOLT"]))
  colleague = invite(desk.client, "colleague-{analyst.id}").text_at("id")
  _ = desk.hand_over(desk.assign(colleague, ["BOLT"]), analyst.id)
  bid = desk.add_fact(deal, ["ACME", "BOLT"], "2027-04-01")
  (price, loan) = (desk.add_fact(deal, ["ACME"]), desk.add_fact(deal, ["CORE"]))
  _ = desk.strike(desk.brief(deal, [analyst.id], [bid, price, loan]), analyst.id, [loan])
  _ = desk.withdraw(desk.announce([bid, price]), [bid])
  _ = desk.declare_stale([loan])
  _ = desk.join(deal, analyst.id)
  _ = analyst.open(desk.add_document(deal, [bid]))
  _ = desk.recall(desk.add_document(deal, [bid]))
  _ = desk.issue(deal, "2027-03-01")
  _ = desk.client.get("/availability?company=ACME")
}

// A set-up runs several times on one server, so the companies are registered before it.
fn with_companies(scene: fn()) {
  with_server(() => {
    _ = Desk()
    scene()
  })
}

// This sends thousands of generated requests, and fails if one breaks a rule in state.stet, causes
// a panic or gets a 500.
test "no sequence of requests breaks a rule" (seed: request_search.Seed) {
  request_search.run(with_companies, seed, name => {
    desk = Desk { client: logged_in("carol") }
    analyst = hire(desk.client, name)
    run_deal(desk, analyst)
    Customer { people: [desk.client, analyst.client] }
  })
}

const compliance_routes: List<Text> = [
  "/accounts/*",
  "/analysts/*",
  "/announcements",
  "/assignments/*",
  "/availability",
  "/briefings/*",
  "/clearances/*",
  "/companies",
  "/deals/*",
  "/documents/:document",
  "/documents/:document/readers",
  "/documents/:document/recall",
  "/facts/*",
  "/officers",
  "/stale-declarations",
]

// Each analyst is a "customer", who has to be kept apart from the others.
fn set_up_analyst(name: Str) -> Customer {
  desk = Desk { client: logged_in("carol") }
  analyst = hire(desk.client, name)
  run_deal(desk, analyst)
  Customer { people: [analyst.client], staff: [desk.client], staff_only: compliance_routes }
}

test "analysts are kept apart, and out of compliance's routes" {
  set_time_limit(5m)

  // An invitation works for whoever has its code.
  access_test.run(with_companies, set_up_analyst, [:shared_input("POST /password", "code")])
}

test "nobody else can tell that Ann was brought onto a deal" {
  set_time_limit(5m)
  two_worlds.run(with_server, worlds => {
    desk = Desk()
    (ann, bo) = (hire(desk.client, "ann"), hire(desk.client, "bo"))
    deal = desk.open_deal()
    bid = desk.add_fact(deal, ["ACME"])
    _ = desk.add_document(deal, [bid])
    other = desk.add_fact(deal, ["BOLT"])
    briefing = desk.brief(deal, [ann.id, bo.id], [other])
    work = desk.assign(bo.id, ["ACME"])
    _ = worlds.secretly(owner: desk.client, outsiders: [bo.client, anonymous()], () => {
      _ = desk.brief(deal, [ann.id], [bid])
      desk.join(deal, ann.id)
    })

    for outsider in [bo.client, anonymous()] {
      _ = Desk { client: outsider }.strike(briefing, ann.id, [other])
      _ = Desk { client: outsider }.try_hand_over(work, ann.id)
    }
  })
}

// This runs many times, each with a crash, a power loss or a disk fault at a different point.
test "whatever fails, an acknowledged briefing is kept and a retry doesn't save it twice" {
  with_server(() => {
    desk = Desk()
    people = [hire(desk.client, "ann"), hire(desk.client, "bo")]
    deal = desk.open_deal()
    bid = desk.add_fact(deal, ["ACME"])
    replies = simulate(() => tasks.map_index(2, i => brief_once(desk, deal, people[i], bid)))
    for i, reply in replies {
      if reply.end is :status(201) { expect people[i].restricted_on() == ["ACME"] }
    }

    for person in people { expect brief_once(desk, deal, person, bid).status() == 201 }
    expect desk.client.get("/deals/{deal}/briefings").int_at("items.size") == 2
  })
}

fn brief_once(desk: Desk, deal: Str, person: Person, fact: Str) -> Reply {
  desk.client.with_header("idempotency-key", person.id)
    .post("/deals/{deal}/briefings", briefing_json([person.id], [fact]))
}
