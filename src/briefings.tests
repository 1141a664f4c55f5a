import server/scenarios { kill, start, wait }
import ./helpers { briefing_json, Desk, Heron, hire, invite, Person, texts, with_server }

with scenarios

test "a briefing names analysts and facts of its own deal, at a time that has passed" {
  with_server(() => {
    desk = Desk()
    ann = hire(desk.client, "ann")
    (deal, other) = (desk.open_deal(), desk.open_deal())
    (fact, foreign) = (desk.add_fact(deal, ["ACME"]), desk.add_fact(other, ["BOLT"]))
    path = "/deals/{deal}/briefings"
    for (body, code) in [
      (briefing_json([ann.id], [fact, foreign]), "unknown_fact"),
      (briefing_json([ann.id, "nobody"], [fact]), "unknown_analyst"),
      (briefing_json([ann.id], [fact], "2027-03-02T00:00:00Z"), "in_future"),
    ] {
      expect desk.client.post(path, body).text_at("error") == code
    }

    expect ann.restricted_on() == []
    _ = desk.brief(deal, [ann.id], [fact], "2027-02-01T12:00:00+02:00")
    expect desk.client.get(path).text_at("items.0.at").starts_with("2027-02-01T10:00:00")
  })
}

test "a briefing says which assignments it turned from active to suspended, oldest first" {
  with_server(() => {
    Heron { desk, ann, bob, cy, deal, f1, f2 } = Heron()
    (a1, _) = (desk.assign(ann.id, ["BOLT", "ACME"]), desk.assign(ann.id, ["CORE"]))
    a3 = desk.assign(ann.id, ["ACME"])
    expect texts(desk.try_brief(deal, [ann.id], [f1, f2]), "suspends") == [a1, a3]
    expect desk.try_brief(deal, [ann.id], [f1, f2]).json_at("suspends") == "[]"

    // Bob's first has ended, and his second is already suspended, on another company.
    _ = desk.end(desk.assign(bob.id, ["BOLT"]))
    _ = desk.assign(bob.id, ["BOLT", "CORE"])
    _ = desk.brief(deal, [bob.id], [desk.add_fact(deal, ["CORE"])])
    work = [
      desk.assign(cy.id, ["BOLT"]),
      desk.assign(bob.id, ["BOLT"]),
      desk.assign(cy.id, ["BOLT"]),
    ]
    _ = desk.assign(cy.id, ["ACME"])
    _ = desk.announce([f1])
    expect texts(desk.try_brief(deal, [bob.id, cy.id, bob.id], [f1, f2]), "suspends") == work
  })
}

test "a deal has at most 200,000 repeats, and its documents still open after that" {
  with_server(() => {
    desk = Desk()
    ann = hire(desk.client, "ann")
    deal = desk.open_deal()
    bid = desk.add_fact(deal, ["ACME"])
    for _ in 0..10 {
      _ = desk.brief(deal, List.filled(100, ann.id), List.filled(200, bid))
    }

    // The first of those wasn't a repeat.
    _ = desk.brief(deal, [ann.id], [bid])
    one_more = desk.client.post("/deals/{deal}/briefings", briefing_json([ann.id], [bid]))
    expect one_more.text_at("error") == "deal_full"

    _ = desk.join(deal, ann.id)
    expect ann.open(desk.add_document(deal, [bid])).status() == 200
  })
}

test "repeated briefings don't shut a new insider out" {
  set_time_limit(120s)
  with_server(() => {
    desk = Desk()
    (bob, cy) = (hire(desk.client, "bob"), hire(desk.client, "cy"))
    deal = desk.open_deal()
    var regulars = List<Text>(), facts = List<Text>()
    for number in 0..100 {
      regulars.push(invite(desk.client, "a{number}").text_at("id"))
    }

    for _ in 0..200 { facts.push(desk.add_fact(deal, ["ACME"])) }
    for _ in 0..10 { _ = desk.brief(deal, regulars, facts) }

    _ = desk.brief(deal, [bob.id], [facts[0]])
    expect bob.restricted_on() == ["ACME"]

    // This uses the last of the repeats.
    _ = desk.brief(deal, regulars, facts)
    mixed = desk.client.post("/deals/{deal}/briefings", briefing_json([cy.id, bob.id], [facts[0]]))
    expect mixed.status() == 409 and mixed.text_at("error") == "deal_full"
    expect mixed.text_at("message").contains("new pairs can still be sent alone")
    expect cy.restricted_on() == []

    _ = desk.brief(deal, [cy.id], [facts[0]])
    expect desk.issue(deal, "2027-03-01").int_at("insiders.size") == 102
  })
}

// Positions among a few analysts or facts, which needn't differ.
type Pick = Int where 0 <= it <= 3
type Picks = List<Pick> where 1 <= it.size <= 3

// Each pair that briefings have named, as often as they have.
type Namings = List<(Pick, Pick)>

fn namings(analysts: Picks, facts: Picks) -> Namings {
  analysts.flat_map(analyst => facts.map(fact => (analyst, fact)))
}

fn repeats_in(named: Namings) -> Int { named.size - Set.of(named).size }

type Afterward = nothing | correction | reading | crash
type Steps = List<(Picks, Picks, Afterward)> where it.size <= 12
type Room = Int where 0 <= it <= 12

// Has an analyst of its own repeat one fact, until the deal has room for just that many repeats.
fn use_up_repeats(desk: Desk, deal: Str, room: Room) {
  (analyst, fact) = (invite(desk.client, "di").text_at("id"), desk.add_fact(deal, ["ACME"]))
  for (rows, columns) in List.filled(9, (100, 200)) + [(99, 200), (1, 200 - room), (1, 1)] {
    _ = desk.brief(deal, List.filled(rows, analyst), List.filled(columns, fact))
  }
}

test "a briefing is refused for its repeats exactly when they don't fit" (
  room: Room,
  steps: Steps,
) {
  set_time_limit(5m)
  with_server(() => {
    desk = Desk()
    deal = desk.open_deal()
    var people = List<Person>(), facts = List<Text>(), named = Namings()
    for number in 0..4 {
      people.push(hire(desk.client, "a{number}"))
      facts.push(desk.add_fact(deal, ["ACME"]))
    }

    use_up_repeats(desk, deal, room)
    for (hearers, told, afterward) in steps {
      body = briefing_json(hearers.map(it => people[it].id), told.map(it => facts[it]))
      reply = desk.client.post("/deals/{deal}/briefings", body)
      if repeats_in(named + namings(hearers, told)) > room {
        expect reply.status() == 409 and reply.text_at("error") == "deal_full"
        continue
      }

      expect reply.status() == 201
      named += namings(hearers, told)

      // None of these uses up any room, or gives any back.
      (person, fact) = (people[hearers[0]], facts[told[0]])
      match afterward {
        :nothing => {}
        :correction => expect desk.strike(reply.text_at("id"), person.id, [fact]).status() == 204
        :reading => {
          _ = desk.join(deal, person.id)
          expect person.open(desk.add_document(deal, [fact])).status() == 200
        }
        :crash => {
          kill()
          start([])
        }
      }
    }
  })
}

// Half way through a millisecond.
fn time_with_microseconds() -> Text {
  wait(1500us - (Clock.now() - Moment.from_ms(Clock.now().ms())))
  "{Clock.now()}"
}

test "a time that has just passed isn't in the future" {
  with_server(() => {
    desk = Desk()
    ann = hire(desk.client, "ann")
    deal = desk.open_deal()
    f1 = desk.add_fact(deal, ["BOLT"])
    expect desk.try_brief(deal, [ann.id], [f1], time_with_microseconds()).status() == 201
    expect desk.try_announce([f1], time_with_microseconds()).status() == 201

    ahead = desk.try_brief(deal, [ann.id], [f1], "{Clock.now() + 5s}")
    expect ahead.status() == 400 and ahead.text_at("error") == "in_future"
    earlier = "2026-12-01T23:59:59.999999Z"
    expect desk.try_brief(deal, [ann.id], [f1], earlier).text_at("at") == earlier
  })
}
