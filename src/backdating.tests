// Moves the clock back and forth between generated records, and checks each stale declaration's
// date against a plain model. The one in model.tests goes by the order of its steps, so its clock
// can't go back.
import time
import server/scenarios { move_clock, Reply, wait }
import ./helpers { Heron, Person, with_server }

with scenarios

type Who = ann | bob
type Secret = f1 | f2
type Hours = Int where -20 <= it <= 20

type Step =
  | brief(Who, Secret)
  | open(Who, Secret)
  | announce(Secret)
  | strike(u8)
  | withdraw(u8)
  | declare_stale(Secret, Secret)

// The clock is moved before each step.
type Steps = List<(Hours, Step)> where it.size <= 12

// A reading has no id, since it can't be corrected.
data Told { who: Who, secret: Secret, at: Moment, id: Text? }
data Cleared { secret: Secret, at: Moment, id: Text }
type Model { told: List<Told> = [], cleared: List<Cleared> = [] }

fn Model.stale_at(self, secrets: [Secret], now: Moment) -> Moment {
  late = @told.filter(told => {
    secrets.has(told.secret)
      and told.at > now
      and not @told.any(it => it.who == told.who and it.secret == told.secret and it.at < told.at)
      and not @cleared.any(it => it.secret == told.secret and it.at < told.at)
  })

  late.map(it => it.at).max() else now
}

fn Heron.person(self, who: Who) -> Person {
  if who is :ann { @ann } else { @bob }
}

fn Heron.fact(self, secret: Secret) -> Text {
  if secret is :f1 { @f1 } else { @f2 }
}

fn time_in(reply: Reply, path: Str) -> Moment {
  time.parse(reply.text_at(path)) else panic("a time")
}

fn Model.apply(edit self, heron: Heron, step: Step) {
  Heron { desk, deal, .. } = heron
  match step {
    :brief(who, secret) => {
      reply = desk.try_brief(deal, [heron.person(who).id], [heron.fact(secret)])
      @told.push(Told { who, secret, at: time_in(reply, "at"), id: reply.text_at("id") })
    }
    // Only the first reading of a fact is on record as telling it to her.
    :open(who, secret) => {
      if @told.any(it => it.who == who and it.secret == secret and it.id is none) { return }
      _ = desk.join(deal, heron.person(who).id)
      document = desk.add_document(deal, [heron.fact(secret)])
      if heron.person(who).open(document).status() != 200 { return }
      at = time_in(desk.client.get("/documents/{document}/readers"), "items.0.at")
      @told.push(Told { who, secret, at, id: none })
    }
    :announce(secret) => {
      reply = desk.try_announce([heron.fact(secret)], none, confirm_date: true)
      @cleared.push(Cleared { secret, at: time_in(reply, "at"), id: reply.text_at("id") })
    }
    :strike(pick) => {
      wrong = @told.get(Int(pick) % max(@told.size, 1)) else return
      id = wrong.id else return
      expect desk.strike(id, heron.person(wrong.who).id, [heron.fact(wrong.secret)]).status() == 204
      @told.retain(it => it != wrong)
    }
    :withdraw(pick) => {
      wrong = @cleared.get(Int(pick) % max(@cleared.size, 1)) else return
      expect desk.withdraw(wrong.id, [heron.fact(wrong.secret)]).status() == 204
      @cleared.retain(it => it != wrong)
    }
    :declare_stale(first, second) => {
      reply = desk.try_declare_stale([heron.fact(first), heron.fact(second)])
      (at, id) = (time_in(reply, "at"), reply.text_at("id"))
      expect at == @stale_at([first, second], time_in(reply, "recorded.at"))
      for secret in Set.of([first, second]) { @cleared.push(Cleared { secret, at, id }) }
    }
  }
}

type Briefings = List<(Hours, Who, Secret)> where it.size <= 4

test "a stale declaration is dated now, or when its last insider was first told" (
  briefings: Briefings,
  steps: Steps,
  last_move: Hours,
) {
  set_time_limit(5m)
  with_server(() => {
    heron = Heron()
    var model = Model {}
    first = briefings.map(((hours, who, secret)) => (hours, Step.brief(who, secret)))
    for (hours, step) in first + steps + [(last_move, Step.declare_stale(:f1, :f2))] {
      wait(1s)
      move_clock(1h * hours)
      model.apply(heron, step)
    }

    expect heron.ann.restricted_on() == [] and heron.bob.restricted_on() == []
  })
}
