// Runs generated histories on the server and on a plain model of the spec, and compares the two.
// The model calls none of the server's code.
import time { Date }
import server/scenarios { day, kill, start, wait }
import ./helpers { column, Desk, hire, Person, with_server }

with scenarios

table Who | team: Str {
  ann     | "tech"
  bo      | "tech"
  cy      | "energy"
}

type Project = heron | otter

// Each has a document of its own.
table Secret | project: Project | first: Str | second: Str {
  bid        | :heron           | "ACME"     | "BOLT"
  price      | :heron           | "ACME"     | "ACME"
  loan       | :otter           | "BOLT"     | "CORE"
}

const companies: List<Text> = ["ACME", "BOLT", "CORE"]

// Days count from 2027-02-26, so a scene starts on day 3.
type PastDay = Int where 0 <= it <= 2
type NearDay = Int where 2 <= it <= 6

type Action =
  | brief(Who, Secret, PastDay?)
  | bring_on(Who, Secret)
  | leave(Who, Project)
  | open(Who, Secret)
  | announce(Secret, PastDay?)
  | declare_stale(Secret)
  | strike(u8)
  | withdraw(u8)
  | forecast(Secret, NearDay?)
  | abandon(Project, NearDay?)
  | next_day
  | crash

type Actions = List<Action> where it.size <= 24

// A time is a day, and a count of the actions so far. Backdated events are at the start of the day.
data Told { who: Who, secret: Secret, at: (Int, Int), id: Text? }
data Cleared { secret: Secret, at: (Int, Int), id: Text }

type Model {
  now: (Int, Int) = (3, 1),
  told: List<Told> = [],
  cleared: List<Cleared> = [],
  forecasts: List<Int?> = [none, none, none],
  on_deal: List<(Who, Project)> = [],
  abandoned: List<Project> = [],
}

fn Model.knows(self, who: Who, secret: Secret) -> Bool {
  @told.any(told => told.who == who and told.secret == secret)
}

fn Model.is_secret(self, secret: Secret) -> Bool { not @cleared.any(it => it.secret == secret) }

fn Secret.is_about(self, company: Str) -> Bool { company == @first or company == @second }

fn Model.holding(self, who: Who, company: Str) -> List<Secret> {
  Secret.all.filter(it => it.is_about(company) and @knows(who, it) and @is_secret(it))
}

fn Model.restricted_on(self, who: Who) -> List<Text> {
  companies.filter(company => not @holding(who, company).is_empty())
}

fn date_of(days: Int) -> Text {
  "{Date.of(2027, 2, 26)?.plus_days(days) else panic("a near day")}"
}

fn Model.release_json(self, who: Who, company: Str) -> Text {
  days = @holding(who, company).map(secret => @forecasts[Int(secret)] else -1)
  if days.any(it => it < @now.0) { return "null" }
  "\"{date_of(days.max() else panic("she holds a fact"))}\""
}

// Whether she's on the project's list for that day, and if so, whether she's still inside.
fn Model.listing(self, who: Who, project: Project, date: Int) -> Bool? {
  counted = @told.filter(told => {
    told.who == who
      and told.secret.project == project
      and told.at.0 <= date
      and not @cleared.any(it => it.secret == told.secret and it.at < told.at)
  })

  if counted.is_empty() { return none }
  counted.any(told => not @cleared.any(it => it.secret == told.secret and it.at.0 <= date))
}

// The server's ids, in the order of the model's cases.
data Bank {
  desk: Desk,
  people: List<Person>,
  deals: List<Text>,
  facts: List<Text>,
  documents: List<Text>,
}

fn open_bank() -> Bank {
  desk = Desk()
  people = Who.all.map(who => hire(desk.carol, who.name, who.team))
  deals = Project.all.map(_ => desk.open_deal())
  facts = Secret.all.map(it => desk.add_fact(deals[Int(it.project)], [it.first, it.second]))
  documents = Secret.all.map(it => desk.add_document(deals[Int(it.project)], [facts[Int(it)]]))
  Bank { desk, people, deals, facts, documents }
}

fn midnight(date: PastDay?) -> Text? { "{date_of(try date)}T00:00:00Z" }

fn Model.time_of(self, date: PastDay?) -> (Int, Int) { (date else return @now, 0) }

fn Model.apply(edit self, bank: Bank, action: Action) {
  Bank { desk, people, deals, facts, documents } = bank
  match action {
    :brief(who, secret, date) => {
      (deal, fact) = (deals[Int(secret.project)], facts[Int(secret)])
      id = desk.brief(deal, [people[Int(who)].id], [fact], midnight(date))
      @told.push(Told { who, secret, at: @time_of(date), id })
    }
    :bring_on(who, secret) => {
      @apply(bank, :brief(who, secret, none))
      status = desk.join(deals[Int(secret.project)], people[Int(who)].id).status()
      expect status == if @abandoned.has(secret.project) { 409 } else { 204 }
      if status == 204 { @on_deal.push((who, secret.project)) }
    }
    :leave(who, project) => {
      _ = desk.leave(deals[Int(project)], people[Int(who)].id)
      @on_deal.retain(seat => seat != (who, project))
    }
    :open(who, secret) => {
      may_open = @on_deal.has((who, secret.project)) and @knows(who, secret)
      expect people[Int(who)].open(documents[Int(secret)]).status()
        == if may_open { 200 } else { 404 }
      if may_open { @told.push(Told { who, secret, at: @now, id: none }) }
    }
    :announce(secret, date) => {
      id = desk.announce([facts[Int(secret)]], midnight(date))
      @cleared.push(Cleared { secret, at: @time_of(date), id })
    }
    :declare_stale(secret) => {
      @cleared.push(Cleared { secret, at: @now, id: desk.declare_stale([facts[Int(secret)]]) })
    }
    :strike(pick) => if not @told.is_empty() {
      index = Int(pick) % @told.size
      Told { who, secret, id, .. } = @told[index]
      expect desk.strike(id else return, people[Int(who)].id, [facts[Int(secret)]]).status() == 204
      @told.remove(index)
    }
    :withdraw(pick) => if not @cleared.is_empty() {
      mistake = @cleared.remove(Int(pick) % @cleared.size)
      expect desk.withdraw(mistake.id, [facts[Int(mistake.secret)]]).status() == 204
    }
    :forecast(secret, date) => {
      value = date.map(days => "\"{date_of(days)}\"") else "null"
      _ = desk.carol.put("/facts/{facts[Int(secret)]}/forecast", "\{\"expected_on\":{value}}")
      @forecasts[Int(secret)] = date
    }
    :abandon(project, date) => if not @abandoned.has(project) {
      desk.abandon(deals[Int(project)], date.map(days => date_of(days)))
      @abandoned.push(project)
      @on_deal.retain(seat => seat.1 != project)
      for secret in Secret.all.filter(it => it.project == project) {
        @forecasts[Int(secret)] = date
      }
    }
    :next_day => {
      wait(day)
      @now.0 += 1
    }
    :crash => {
      kill()
      start([])
    }
  }
}

fn Model.check_restrictions(self, bank: Bank) {
  for who in Who.all {
    shown = bank.people[Int(who)].client.get("/me/restrictions")
    expect column(shown, "restrictions", "company") == @restricted_on(who)
    for i, company in @restricted_on(who) {
      expect shown.json_at("restrictions.{i}.expected_release") == @release_json(who, company)
    }
  }
}

fn Model.check_list(self, bank: Bank, project: Project, date: Int) {
  issued = bank.desk.issue(bank.deals[Int(project)], date_of(date))
  inside = column(issued, "insiders", "is_inside")
  lines = column(issued, "insiders", "name")
  expected = Who.all.filter_map(who => "{who.name} {try @listing(who, project, date)}")
  expect List.filled_by(lines.size, i => "{lines[i]} {inside[i]}").sorted() == expected
}

fn Model.team_count(self, team: Str) -> Int {
  companies.count(it => Who.all.any(who => who.team == team and @restricted_on(who).has(it)))
}

// Briefs her in a copy of the model, and counts what that added for her and for her team.
fn Model.cost(self, who: Who, project: Project) -> (Int, Int) {
  var briefed = copy self
  for secret in Secret.all.filter(it => it.project == project) {
    briefed.told.push(Told { who, secret, at: @now, id: none })
  }

  own = briefed.restricted_on(who).size - @restricted_on(who).size
  (own, briefed.team_count(who.team) - @team_count(who.team))
}

fn Model.check_suggestions(self, bank: Bank, project: Project) {
  shown = bank.desk.carol.get("/deals/{bank.deals[Int(project)]}/suggestions")
  free = Who.all.filter(who => not @on_deal.has((who, project)))
  ranked = free.sorted_by(who => @cost(who, project))
  expect column(shown, "suggestions", "name") == ranked.map(who => Text(who.name))
  for i, who in ranked {
    own = shown.int_at("suggestions.{i}.new_restrictions")
    expect (own, shown.int_at("suggestions.{i}.new_to_team")) == @cost(who, project)
  }
}

test "the server agrees with a plain model" (actions: Actions) {
  set_time_limit(5m)
  with_server(() => {
    bank = open_bank()
    var model = Model {}
    for action in actions {
      wait(1s)
      model.now.1 += 1
      model.apply(bank, action)
      model.check_restrictions(bank)
    }

    for project in Project.all {
      for date in 0..=model.now.0 { model.check_list(bank, project, date) }
      if not model.abandoned.has(project) { model.check_suggestions(bank, project) }
    }
  })
}
