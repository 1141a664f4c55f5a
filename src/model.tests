// Runs generated histories on the server and on a plain model of the spec, and compares the two.
// The model calls none of the server's code.
import json
import time { Date }
import server/scenarios { day, kill, Reply, start, wait }
import ./helpers { column, Desk, hire, logged_in, origin_json, pages, Person, texts, with_server }

with scenarios

type Team = tech | energy | mining  // Nobody is in mining.

table Who | team: Team {
  ann     | :tech
  bo      | :tech
  cy      | :energy
}

type Project = heron | otter | wren

table Secret | project: Project | first: Str | second: Str {
  bid        | :heron           | "ACME"     | "BOLT"
  price      | :heron           | "ACME"     | "ACME"
  loan       | :otter           | "BOLT"     | "CORE"
  rate       | :otter           | "CORE"     | "CORE"
  sale       | :wren            | "ACME"     | "CORE"
}

// A document, and the facts in it.
table Paper  | first: Secret | second: Secret {
  bid_memo   | :bid          | :bid
  heron_pack | :bid          | :price
  rate_memo  | :rate         | :rate
  otter_pack | :loan         | :rate
}

fn Paper.secrets(self) -> List<Secret> { Secret.all.filter(it => it == @first or it == @second) }

const companies: List<Text> = ["ACME", "BOLT", "CORE"]

// Days count from 2027-02-26, so a scene starts on day 3.
type PastDay = Int where 0 <= it <= 2
type NearDay = Int where 2 <= it <= 6

// One, two or three of them, which needn't differ.
data Few<T> { first: T, second: T?, third: T? }

fn Few.list<T: Copy + Plain>(self) -> List<T> {
  [some(@first), @second, @third].filter_map(it => it)
}

type Limit = Int where 1 <= it <= 3
type Chosen = List<Secret> where it.size <= 3
data Query { facts: Chosen, team: Team?, limit: Limit? }

type Firm = acme | bolt | core

fn codes(firms: Few<Firm>) -> List<Text> { firms.list().map(it => companies[Int(it)]) }

type Progress = active | suspended | ended
data Search { who: Who?, firm: Firm?, progress: Progress? }
data Opening { firms: Few<Firm>, team: Team?, free: Bool? }

type Action =
  | brief(Few<Who>, Few<Secret>, PastDay?)
  | join(Who, Project)
  | bring_on(Who, Paper, then_opens: Bool)
  | leave(Who, Project)
  | open(Who, Paper)
  | recall(Paper)
  | announce(Few<Secret>, PastDay?, confirm_date: Bool?)
  | declare_stale(Few<Secret>)
  | strike(u8, is_whole: Bool)
  | withdraw(u8, is_whole: Bool)
  | forecast(Few<Secret>, NearDay?)
  | abandon(Project, NearDay?)
  | disable_or_enable(Who)
  | suggest(Project, Query)
  | assign(Who, Few<Firm>)
  | end(u8)
  | hand_over(u8, Who)
  | next_day
  | crash

type Actions = List<Action> where it.size <= 24

// A day, and a count of the actions so far. Backdated events are at the start of the day.
type Time = (Int, Int)

// A reading has no id, since it can't be corrected.
data Told { who: Who, secret: Secret, at: Time, id: Text? }
data Cleared { secret: Secret, at: Time, id: Text }

// `handed_from` and `handed_to` are the JSON that compliance staff are shown.
data Work {
  id: Text,
  who: Who,
  companies: List<Text>,
  began: Time,
  ended: Time? = none,
  handed_from: Text = "null",
  handed_to: Text = "null",
}

type Model {
  now: Time = (3, 0),
  began: List<Moment> = [],  // when each action did
  told: List<Told> = [],
  cleared: List<Cleared> = [],
  forecasts: List<Int?> = Secret.all.map(_ => none),
  on_deal: List<(Who, Project)> = [],
  abandoned: List<Project> = [],
  disabled: List<Who> = [],
  recalled: List<Paper> = [],
  opened: List<(Who, Paper, Time)> = [],
  work: List<Work> = [],
}

fn Model.knows(self, who: Who, secret: Secret) -> Bool {
  @told.any(told => told.who == who and told.secret == secret)
}

fn Model.is_secret(self, secret: Secret) -> Bool { not @cleared.any(it => it.secret == secret) }

fn Secret.is_about(self, company: Str) -> Bool { company == @first or company == @second }

fn Project.secrets(self) -> List<Secret> { Secret.all.filter(it => it.project == self) }

fn Model.held(self, who: Who) -> List<Secret> {
  Secret.all.filter(it => @knows(who, it) and @is_secret(it))
}

fn companies_of(secrets: [Secret]) -> List<Text> {
  companies.filter(company => secrets.any(it => it.is_about(company)))
}

fn Model.restricted_on(self, who: Who) -> List<Text> { companies_of(@held(who)) }

fn Model.may_open(self, who: Who, paper: Paper) -> Bool {
  not @recalled.has(paper)
    and @on_deal.has((who, paper.first.project))
    and paper.secrets().all(it => @knows(who, it))
}

fn date_of(days: Int) -> Text {
  "{Date.of(2027, 2, 26)?.plus_days(days) else panic("a near day")}"
}

// The outlook of someone who holds these facts, and the JSON of her expected release.
fn Model.release(self, held: [Secret]) -> (Text, Text) {
  days = held.filter_map(secret => @forecasts[Int(secret)])
  if days.any(it => it < @now.0) { return ("overdue", "null") }
  if days.size < held.size { return ("undated", "null") }
  last = days.max() else return ("free", "null")
  ("dated", "\"{date_of(last)}\"")
}

fn Model.progress(self, work: Work) -> Progress {
  if work.ended is not none { return :ended }
  if @restricted_on(work.who).any(it => work.companies.has(it)) { :suspended } else { :active }
}

// The ids of the assignments that were active before, and are suspended now.
fn Model.suspended_since(self, before: Model) -> List<Text> {
  @work
    .filter(it => before.progress(it) is :active and @progress(it) is :suspended)
    .map(it => it.id)
}

// The JSON of her block on these companies.
fn Model.block(self, who: Who, wanted: [Text]) -> Text {
  blocked = @restricted_on(who).filter(it => wanted.has(it))
  if blocked.is_empty() { return "null" }
  (outlook, date) = @release(@held(who).filter(secret => wanted.any(it => secret.is_about(it))))
  "\{\"companies\":{json.encode(blocked)},\"outlook\":\"{outlook}\",\"expected_release\":{date}}"
}

fn Model.refusal_to_give(self, who: Who, wanted: [Text]) -> Text? {
  if @disabled.has(who) { return "disabled" }
  if @block(who, wanted) != "null" { "restricted" } else { none }
}

fn Model.refusal_to_hand_over(self, work: Work, who: Who) -> Text? {
  if work.ended is not none { return "already_ended" }
  if work.who == who { return "same_analyst" }
  @refusal_to_give(who, work.companies)
}

fn Model.overlap(self, work: Work, secret: Secret) -> (Time, Time?)? {
  if not work.companies.any(it => secret.is_about(it)) { return none }
  told = try @told.filter(it => it.who == work.who and it.secret == secret).map(it => it.at).min()
  cleared = @cleared.filter(it => it.secret == secret).map(it => it.at).min()
  from = if told > work.began { told } else { work.began }
  until = [work.ended, cleared].filter_map(it => it).min()
  if until is some(end) and not end > from { none } else { (from, until) }
}

// When she was first told it and when it was first cleared, if it's on her line for that day.
fn Model.listing(self, who: Who, secret: Secret, date: Int) -> (Time, Time?)? {
  cleared = @cleared.filter(it => it.secret == secret).map(it => it.at)
  counted = @told.filter(told => {
    told.who == who
      and told.secret == secret
      and told.at.0 <= date
      and not cleared.any(at => at < told.at)
  })

  (try counted.map(it => it.at).min(), cleared.filter(at => at.0 <= date).min())
}

// Announces them in a copy of the model, and sees whether any day's list loses a line.
fn Model.would_unlist(self, secrets: [Secret], at: Time) -> Bool {
  var after = copy self
  for secret in secrets { after.cleared.push(Cleared { secret, at, id: "" }) }
  for date in 0..=@now.0 {
    for who in Who.all {
      lost = Secret.all.any(secret => {
        @listing(who, secret, date) is not none and after.listing(who, secret, date) is none
      })

      if lost { return true }
    }
  }

  false
}

// The server's ids, in the order of the model's cases.
data Bank {
  desk: Desk,
  people: List<Person>,
  deals: List<Text>,
  facts: List<Text>,
  documents: List<Text>,
}

fn open_bank() -> Bank {
  desk = Desk()
  people = Who.all.map(who => hire(desk.client, who.name, who.team.name))
  deals = Project.all.map(_ => desk.open_deal())
  facts = Secret.all.map(it => desk.add_fact(deals[Int(it.project)], [it.first, it.second]))
  documents = Paper.all.map(paper => {
    desk.add_document(deals[Int(paper.first.project)], paper.secrets().map(it => facts[Int(it)]))
  })

  Bank { desk, people, deals, facts, documents }
}

fn Bank.ids(self, secrets: [Secret]) -> List<Text> { secrets.map(it => @facts[Int(it)]) }

fn midnight(date: PastDay?) -> Text? { "{date_of(try date)}T00:00:00Z" }

fn Model.time_of(self, date: PastDay?) -> Time { (date else return @now, 0) }

// Reads a time that the server sent, which is in whole milliseconds.
fn Model.time_in(self, reply: Reply, path: Str) -> Time? {
  if reply.json_at(path) == "null" { return none }
  text = reply.text_at(path)
  at = time.parse(text) else panic("a time")
  date = List.filled_by(@now.0 + 1, days => date_of(days)).find_where(it => text.starts_with(it))
  step = if text.contains("T00:00:00") { 0 } else { @began.count(it => it.ms() <= at.ms()) }
  (date else panic("a day of the scene"), step)
}

fn Model.apply(edit self, edit bank: Bank, action: Action) {
  Bank { desk, people, deals, documents, .. } = bank
  match action {
    :brief(hearers, drawn, date) => {
      (group, project) = (hearers.list(), drawn.first.project)
      secrets = drawn.list().filter(it => it.project == project)
      analysts = group.map(who => people[Int(who)].id)
      reply = desk.try_brief(deals[Int(project)], analysts, bank.ids(secrets), midnight(date))
      expect reply.status() == 201
      (id, before) = (reply.text_at("id"), copy self)
      for who in Set.of(group) {
        for secret in Set.of(secrets) { @told.push(Told { who, secret, at: @time_of(date), id }) }
      }

      expect texts(reply, "suspends") == @suspended_since(before)
    }
    :join(who, project) => {
      may_join = project.secrets().any(it => @knows(who, it))
        and not @abandoned.has(project)
        and not @disabled.has(who)
      expect desk.join(deals[Int(project)], people[Int(who)].id).status()
        == if may_join { 204 } else { 409 }
      if may_join { @on_deal.push((who, project)) }
    }
    :bring_on(who, paper, then_opens) => {
      secrets = Few<Secret> { first: paper.first, second: paper.second, third: none }
      @step(edit bank, :brief(Few { first: who, second: none, third: none }, secrets, none))
      @step(edit bank, :join(who, paper.first.project))
      if then_opens { @step(edit bank, :open(who, paper)) }
    }
    :leave(who, project) => {
      _ = desk.leave(deals[Int(project)], people[Int(who)].id)
      @on_deal.retain(seat => seat != (who, project))
    }
    :open(who, paper) => {
      expected = if @disabled.has(who) { 401 } else if @may_open(who, paper) { 200 } else { 404 }
      expect people[Int(who)].open(documents[Int(paper)]).status() == expected
      if expected == 200 {
        @opened.push((who, paper, @now))
        for secret in paper.secrets() { @told.push(Told { who, secret, at: @now, id: none }) }
      }
    }
    :recall(paper) => {
      expected = if @recalled.has(paper) { 409 } else { 200 }
      expect desk.recall(documents[Int(paper)]).status() == expected
      @recalled.push(paper)
    }
    :announce(drawn, date, confirm_date) => {
      secrets = drawn.list()
      reply = desk.try_announce(bank.ids(secrets), midnight(date), confirm_date)
      if confirm_date != true and @would_unlist(secrets, @time_of(date)) {
        expect reply.status() == 409 and reply.text_at("error") == "announced_before_told"
        return
      }

      expect reply.status() == 201
      id = reply.text_at("id")
      for secret in Set.of(secrets) { @cleared.push(Cleared { secret, at: @time_of(date), id }) }
    }
    :declare_stale(drawn) => {
      secrets = drawn.list()
      id = desk.declare_stale(bank.ids(secrets))
      for secret in Set.of(secrets) { @cleared.push(Cleared { secret, at: @now, id }) }
    }
    :strike(pick, is_whole) => {
      spoken = @told.filter(it => it.id is not none)
      Told { who, secret, id, .. } = spoken.get(Int(pick) % max(spoken.size, 1)) else return
      wrong =
        spoken.filter(it => it.id == id and it.who == who and (is_whole or it.secret == secret))
      facts = bank.ids(wrong.map(it => it.secret))
      expect desk.strike(id else panic("it has one"), people[Int(who)].id, facts).status() == 204
      @told.retain(it => not wrong.has(it))
    }
    :withdraw(pick, is_whole) => {
      Cleared { secret, id, .. } = @cleared.get(Int(pick) % max(@cleared.size, 1)) else return
      wrong = @cleared.filter(it => it.id == id and (is_whole or it.secret == secret))
      expect desk.withdraw(id, bank.ids(wrong.map(it => it.secret))).status() == 204
      @cleared.retain(it => not wrong.has(it))
    }
    :forecast(secrets, date) => for secret in secrets.list() {
      value = date.map(days => "\"{date_of(days)}\"") else "null"
      _ = desk.client.put("/facts/{bank.facts[Int(secret)]}/forecast", "\{\"expected_on\":{value}}")
      @forecasts[Int(secret)] = date
    }
    :abandon(project, date) => if not @abandoned.has(project) {
      desk.abandon(deals[Int(project)], date.map(days => date_of(days)))
      @abandoned.push(project)
      @on_deal.retain(seat => seat.1 != project)
      for secret in project.secrets() { @forecasts[Int(secret)] = date }
    }
    :disable_or_enable(who) => if @disabled.has(who) {
      expect desk.client.post("/accounts/{people[Int(who)].id}/enable", "").status() == 204
      bank.people[Int(who)].client = logged_in(who.name)
      @disabled.retain(it => it != who)
    } else {
      expect desk.client.post("/accounts/{people[Int(who)].id}/disable", "").status() == 204
      @disabled.push(who)
      @on_deal.retain(seat => seat.0 != who)
      for edit work in @work {
        if work.who == who and work.ended is none { work.ended = @now }
      }
    }
    :suggest(project, query) => @check_suggestions(bank, project, query)
    :assign(who, firms) => {
      reply = desk.try_assign(people[Int(who)].id, codes(firms))
      if @refusal_to_give(who, codes(firms)) is some(code) {
        expect reply.status() == 409 and reply.text_at("error") == code
        return
      }

      expect reply.status() == 201
      @work.push(Work { id: reply.text_at("id"), who, companies: codes(firms), began: @now })
    }
    :end(pick) => {
      edit work = @work.get(Int(pick) % max(@work.size, 1)) else return
      expect desk.end(work.id).status() == if work.ended is none { 200 } else { 409 }
      if work.ended is none { work.ended = @now }
    }
    :hand_over(pick, who) => {
      at = Int(pick) % max(@work.size, 1)
      work = @work.get(at) else return
      reason = "Step {@now.1}"
      reply = desk.try_hand_over(work.id, people[Int(who)].id, reason)
      if @refusal_to_hand_over(work, who) is some(code) {
        expect reply.status() == 409 and reply.text_at("error") == code
        return
      }

      expect reply.status() == 201
      id = reply.text_at("id")
      handed_from = origin_json(work.id, people[Int(work.who)].id, reason)
      @work[at] = Work { ..work, ended: @now, handed_to: json.quote(id) }
      @work.push(Work { id, who, companies: work.companies, began: @now, handed_from })
    }
    :next_day => {
      wait(day)
      @now.0 += 1
    }
    :crash => {
      kill()
      start([])
    }
  }
}

fn Model.step(edit self, edit bank: Bank, action: Action) {
  wait(1s)
  @began.push(Clock.now())
  @now.1 += 1
  @apply(edit bank, action)
}

fn Model.check_restrictions(self, bank: Bank, who: Who) {
  person = bank.people[Int(who)]
  shown = if @disabled.has(who) {
    bank.desk.client.get("/analysts/{person.id}/restrictions")
  } else {
    person.client.get("/me/restrictions")
  }

  expect (shown.text_at("outlook"), shown.json_at("expected_release")) == @release(@held(who))
  expect column(shown, "restrictions", "company") == @restricted_on(who)
  for i, company in @restricted_on(who) {
    line = "restrictions.{i}"
    expect (shown.text_at("{line}.outlook"), shown.json_at("{line}.expected_release"))
      == @release(@held(who).filter(it => it.is_about(company)))
  }
}

fn Model.check_documents(self, bank: Bank, who: Who) {
  shown = bank.people[Int(who)].client.get("/me/documents")
  expect column(shown, "items", "id")
    == Paper.all.filter(it => @may_open(who, it)).map(it => bank.documents[Int(it)])
}

fn Model.check_work(self, shown: [Reply], expected: [Work]) {
  expect shown.map(it => it.text_at("items.0.id")) == expected.map(it => it.id)
  for i, work in expected {
    expect shown[i].text_at("items.0.status") == @progress(work).name
    expect shown[i].json_at("items.0.block")
      == if work.ended is none { @block(work.who, work.companies) } else { "null" }
    expect shown[i].json_at("items.0.handed_from") == work.handed_from
    expect shown[i].json_at("items.0.handed_to") == work.handed_to
  }
}

fn Model.check_own_work(self, bank: Bank, who: Who) {
  shown = pages(bank.people[Int(who)].client, "/me/assignments")
  own = @work.filter(it => it.who == who and it.ended is none)
  @check_work(shown, own.map(it => Work { ..it, handed_from: "null" }))
}

fn Model.check_search(self, bank: Bank, search: Search) {
  var fields = List<Text>(), expected = copy @work
  if search.who is some(who) {
    fields.push("analyst={bank.people[Int(who)].id}")
    expected.retain(it => it.who == who)
  }

  if search.firm is some(firm) {
    fields.push("company={companies[Int(firm)]}")
    expected.retain(it => it.companies.has(companies[Int(firm)]))
  }

  if search.progress is some(progress) {
    fields.push("status={progress.name}")
    expected.retain(it => @progress(it) == progress)
  }

  @check_work(pages(bank.desk.client, "/assignments?{fields.join("&")}"), expected)
}

fn is_unknown(team: Team?) -> Bool { team is not none and not Who.all.any(it => it.team == team) }

fn check_unknown_team(reply: Reply) {
  expect reply.status() == 400 and reply.text_at("error") == "unknown_team"
}

fn Model.check_availability(self, bank: Bank, opening: Opening) {
  wanted = codes(opening.firms)
  var fields = wanted.map(code => "company={code}")
  if opening.team is some(team) { fields.push("team={team.name}") }
  if opening.free is some(free) { fields.push("free={free}") }
  path = "/availability?{fields.join("&")}"
  if is_unknown(opening.team) { return check_unknown_team(bank.desk.client.get(path)) }

  shown = pages(bank.desk.client, path)
  expected = Who.all.filter(who => {
    not @disabled.has(who)
      and (opening.team is none or opening.team == who.team)
      and (opening.free is none or opening.free == (@block(who, wanted) == "null"))
  })

  expect shown.map(it => it.text_at("items.0.analyst"))
    == expected.map(it => bank.people[Int(it)].id)
  for i, who in expected {
    expect shown[i].text_at("items.0.team") == who.team.name
    expect shown[i].json_at("items.0.block") == @block(who, wanted)
  }
}

fn Model.check_overlaps(self, bank: Bank, work: Work) {
  shown = pages(bank.desk.client, "/assignments/{work.id}/overlaps")
  expected = Secret.all.filter_map(it => (bank.facts[Int(it)], try @overlap(work, it)))
  expect shown.map(it => it.text_at("items.0.fact")) == expected.map(it => it.0)
  for i, (_, (from, until)) in expected {
    expect @time_in(shown[i], "items.0.from") == from
      and @time_in(shown[i], "items.0.until") == until
  }
}

fn Model.check_readers(self, bank: Bank, paper: Paper) {
  shown = pages(bank.desk.client, "/documents/{bank.documents[Int(paper)]}/readers")
    .map(page => (page.text_at("items.0.analyst"), @time_in(page, "items.0.at")))
  expect shown == Who.all.filter_map(who => {
    first = try @opened.first_where(it => it.0 == who and it.1 == paper)
    some((bank.people[Int(who)].id, some(first.2)))
  })
}

fn Model.check_list(self, bank: Bank, project: Project, date: Int) {
  issued = bank.desk.issue(bank.deals[Int(project)], date_of(date))
  names = column(issued, "insiders", "name")
  listed = Who.all.filter(who => project.secrets().any(it => @listing(who, it, date) is not none))
  expect names.sorted() == listed.map(who => Text(who.name))
  for i, name in names {
    who = Who.from_name(name) else panic("one of the analysts")
    expected =
      project.secrets().filter_map(it => (bank.facts[Int(it)], try @listing(who, it, date)))
    facts = column(issued, "insiders.{i}.facts", "fact")
    lines = List.filled_by(facts.size, j => {
      line = "insiders.{i}.facts.{j}"
      told_at = @time_in(issued, "{line}.told_at") else panic("it's never null")
      (facts[j], (told_at, @time_in(issued, "{line}.cleared_at")))
    })

    expect lines.sorted_by(it => it.0) == expected
    expect issued.json_at("insiders.{i}.is_inside") == "{expected.any(it => it.1.1 is none)}"
  }
}

fn Model.team_count(self, team: Team) -> Int {
  members = Who.all.filter(who => who.team == team and not @disabled.has(who))
  companies_of(members.flat_map(who => @held(who))).size
}

// Briefs her in a copy of the model, and counts what that added for her and for her team, and
// what it suspended.
fn Model.cost(self, who: Who, secrets: [Secret]) -> (Int, Int, Int) {
  var briefed = copy self
  for secret in secrets { briefed.told.push(Told { who, secret, at: @now, id: none }) }
  own = briefed.restricted_on(who).size - @restricted_on(who).size
  (own, briefed.team_count(who.team) - @team_count(who.team), briefed.suspended_since(self).size)
}

fn Model.check_suggestions(self, bank: Bank, project: Project, query: Query) {
  chosen = query.facts.filter(it => it.project == project)
  var fields = bank.ids(chosen).map(id => "fact={id}")
  if query.team is some(team) { fields.push("team={team.name}") }
  if query.limit is some(limit) { fields.push("limit={limit}") }
  shown = bank.desk.client.get("/deals/{bank.deals[Int(project)]}/suggestions?{fields.join("&")}")
  if is_unknown(query.team) and not @abandoned.has(project) { return check_unknown_team(shown) }
  expect shown.status() == if @abandoned.has(project) { 409 } else { 200 }
  if @abandoned.has(project) { return }

  secrets = if chosen.is_empty() { project.secrets() } else { chosen }
  at_stake = companies_of(secrets.filter(it => @is_secret(it)))
  expect texts(shown, "companies") == at_stake

  free = Who.all.filter(who => not @on_deal.has((who, project)) and not @disabled.has(who))
  wanted = free.filter(who => query.team is none or query.team == who.team)
  ranked = copy wanted.sorted_by(who => @cost(who, secrets)).first_items(query.limit else 10)
  expect column(shown, "suggestions", "name") == ranked.map(who => Text(who.name))
  for i, who in ranked {
    own = shown.int_at("suggestions.{i}.new_restrictions")
    suspended = shown.int_at("suggestions.{i}.would_suspend")
    expect (own, shown.int_at("suggestions.{i}.new_to_team"), suspended) == @cost(who, secrets)

    related = @held(who).filter(secret => at_stake.any(company => secret.is_about(company)))
    others =
      Project.all.filter(other => other != project and related.any(it => it.project == other))
    expect texts(shown, "suggestions.{i}.other_deals").sorted()
      == others.map(other => bank.deals[Int(other)])
  }
}

test "the server agrees with a plain model" (actions: Actions, last_query: Query) {
  set_time_limit(5m)
  with_server(() => {
    var bank = open_bank(), model = Model {}
    for action in actions {
      model.step(edit bank, action)
      for who in Who.all {
        model.check_restrictions(bank, who)
        if not model.disabled.has(who) { model.check_documents(bank, who) }
      }
    }

    model.check_search(bank, Search { who: none, firm: none, progress: none })
    for paper in Paper.all { model.check_readers(bank, paper) }
    for project in Project.all {
      for date in 0..=model.now.0 { model.check_list(bank, project, date) }
      model.check_suggestions(bank, project, Query { facts: [], team: none, limit: none })
      model.check_suggestions(bank, project, last_query)
    }
  })
}

// All that the list for that day says.
fn Model.whole_list(self, project: Project, date: Int) -> List<(Time, Time?)?> {
  Who.all.flat_map(who => project.secrets().map(secret => @listing(who, secret, date)))
}

// Takes the action, and brings a list that has already been issued up to date.
fn Model.check_reissue(edit self, edit bank: Bank, project: Project, date: Int, action: Action) {
  said = @whole_list(project, date)
  @step(edit bank, action)
  is_same = @whole_list(project, date) == said

  deal = bank.deals[Int(project)]
  shown = bank.desk.client.get("/deals/{deal}/insider-lists/{date_of(date)}")
  expect shown.json_at("matches_records") == "{is_same}"
  expect bank.desk.issue(deal, date_of(date), "Mended").status() == if is_same { 409 } else { 201 }
}

type Briefings = List<(Few<Who>, Few<Secret>, PastDay?)> where it.size <= 8
type Strikes = List<u8> where it.size <= 8

test "a list needs a new version exactly when it would say something else" (
  briefings: Briefings,
  actions: Actions,
  strikes: Strikes,
) {
  set_time_limit(5m)
  with_server(() => {
    var bank = open_bank(), model = Model {}
    for (hearers, secrets, date) in briefings {
      model.step(edit bank, :brief(hearers, secrets, date))
    }

    today = model.now.0
    model.check_list(bank, :heron, today)
    for action in strikes.map(pick => Action.strike(pick, false)) + actions {
      model.check_reissue(edit bank, :heron, today, action)
    }
  })
}

type Dated = (Few<Secret>, PastDay?, Bool?)
type Rounds = List<(Action, Dated)> where 1 <= it.size <= 8

// Histories of any actions seldom have an announcement that's dated before a briefing.
test "an announcement needs confirming exactly when it would take a line off a list" (
  briefings: Briefings,
  rounds: Rounds,
) {
  set_time_limit(5m)
  with_server(() => {
    var bank = open_bank(), model = Model {}
    for (hearers, secrets, date) in briefings {
      model.step(edit bank, :brief(hearers, secrets, date))
    }

    for (action, (secrets, date, confirm_date)) in rounds {
      model.step(edit bank, action)
      model.step(edit bank, :announce(secrets, date, confirm_date))
    }

    for project in Project.all { model.check_list(bank, project, model.now.0) }
  })
}

type Visits = List<(Action, Who, Paper)> where 1 <= it.size <= 10

test "a document's readers are just those who have opened it, each at her first time" (
  visits: Visits,
) {
  set_time_limit(5m)
  with_server(() => {
    var bank = open_bank(), model = Model {}
    for (action, who, paper) in visits {
      model.step(edit bank, action)
      model.step(edit bank, :bring_on(who, paper, true))
    }

    for paper in Paper.all { model.check_readers(bank, paper) }
  })
}

type Workload = List<(Who, Few<Firm>)> where 1 <= it.size <= 6
type Days = List<(Action, Action, Search, Opening)> where 1 <= it.size <= 8

// Histories of any actions seldom give out much work before the first briefing.
test "assignments follow her restrictions, wherever they're shown" (
  workload: Workload,
  briefings: Briefings,
  days: Days,
) {
  set_time_limit(5m)
  with_server(() => {
    var bank = open_bank(), model = Model {}
    for (who, firms) in workload { model.step(edit bank, :assign(who, firms)) }
    for i, (first, second, search, opening) in days {
      model.step(edit bank, first)
      if briefings.get(i) is some((hearers, secrets, date)) {
        model.check_suggestions(bank, secrets.first.project, Query {
          facts: secrets.list(),
          team: none,
          limit: none,
        })

        model.step(edit bank, :brief(hearers, secrets, date))
      }

      model.step(edit bank, second)
      model.check_search(bank, search)
      model.check_availability(bank, opening)
    }

    for work in model.work { model.check_overlaps(bank, work) }
    for who in Who.all {
      if not model.disabled.has(who) { model.check_own_work(bank, who) }
    }
  })
}

type Handovers = List<(Action, u8, Who)> where 1 <= it.size <= 10

// Histories of any actions seldom hand the same work on twice.
test "work can be followed from hand to hand" (workload: Workload, handovers: Handovers) {
  set_time_limit(5m)
  with_server(() => {
    var bank = open_bank(), model = Model {}
    for (who, firms) in workload { model.step(edit bank, :assign(who, firms)) }
    for (action, pick, who) in handovers {
      model.step(edit bank, action)
      model.step(edit bank, :hand_over(pick, who))
    }

    model.check_search(bank, Search { who: none, firm: none, progress: none })
    for work in model.work { model.check_overlaps(bank, work) }
    for who in Who.all {
      if not model.disabled.has(who) { model.check_own_work(bank, who) }
    }
  })
}
