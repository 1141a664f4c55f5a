// The plain model: a small bank's records, and the answers that follow from them. It makes no
// requests, and calls none of the server's code.
import json
import time { Date }

pub type Team = tech | energy | mining  // Nobody is in mining.

pub table Who | team: Team {
  ann         | :tech
  bo          | :tech
  cy          | :energy
}

pub type Project = heron | otter | wren

pub table Secret | project: Project | first: Str | second: Str {
  bid            | :heron           | "ACME"     | "BOLT"
  price          | :heron           | "ACME"     | "ACME"
  loan           | :otter           | "BOLT"     | "CORE"
  rate           | :otter           | "CORE"     | "CORE"
  sale           | :wren            | "ACME"     | "CORE"
}

// A document, and the facts in it.
pub table Paper | first: Secret | second: Secret {
  bid_memo      | :bid          | :bid
  heron_pack    | :bid          | :price
  rate_memo     | :rate         | :rate
  otter_pack    | :loan         | :rate
}

pub fn Paper.secrets(self) -> List<Secret> {
  Secret.all.filter(it => it == @first or it == @second)
}

pub const companies: List<Text> = ["ACME", "BOLT", "CORE"]

// A day, counted from 2027-02-26, and a count of the actions so far. A scene starts on day 3.
// Backdated events are at the start of the day.
pub type Time = (Int, Int)

// A reading has no id, since it can't be corrected.
pub data Told { who: Who, secret: Secret, at: Time, id: Text? }
pub data Cleared { secret: Secret, at: Time, id: Text }

// `handed_from` and `handed_to` are the JSON that compliance staff are shown.
pub data Work {
  id: Text,
  who: Who,
  companies: List<Text>,
  began: Time,
  ended: Time? = none,
  handed_from: Text = "null",
  handed_to: Text = "null",
}

pub data Model {
  now: Time = (3, 0),
  began: List<Moment> = [],  // when each action did
  told: List<Told> = [],
  cleared: List<Cleared> = [],
  forecasts: List<Int?> = Secret.all.map(_ => none),
  on_deal: List<(Who, Project)> = [],
  abandoned: List<Project> = [],
  disabled: List<Who> = [],
  recalled: List<Paper> = [],
  opened: List<(Who, Paper, Time)> = [],
  work: List<Work> = [],
}

pub fn Model.knows(self, who: Who, secret: Secret) -> Bool {
  @told.any(told => told.who == who and told.secret == secret)
}

pub fn Model.is_secret(self, secret: Secret) -> Bool { not @cleared.any(it => it.secret == secret) }

pub fn Secret.is_about(self, company: Str) -> Bool { company == @first or company == @second }

pub fn Project.secrets(self) -> List<Secret> { Secret.all.filter(it => it.project == self) }

pub fn Model.held(self, who: Who) -> List<Secret> {
  Secret.all.filter(it => @knows(who, it) and @is_secret(it))
}

pub fn companies_of(secrets: [Secret]) -> List<Text> {
  companies.filter(company => secrets.any(it => it.is_about(company)))
}

pub fn Model.restricted_on(self, who: Who) -> List<Text> { companies_of(@held(who)) }

pub fn Model.may_open(self, who: Who, paper: Paper) -> Bool {
  not @recalled.has(paper)
    and @on_deal.has((who, paper.first.project))
    and paper.secrets().all(it => @knows(who, it))
}

pub fn date_of(days: Int) -> Text {
  "{Date.of(2027, 2, 26)?.plus_days(days) else panic("a near day")}"
}

// The outlook of someone who holds these facts, and the JSON of her expected release.
pub fn Model.release(self, held: [Secret]) -> (Text, Text) {
  days = held.filter_map(secret => @forecasts[Int(secret)])
  if days.any(it => it < @now.0) { return ("overdue", "null") }
  if days.size < held.size { return ("undated", "null") }
  last = days.max() else return ("free", "null")
  ("dated", "\"{date_of(last)}\"")
}

pub type Progress = active | suspended | ended

pub fn Model.progress(self, work: Work) -> Progress {
  if work.ended is not none { return :ended }
  if @restricted_on(work.who).any(it => work.companies.has(it)) { :suspended } else { :active }
}

// The ids of the assignments that were active before, and are suspended now.
pub fn Model.suspended_since(self, before: Model) -> List<Text> {
  @work
    .filter(it => before.progress(it) is :active and @progress(it) is :suspended)
    .map(it => it.id)
}

// The JSON of her block on these companies.
pub fn Model.block(self, who: Who, wanted: [Text]) -> Text {
  blocked = @restricted_on(who).filter(it => wanted.has(it))
  if blocked.is_empty() { return "null" }
  (outlook, date) = @release(@held(who).filter(secret => wanted.any(it => secret.is_about(it))))
  "\{\"companies\":{json.encode(blocked)},\"outlook\":\"{outlook}\",\"expected_release\":{date}}"
}

pub fn Model.refusal_to_give(self, who: Who, wanted: [Text]) -> Text? {
  if @disabled.has(who) { return "disabled" }
  if @block(who, wanted) != "null" { "restricted" } else { none }
}

pub fn Model.refusal_to_hand_over(self, work: Work, who: Who) -> Text? {
  if work.ended is not none { return "already_ended" }
  if work.who == who { return "same_analyst" }
  @refusal_to_give(who, work.companies)
}

pub fn Model.overlap(self, work: Work, secret: Secret) -> (Time, Time?)? {
  if not work.companies.any(it => secret.is_about(it)) { return none }
  told = try @told.filter(it => it.who == work.who and it.secret == secret).map(it => it.at).min()
  cleared = @cleared.filter(it => it.secret == secret).map(it => it.at).min()
  from = if told > work.began { told } else { work.began }
  until = [work.ended, cleared].filter_map(it => it).min()
  if until is some(end) and not end > from { none } else { (from, until) }
}

// When she was first told it and when it was first cleared, if it's on her line for that day.
pub fn Model.listing(self, who: Who, secret: Secret, date: Int) -> (Time, Time?)? {
  cleared = @cleared.filter(it => it.secret == secret).map(it => it.at)
  counted = @told.filter(told => {
    told.who == who
      and told.secret == secret
      and told.at.0 <= date
      and not cleared.any(at => at < told.at)
  })

  (try counted.map(it => it.at).min(), cleared.filter(at => at.0 <= date).min())
}

// Announces them in a copy of the model, and sees whether any day's list loses a line.
pub fn Model.would_unlist(self, secrets: [Secret], at: Time) -> Bool {
  var after = copy self
  for secret in secrets { after.cleared.push(Cleared { secret, at, id: "" }) }
  for date in 0..=@now.0 {
    for who in Who.all {
      lost = Secret.all.any(secret => {
        @listing(who, secret, date) is not none and after.listing(who, secret, date) is none
      })

      if lost { return true }
    }
  }

  false
}

// All that the list for that day says.
pub fn Model.whole_list(self, project: Project, date: Int) -> List<(Time, Time?)?> {
  Who.all.flat_map(who => project.secrets().map(secret => @listing(who, secret, date)))
}

fn Model.team_count(self, team: Team) -> Int {
  members = Who.all.filter(who => who.team == team and not @disabled.has(who))
  companies_of(members.flat_map(who => @held(who))).size
}

// Briefs her in a copy of the model, and counts what that added for her and for her team, and
// what it suspended.
pub fn Model.cost(self, who: Who, secrets: [Secret]) -> (Int, Int, Int) {
  var briefed = copy self
  for secret in secrets { briefed.told.push(Told { who, secret, at: @now, id: none }) }
  own = briefed.restricted_on(who).size - @restricted_on(who).size
  (own, briefed.team_count(who.team) - @team_count(who.team), briefed.suspended_since(self).size)
}
