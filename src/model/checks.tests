// Reads the server's answers, and compares them with the model's.
import time
import server/scenarios { Reply }
import /src/helpers { column, pages, texts }
import ./actions { codes, Opening, Query, Search }
import ./bank { Bank }
import ./plain {
  companies, companies_of, date_of, Model, Paper, Project, Secret, Team, Time, Who, Work,
}

// Reads a time that the server sent, which is in whole milliseconds.
fn time_in(model: Model, reply: Reply, path: Str) -> Time? {
  if reply.json_at(path) == "null" { return none }
  text = reply.text_at(path)
  at = time.parse(text) else panic("a time")
  date =
    List.filled_by(model.now.0 + 1, days => date_of(days)).find_where(it => text.starts_with(it))
  step = if text.contains("T00:00:00") { 0 } else { model.began.count(it => it.ms() <= at.ms()) }
  (date else panic("a day of the scene"), step)
}

pub fn check_restrictions(model: Model, bank: Bank, who: Who) {
  person = bank.people[Int(who)]
  shown = if model.disabled.has(who) {
    bank.desk.client.get("/analysts/{person.id}/restrictions")
  } else {
    person.client.get("/me/restrictions")
  }

  expect (shown.text_at("outlook"), shown.json_at("expected_release"))
    == model.release(model.held(who))
  expect column(shown, "restrictions", "company") == model.restricted_on(who)
  for i, company in model.restricted_on(who) {
    line = "restrictions.{i}"
    expect (shown.text_at("{line}.outlook"), shown.json_at("{line}.expected_release"))
      == model.release(model.held(who).filter(it => it.is_about(company)))
  }
}

pub fn check_documents(model: Model, bank: Bank, who: Who) {
  shown = bank.people[Int(who)].client.get("/me/documents")
  expect column(shown, "items", "id")
    == Paper.all.filter(it => model.may_open(who, it)).map(it => bank.documents[Int(it)])
}

fn check_work(model: Model, shown: [Reply], expected: [Work]) {
  expect shown.map(it => it.text_at("items.0.id")) == expected.map(it => it.id)
  for i, work in expected {
    expect shown[i].text_at("items.0.status") == model.progress(work).name
    expect shown[i].json_at("items.0.block")
      == if work.ended is none { model.block(work.who, work.companies) } else { "null" }
    expect shown[i].json_at("items.0.handed_from") == work.handed_from
    expect shown[i].json_at("items.0.handed_to") == work.handed_to
  }
}

pub fn check_own_work(model: Model, bank: Bank, who: Who) {
  shown = pages(bank.people[Int(who)].client, "/me/assignments")
  own = model.work.filter(it => it.who == who and it.ended is none)
  check_work(model, shown, own.map(it => Work { ..it, handed_from: "null" }))
}

pub fn check_search(model: Model, bank: Bank, search: Search) {
  var fields = List<Text>(), expected = copy model.work
  if search.who is some(who) {
    fields.push("analyst={bank.people[Int(who)].id}")
    expected.retain(it => it.who == who)
  }

  if search.firm is some(firm) {
    fields.push("company={companies[Int(firm)]}")
    expected.retain(it => it.companies.has(companies[Int(firm)]))
  }

  if search.progress is some(progress) {
    fields.push("status={progress.name}")
    expected.retain(it => model.progress(it) == progress)
  }

  check_work(model, pages(bank.desk.client, "/assignments?{fields.join("&")}"), expected)
}

fn is_unknown(team: Team?) -> Bool { team is not none and not Who.all.any(it => it.team == team) }

fn check_unknown_team(reply: Reply) {
  expect reply.status() == 400 and reply.text_at("error") == "unknown_team"
}

pub fn check_availability(model: Model, bank: Bank, opening: Opening) {
  wanted = codes(opening.firms)
  var fields = wanted.map(code => "company={code}")
  if opening.team is some(team) { fields.push("team={team.name}") }
  if opening.free is some(free) { fields.push("free={free}") }
  path = "/availability?{fields.join("&")}"
  if is_unknown(opening.team) { return check_unknown_team(bank.desk.client.get(path)) }

  shown = pages(bank.desk.client, path)
  expected = Who.all.filter(who => {
    not model.disabled.has(who)
      and (opening.team is none or opening.team == who.team)
      and (opening.free is none or opening.free == (model.block(who, wanted) == "null"))
  })

  expect shown.map(it => it.text_at("items.0.analyst"))
    == expected.map(it => bank.people[Int(it)].id)
  for i, who in expected {
    expect shown[i].text_at("items.0.team") == who.team.name
    expect shown[i].json_at("items.0.block") == model.block(who, wanted)
  }
}

pub fn check_overlaps(model: Model, bank: Bank, work: Work) {
  shown = pages(bank.desk.client, "/assignments/{work.id}/overlaps")
  expected = Secret.all.filter_map(it => (bank.facts[Int(it)], try model.overlap(work, it)))
  expect shown.map(it => it.text_at("items.0.fact")) == expected.map(it => it.0)
  for i, (_, (from, until)) in expected {
    expect time_in(model, shown[i], "items.0.from") == from
      and time_in(model, shown[i], "items.0.until") == until
  }
}

pub fn check_readers(model: Model, bank: Bank, paper: Paper) {
  shown = pages(bank.desk.client, "/documents/{bank.documents[Int(paper)]}/readers")
    .map(page => (page.text_at("items.0.analyst"), time_in(model, page, "items.0.at")))
  expect shown == Who.all.filter_map(who => {
    first = try model.opened.first_where(it => it.0 == who and it.1 == paper)
    some((bank.people[Int(who)].id, some(first.2)))
  })
}

pub fn check_list(model: Model, bank: Bank, project: Project, date: Int) {
  issued = bank.desk.issue(bank.deals[Int(project)], date_of(date))
  names = column(issued, "insiders", "name")
  listed =
    Who.all.filter(who => project.secrets().any(it => model.listing(who, it, date) is not none))
  expect names.sorted() == listed.map(who => Text(who.name))
  for i, name in names {
    who = Who.from_name(name) else panic("one of the analysts")
    expected =
      project.secrets().filter_map(it => (bank.facts[Int(it)], try model.listing(who, it, date)))
    facts = column(issued, "insiders.{i}.facts", "fact")
    lines = List.filled_by(facts.size, j => {
      line = "insiders.{i}.facts.{j}"
      told_at = time_in(model, issued, "{line}.told_at") else panic("it's never null")
      (facts[j], (told_at, time_in(model, issued, "{line}.cleared_at")))
    })

    expect lines.sorted_by(it => it.0) == expected
    expect issued.json_at("insiders.{i}.is_inside") == "{expected.any(it => it.1.1 is none)}"
  }
}

pub fn check_suggestions(model: Model, bank: Bank, project: Project, query: Query) {
  chosen = query.facts.filter(it => it.project == project)
  var fields = bank.ids(chosen).map(id => "fact={id}")
  if query.team is some(team) { fields.push("team={team.name}") }
  if query.limit is some(limit) { fields.push("limit={limit}") }
  shown = bank.desk.client.get("/deals/{bank.deals[Int(project)]}/suggestions?{fields.join("&")}")
  if is_unknown(query.team) and not model.abandoned.has(project) {
    return check_unknown_team(shown)
  }

  expect shown.status() == if model.abandoned.has(project) { 409 } else { 200 }
  if model.abandoned.has(project) { return }

  secrets = if chosen.is_empty() { project.secrets() } else { chosen }
  at_stake = companies_of(secrets.filter(it => model.is_secret(it)))
  expect texts(shown, "companies") == at_stake

  free =
    Who.all.filter(who => not model.on_deal.has((who, project)) and not model.disabled.has(who))
  wanted = free.filter(who => query.team is none or query.team == who.team)
  ranked = copy wanted.sorted_by(who => model.cost(who, secrets)).first_items(query.limit else 10)
  expect column(shown, "suggestions", "name") == ranked.map(who => Text(who.name))
  for i, who in ranked {
    own = shown.int_at("suggestions.{i}.new_restrictions")
    suspended = shown.int_at("suggestions.{i}.would_suspend")
    expect (own, shown.int_at("suggestions.{i}.new_to_team"), suspended) == model.cost(who, secrets)

    related = model.held(who).filter(secret => at_stake.any(company => secret.is_about(company)))
    others =
      Project.all.filter(other => other != project and related.any(it => it.project == other))
    expect texts(shown, "suggestions.{i}.other_deals").sorted()
      == others.map(other => bank.deals[Int(other)])
  }
}
