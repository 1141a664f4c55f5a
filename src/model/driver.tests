// Takes each action on both the server and the model, and compares their replies to it.
import json
import server/scenarios { day, kill, start, wait }
import /src/helpers { logged_in, origin_json, texts }
import ./actions { Action, codes, Few, PastDay }
import ./bank { Bank }
import ./checks { check_suggestions }
import ./plain { Cleared, date_of, Model, Secret, Time, Told, Work }

fn midnight(date: PastDay?) -> Text? { "{date_of(try date)}T00:00:00Z" }

fn time_of(model: Model, date: PastDay?) -> Time { (date else return model.now, 0) }

fn apply(edit model: Model, edit bank: Bank, action: Action) {
  Bank { desk, people, deals, documents, .. } = bank
  match action {
    :brief(hearers, drawn, date) => {
      (group, project) = (hearers.list(), drawn.first.project)
      secrets = drawn.list().filter(it => it.project == project)
      analysts = group.map(who => people[Int(who)].id)
      reply = desk.try_brief(deals[Int(project)], analysts, bank.ids(secrets), midnight(date))
      expect reply.status() == 201
      (id, before) = (reply.text_at("id"), copy model)
      for who in Set.of(group) {
        for secret in Set.of(secrets) {
          model.told.push(Told { who, secret, at: time_of(model, date), id })
        }
      }

      expect texts(reply, "suspends") == model.suspended_since(before)
    }
    :join(who, project) => {
      may_join = project.secrets().any(it => model.knows(who, it))
        and not model.abandoned.has(project)
        and not model.disabled.has(who)
      expect desk.join(deals[Int(project)], people[Int(who)].id).status()
        == if may_join { 204 } else { 409 }
      if may_join { model.on_deal.push((who, project)) }
    }
    :bring_on(who, paper, then_opens) => {
      secrets = Few<Secret> { first: paper.first, second: paper.second, third: none }
      step(
        edit model,
        edit bank,
        :brief(Few { first: who, second: none, third: none }, secrets, none),
      )
      step(edit model, edit bank, :join(who, paper.first.project))
      if then_opens { step(edit model, edit bank, :open(who, paper)) }
    }
    :leave(who, project) => {
      _ = desk.leave(deals[Int(project)], people[Int(who)].id)
      model.on_deal.retain(seat => seat != (who, project))
    }
    :open(who, paper) => {
      expected = if model.disabled.has(who) {
        401
      } else if model.may_open(who, paper) {
        200
      } else {
        404
      }

      expect people[Int(who)].open(documents[Int(paper)]).status() == expected
      if expected == 200 {
        model.opened.push((who, paper, model.now))
        for secret in paper.secrets() {
          model.told.push(Told { who, secret, at: model.now, id: none })
        }
      }
    }
    :recall(paper) => {
      expected = if model.recalled.has(paper) { 409 } else { 200 }
      expect desk.recall(documents[Int(paper)]).status() == expected
      model.recalled.push(paper)
    }
    :announce(drawn, date, confirm_date) => {
      secrets = drawn.list()
      reply = desk.try_announce(bank.ids(secrets), midnight(date), confirm_date)
      if confirm_date != true and model.would_unlist(secrets, time_of(model, date)) {
        expect reply.status() == 409 and reply.text_at("error") == "announced_before_told"
        return
      }

      expect reply.status() == 201
      id = reply.text_at("id")
      for secret in Set.of(secrets) {
        model.cleared.push(Cleared { secret, at: time_of(model, date), id })
      }
    }
    :declare_stale(drawn) => {
      secrets = drawn.list()
      id = desk.declare_stale(bank.ids(secrets))
      for secret in Set.of(secrets) { model.cleared.push(Cleared { secret, at: model.now, id }) }
    }
    :strike(pick, is_whole) => {
      spoken = model.told.filter(it => it.id is not none)
      Told { who, secret, id, .. } = spoken.get(Int(pick) % max(spoken.size, 1)) else return
      wrong =
        spoken.filter(it => it.id == id and it.who == who and (is_whole or it.secret == secret))
      facts = bank.ids(wrong.map(it => it.secret))
      expect desk.strike(id else panic("it has one"), people[Int(who)].id, facts).status() == 204
      model.told.retain(it => not wrong.has(it))
    }
    :withdraw(pick, is_whole) => {
      Cleared { secret, id, .. } =
        model.cleared.get(Int(pick) % max(model.cleared.size, 1)) else return
      wrong = model.cleared.filter(it => it.id == id and (is_whole or it.secret == secret))
      expect desk.withdraw(id, bank.ids(wrong.map(it => it.secret))).status() == 204
      model.cleared.retain(it => not wrong.has(it))
    }
    :forecast(secrets, date) => for secret in secrets.list() {
      value = date.map(days => "\"{date_of(days)}\"") else "null"
      _ = desk.client.put("/facts/{bank.facts[Int(secret)]}/forecast", "\{\"expected_on\":{value}}")
      model.forecasts[Int(secret)] = date
    }
    :abandon(project, date) => if not model.abandoned.has(project) {
      desk.abandon(deals[Int(project)], date.map(days => date_of(days)))
      model.abandoned.push(project)
      model.on_deal.retain(seat => seat.1 != project)
      for secret in project.secrets() { model.forecasts[Int(secret)] = date }
    }
    :disable_or_enable(who) => if model.disabled.has(who) {
      expect desk.client.post("/accounts/{people[Int(who)].id}/enable", "").status() == 204
      bank.people[Int(who)].client = logged_in(who.name)
      model.disabled.retain(it => it != who)
    } else {
      expect desk.client.post("/accounts/{people[Int(who)].id}/disable", "").status() == 204
      model.disabled.push(who)
      model.on_deal.retain(seat => seat.0 != who)
      for edit work in model.work {
        if work.who == who and work.ended is none { work.ended = model.now }
      }
    }
    :suggest(project, query) => check_suggestions(model, bank, project, query)
    :assign(who, firms) => {
      reply = desk.try_assign(people[Int(who)].id, codes(firms))
      if model.refusal_to_give(who, codes(firms)) is some(code) {
        expect reply.status() == 409 and reply.text_at("error") == code
        return
      }

      expect reply.status() == 201
      model.work.push(Work {
        id: reply.text_at("id"),
        who,
        companies: codes(firms),
        began: model.now,
      })
    }
    :end(pick) => {
      edit work = model.work.get(Int(pick) % max(model.work.size, 1)) else return
      expect desk.end(work.id).status() == if work.ended is none { 200 } else { 409 }
      if work.ended is none { work.ended = model.now }
    }
    :hand_over(pick, who) => {
      at = Int(pick) % max(model.work.size, 1)
      work = model.work.get(at) else return
      reason = "Step {model.now.1}"
      reply = desk.try_hand_over(work.id, people[Int(who)].id, reason)
      if model.refusal_to_hand_over(work, who) is some(code) {
        expect reply.status() == 409 and reply.text_at("error") == code
        return
      }

      expect reply.status() == 201
      id = reply.text_at("id")
      handed_from = origin_json(work.id, people[Int(work.who)].id, reason)
      model.work[at] = Work { ..work, ended: model.now, handed_to: json.quote(id) }
      model.work.push(Work { id, who, companies: work.companies, began: model.now, handed_from })
    }
    :next_day => {
      wait(day)
      model.now.0 += 1
    }
    :crash => {
      kill()
      start([])
    }
  }
}

pub fn step(edit model: Model, edit bank: Bank, action: Action) {
  wait(1s)
  model.began.push(Clock.now())
  model.now.1 += 1
  apply(edit model, edit bank, action)
}
