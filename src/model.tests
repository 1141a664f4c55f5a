// Runs generated histories on the server and on a plain model of the spec, and compares the two.
// model/ has the model, the actions, the driver that takes them and the checks.
import server/scenarios
import ./helpers { with_server }
import ./model/actions { Action, Actions, Few, Firm, Opening, PastDay, Query, Search }
import ./model/bank { Bank, open_bank }
import ./model/checks {
  check_availability, check_documents, check_list, check_overlaps, check_own_work, check_readers,
  check_restrictions, check_search, check_suggestions,
}
import ./model/driver { step }
import ./model/plain { date_of, Model, Paper, Project, Secret, Who }

with scenarios

test "the server agrees with a plain model" (actions: Actions, last_query: Query) {
  set_time_limit(5m)
  with_server(() => {
    var bank = open_bank(), model = Model {}
    for action in actions {
      step(edit model, edit bank, action)
      for who in Who.all {
        check_restrictions(model, bank, who)
        if not model.disabled.has(who) { check_documents(model, bank, who) }
      }
    }

    check_search(model, bank, Search { who: none, firm: none, progress: none })
    for paper in Paper.all { check_readers(model, bank, paper) }
    for project in Project.all {
      for date in 0..=model.now.0 { check_list(model, bank, project, date) }
      check_suggestions(model, bank, project, Query { facts: [], team: none, limit: none })
      check_suggestions(model, bank, project, last_query)
    }
  })
}

// Takes the action, and brings a list that has already been issued up to date.
fn check_reissue(edit model: Model, edit bank: Bank, project: Project, date: Int, action: Action) {
  said = model.whole_list(project, date)
  step(edit model, edit bank, action)
  is_same = model.whole_list(project, date) == said

  deal = bank.deals[Int(project)]
  shown = bank.desk.client.get("/deals/{deal}/insider-lists/{date_of(date)}")
  expect shown.json_at("matches_records") == "{is_same}"
  expect bank.desk.issue(deal, date_of(date), "Mended").status() == if is_same { 409 } else { 201 }
}

type Briefings = List<(Few<Who>, Few<Secret>, PastDay?)> where it.size <= 8
type Strikes = List<u8> where it.size <= 8

test "a list needs a new version exactly when it would say something else" (
  briefings: Briefings,
  actions: Actions,
  strikes: Strikes,
) {
  set_time_limit(5m)
  with_server(() => {
    var bank = open_bank(), model = Model {}
    for (hearers, secrets, date) in briefings {
      step(edit model, edit bank, :brief(hearers, secrets, date))
    }

    today = model.now.0
    check_list(model, bank, :heron, today)
    for action in strikes.map(pick => Action.strike(pick, false)) + actions {
      check_reissue(edit model, edit bank, :heron, today, action)
    }
  })
}

type Dated = (Few<Secret>, PastDay?, Bool?)
type Rounds = List<(Action, Dated)> where 1 <= it.size <= 8

// Histories of any actions seldom have an announcement that's dated before a briefing.
test "an announcement needs confirming exactly when it would take a line off a list" (
  briefings: Briefings,
  rounds: Rounds,
) {
  set_time_limit(5m)
  with_server(() => {
    var bank = open_bank(), model = Model {}
    for (hearers, secrets, date) in briefings {
      step(edit model, edit bank, :brief(hearers, secrets, date))
    }

    for (action, (secrets, date, confirm_date)) in rounds {
      step(edit model, edit bank, action)
      step(edit model, edit bank, :announce(secrets, date, confirm_date))
    }

    for project in Project.all { check_list(model, bank, project, model.now.0) }
  })
}

type Visits = List<(Action, Who, Paper)> where 1 <= it.size <= 10

test "a document's readers are just those who have opened it, each at her first time" (
  visits: Visits,
) {
  set_time_limit(5m)
  with_server(() => {
    var bank = open_bank(), model = Model {}
    for (action, who, paper) in visits {
      step(edit model, edit bank, action)
      step(edit model, edit bank, :bring_on(who, paper, true))
    }

    for paper in Paper.all { check_readers(model, bank, paper) }
  })
}

type Workload = List<(Who, Few<Firm>)> where 1 <= it.size <= 6
type Days = List<(Action, Action, Search, Opening)> where 1 <= it.size <= 8

// Histories of any actions seldom give out much work before the first briefing.
test "assignments follow her restrictions, wherever they're shown" (
  workload: Workload,
  briefings: Briefings,
  days: Days,
) {
  set_time_limit(5m)
  with_server(() => {
    var bank = open_bank(), model = Model {}
    for (who, firms) in workload { step(edit model, edit bank, :assign(who, firms)) }
    for i, (first, second, search, opening) in days {
      step(edit model, edit bank, first)
      if briefings.get(i) is some((hearers, secrets, date)) {
        check_suggestions(model, bank, secrets.first.project, Query {
          facts: secrets.list(),
          team: none,
          limit: none,
        })

        step(edit model, edit bank, :brief(hearers, secrets, date))
      }

      step(edit model, edit bank, second)
      check_search(model, bank, search)
      check_availability(model, bank, opening)
    }

    for work in model.work { check_overlaps(model, bank, work) }
    for who in Who.all {
      if not model.disabled.has(who) { check_own_work(model, bank, who) }
    }
  })
}

type Handovers = List<(Action, u8, Who)> where 1 <= it.size <= 10

// Histories of any actions seldom hand the same work on twice.
test "work can be followed from hand to hand" (workload: Workload, handovers: Handovers) {
  set_time_limit(5m)
  with_server(() => {
    var bank = open_bank(), model = Model {}
    for (who, firms) in workload { step(edit model, edit bank, :assign(who, firms)) }
    for (action, pick, who) in handovers {
      step(edit model, edit bank, action)
      step(edit model, edit bank, :hand_over(pick, who))
    }

    check_search(model, bank, Search { who: none, firm: none, progress: none })
    for work in model.work { check_overlaps(model, bank, work) }
    for who in Who.all {
      if not model.disabled.has(who) { check_own_work(model, bank, who) }
    }
  })
}
