// These tests break each rule in `State.rules` on purpose. The routes never do, so nothing else
// would notice if a rule were weakened or removed.

const analyst_role = 0
const at = Moment.epoch()
const recorded = Stamp { by: "carol", at }
const abandonment = records.Abandonment { reason: "No price agreed", recorded }
const ending = records.Ending { reason: "Done", recorded }
const list_key = (DealId("d"), Date { year: 2027, month: 2, day: 1 }, 1)

fn reading_by(analyst: AnalystId) -> Briefing {
  Briefing { deal: "d", analysts: [analyst], facts: ["f"], at, recorded, document: some("m") }
}

fn work_for(analyst: AnalystId) -> Assignment {
  Assignment { analyst, title: "Note", companies: ["BOLT"], recorded }
}

pub fn empty_state() -> State { State {} }

fn sample() -> State {
  var state = State {}
  state.companies.insert("ACME", Company { name: "Acme plc" })
  for id in [DealId("d"), "empty"] { state.deals.insert(id, Deal { name: "Heron", recorded }) }
  for id in [AnalystId("ann"), "bo"] {
    state.analysts.insert(id, Analyst { name: "A", team: "tech" })
  }

  state.deals.insert("dropped", Deal { name: "Otter", recorded, abandoned: abandonment })
  state.analysts.insert("gone", Analyst { name: "G", team: "tech", is_active: false })
  state.seats.insert(("d", "ann"), Seat { joined: recorded })
  fact = Fact { deal: "d", summary: "A bid", companies: ["ACME"], expected_on: none, recorded }
  state.facts.insert("f", fact)
  state.briefings.insert("b", Briefing {
    deal: "d",
    analysts: ["ann", "bo"],
    facts: ["f"],
    at,
    recorded,
  })

  clearance = Clearance { kind: :announcement, facts: ["f"], note: "RNS", at, recorded }
  state.clearances.insert("c", clearance)
  state.strikes.insert(("b", "bo", "f"), Correction { reason: "Absent", recorded })
  state.withdrawals.insert(("c", "f"), Correction { reason: "Not named", recorded })
  state.documents.insert("m", Document { deal: "d", title: "Memo", facts: ["f"], recorded })
  state.contents.insert("m", Private<Contents>.new("d", "412p"))
  state.recalls.insert("m", Recall { reason: "Misfiled", recorded })
  state.openings.insert(("m", "ann"), at)
  state.briefings.insert("r", reading_by("bo"))
  state.insider_lists.insert(list_key, InsiderList { insiders: [], reason: none, issued: recorded })
  state
}

// Returns the name of the rule that refuses this edit of the sample, or "" if none does.
fn refusal(role: Int, make_edit: fn(edit State)) -> Text { refusal_from(sample(), role, make_edit) }

fn refusal_from(before: State, role: Int, make_edit: fn(edit State)) -> Text {
  var after = copy before, tx = saved_state.fake_tx("ann", Moment.epoch(), role)
  make_edit(edit after)
  saved_state.run_rules(before, after, edit tx)
  tx.broken_rule.map(rule => "{rule.text()}") else ""
}

test "only compliance staff keep the records" {
  rule = "only compliance staff keep the records"
  bolt = Company { name: "Bolt" }
  expect refusal(compliance_role, state => state.companies.insert("BOLT", bolt)) == ""
  expect refusal(analyst_role, state => state.companies.insert("BOLT", bolt)) == rule
}

type Addition = deal | correction | document | contents | insider_list | code | tally | assignment

fn make_addition(edit state: State, addition: Addition) {
  match addition {
    :deal => state.deals.insert("n", Deal { name: "Wren", recorded })
    :correction =>
      state.withdrawals.insert(("c", "g"), Correction { reason: "Not named", recorded })
    :document =>
      state.documents.insert("n", Document { deal: "d", title: "Memo", facts: ["f"], recorded })
    :contents => state.contents.insert("n", Private<Contents>.new("d", "430p"))
    :code => state.codes.insert("bo", recorded)
    :tally => state.tallies.insert("d", Tally { pairs: 2, repeats: 0 })
    :assignment => state.assignments.insert("n", work_for("bo"))
    :insider_list => {
      state.insider_lists.insert(("d", list_key.1, 2), InsiderList {
        insiders: [],
        reason: none,
        issued: recorded,
      })
    }
  }
}

test "an analyst can write to none of the other tables" {
  rule = "only compliance staff keep the records"
  for addition in Addition.all {
    expect officers_refusal(state => make_addition(edit state, addition)) == ""
    expect refusal(analyst_role, state => make_addition(edit state, addition)) == rule
  }

  for other in OtherEdit.all {
    expect refusal(analyst_role, state => make_other_edit(edit state, other)) == rule
  }

  for by_correction in [false, true] {
    expect refusal(analyst_role, state => make_release(edit state, by_correction)) == rule
  }
}

// The same, for an edit by compliance staff.
fn officers_refusal(make_edit: fn(edit State)) -> Text { refusal(compliance_role, make_edit) }

test "only a fact's forecast can change" {
  rule = "only a fact's forecast can change"
  day = Date.of(2027, 5, 1)
  expect officers_refusal(state => {
    _ = state.facts.update("f", it => { it.expected_on = day })
  }) == ""

  expect officers_refusal(state => {
    _ = state.facts.update("f", it => { it.companies = ["BOLT"] })
  }) == rule

  expect officers_refusal(state => state.facts.remove("f")) == rule
}

test "history is never changed or removed" {
  rule = "history is never changed or removed"
  expect officers_refusal(state => state.briefings.remove("b")) == rule
  expect officers_refusal(state => state.clearances.remove("c")) == rule
  expect officers_refusal(state => state.insider_lists.remove(list_key)) == rule
  expect officers_refusal(state => {
    _ = state.insider_lists.update(list_key, it => { it.reason = "Why" })
  }) == rule

  expect officers_refusal(state => state.documents.remove("m")) == rule
  expect officers_refusal(state => state.contents.remove("m")) == rule
  expect officers_refusal(state => state.recalls.remove("m")) == rule
  expect officers_refusal(state => state.openings.remove(("m", "ann"))) == rule
  expect officers_refusal(state => state.openings.put(("m", "ann"), at + 1h)) == rule
  expect officers_refusal(state => state.strikes.remove(("b", "bo", "f"))) == rule
  expect officers_refusal(state => state.withdrawals.remove(("c", "f"))) == rule
  expect officers_refusal(state => {
    _ = state.briefings.update("b", it => { it.analysts = ["bo"] })
  }) == rule
}

test "an analyst can record only her own reading" {
  rule = "only compliance staff keep the records"
  spoken = Briefing { ..reading_by("ann"), document: none }
  expect refusal(analyst_role, state => state.briefings.insert("n", reading_by("ann"))) == ""
  expect refusal(analyst_role, state => state.briefings.insert("n", reading_by("bo"))) == rule
  expect refusal(analyst_role, state => state.briefings.insert("n", spoken)) == rule
  expect refusal(analyst_role, state => state.openings.insert(("n", "ann"), at)) == ""
  expect refusal(analyst_role, state => state.openings.insert(("n", "bo"), at)) == rule
}

test "a reading can't be corrected away" {
  rule = "a reading can't be corrected away"
  correction = Correction { reason: "Absent", recorded }
  expect officers_refusal(state => state.strikes.insert(("b", "ann", "f"), correction)) == ""
  expect officers_refusal(state => state.strikes.insert(("r", "bo", "f"), correction)) == rule
}

type OtherEdit = abandon | leave | disable | forecast | recall

fn make_other_edit(edit state: State, other: OtherEdit) {
  _ = match other {
    :abandon => state.deals.update("empty", it => { it.abandoned = abandonment })
    :leave => state.seats.update(("d", "ann"), it => it.leave(recorded))
    :disable => state.analysts.update("bo", it => { it.is_active = false })
    :forecast => state.facts.update("f", it => { it.expected_on = Date.of(2027, 5, 1) })
    :recall => return state.recalls.insert("n", Recall { reason: "Misfiled", recorded })
  }
}

fn make_release(edit state: State, by_correction: Bool) {
  if by_correction {
    state.add_strike(("b", "ann", "f"), Correction { reason: "Absent", recorded })
  } else {
    state.add_clearance("n", Clearance {
      kind: :stale_declaration,
      facts: ["f"],
      note: "Old",
      at,
      recorded,
    })
  }
}

test "a release is never a side effect" {
  (other, by_correction) = (each(OtherEdit.all), each(false, true))
  expect officers_refusal(state => make_other_edit(edit state, other)) == ""
  expect officers_refusal(state => make_release(edit state, by_correction)) == ""
  expect officers_refusal(state => {
    make_other_edit(edit state, other)
    make_release(edit state, by_correction)
  }) == "a release is never a side effect"
}

test "analysts, deals and abandonments are kept" {
  rule = "analysts, deals and abandonments are kept"
  expect officers_refusal(state => state.analysts.remove("bo")) == rule
  expect officers_refusal(state => state.deals.remove("empty")) == rule
  expect officers_refusal(state => {
    _ = state.deals.update("dropped", it => { it.abandoned = none })
  }) == rule
}

test "only active analysts are on deals, and only on live ones" {
  rule = "only active analysts are on deals, and only on live ones"
  seat = Seat { joined: recorded }
  expect officers_refusal(state => state.seats.insert(("d", "bo"), seat)) == ""
  keys: List<(DealId, AnalystId)> = [
    ("dropped", "bo"),
    ("nothing", "bo"),
    ("d", "gone"),
    ("d", "nobody"),
  ]
  for key in keys {
    expect officers_refusal(state => state.seats.insert(key, seat)) == rule
  }

  (is_abandoned, has_left) = (each(false, true), each(false, true))
  expect officers_refusal(state => {
    if has_left { make_other_edit(edit state, :leave) }
    _ = if is_abandoned {
      state.deals.update("d", it => { it.abandoned = abandonment })
    } else {
      state.analysts.update("ann", it => { it.is_active = false })
    }
  }) == if has_left { "" } else { rule }
}

test "a briefing or a document has only its own deal's facts" {
  rule = "a briefing or a document has only its own deal's facts"
  (deal, fact) = (each(DealId("d"), "empty"), each(FactId("f"), "nothing"))
  expected = if deal == "d" and fact == "f" { "" } else { rule }
  briefing = Briefing { deal, analysts: ["ann"], facts: ["f", fact], at, recorded }
  document = Document { deal, title: "Memo", facts: ["f", fact], recorded }
  expect officers_refusal(state => state.briefings.insert("n", briefing)) == expected
  expect officers_refusal(state => state.documents.insert("n", document)) == expected
}

type News = briefing | clearance | strike | withdrawal | forecast | insider_list

fn make_news(edit state: State, news: News) {
  match news {
    :briefing => state.briefings.insert("n", reading_by("ann"))
    :clearance => make_release(edit state, false)
    :strike => make_release(edit state, true)
    :withdrawal => make_addition(edit state, :correction)
    :forecast => make_other_edit(edit state, :forecast)
    :insider_list => make_addition(edit state, :insider_list)
  }
}

test "an assignment changes no restriction or insider list" {
  news = each(News.all)
  expect officers_refusal(state => make_news(edit state, news)) == ""
  expect officers_refusal(state => {
    make_addition(edit state, :assignment)
    make_news(edit state, news)
  }) == "an assignment changes no restriction or insider list"
}

// The same as `officers_refusal`, when Bo has the assignments "open" and "done".
fn work_refusal(make_edit: fn(edit State)) -> Text {
  var before = sample()
  before.assignments.insert("open", work_for("bo"))
  before.assignments.insert("done", Assignment { ..work_for("bo"), ended: ending })
  refusal_from(before, compliance_role, make_edit)
}

test "an assignment can only be ended, and only once" {
  rule = "an assignment can only be ended, and only once"
  ended = Assignment { ..work_for("bo"), ended: ending }
  expect work_refusal(state => state.assignments.put("open", ended)) == ""
  expect work_refusal(state => state.assignments.remove(each("open", "done"))) == rule
  edits: List<(AssignmentId, Assignment)> = [
    ("done", work_for("bo")),
    ("done", Assignment { ..ended, ended: records.Ending { reason: "Other", recorded } }),
    ("open", work_for("ann")),
    ("open", Assignment { ..ended, companies: ["CORE"] }),
  ]

  for (id, row) in edits {
    expect work_refusal(state => state.assignments.put(id, row)) == rule
  }
}

test "only active analysts have open assignments" {
  rule = "only active analysts have open assignments"
  for analyst in [AnalystId("gone"), "nobody"] {
    expect work_refusal(state => state.assignments.insert("n", work_for(analyst))) == rule
  }

  expect work_refusal(state => make_other_edit(edit state, :disable)) == rule
  expect work_refusal(state => {
    _ = state.assignments.update("open", it => it.end(ending))
    make_other_edit(edit state, :disable)
  }) == ""
}

fn handed_to(id: AssignmentId) -> Assignment {
  Assignment { ..work_for("bo"), ended: records.Ending { ..ending, handed_to: id } }
}

fn handed_from(id: AssignmentId) -> Assignment { Assignment { ..work_for("ann"), handed_from: id } }

type Rows = List<(AssignmentId, Assignment)>

fn put_all(edit state: State, rows: Rows) {
  for (id, row) in rows { state.assignments.put(id, row) }
}

test "a handover is saved whole or not at all" {
  (first, next) = (handed_to("n"), handed_from("open"))
  expect work_refusal(state => put_all(edit state, [("open", first), ("n", next)])) == ""

  edits: List<Rows> = [
    // The work would be left with nobody.
    [("open", first)],
    [("open", first), ("n", Assignment { ..next, ended: ending })],
    [("open", handed_to("done"))],
    [("open", handed_to("open"))],
    // It would be with two people.
    [("n", next)],
    [("open", first), ("n", next), ("m", next)],
    // A link is missing, or it continues nothing that was running.
    [("open", first), ("n", work_for("ann"))],
    [("open", Assignment { ..first, ended: ending }), ("n", next)],
    [("n", handed_from("done"))],
    [("m", first), ("n", handed_from("m"))],
    // It isn't the same work, for someone else, from the same moment.
    [("open", first), ("n", Assignment { ..next, title: "Other" })],
    [("open", first), ("n", Assignment { ..next, companies: ["CORE"] })],
    [("open", first), ("n", Assignment { ..next, analyst: "bo" })],
    [("open", first), ("n", Assignment { ..next, recorded: Stamp { ..recorded, at: at + 1s } })],
  ]

  for rows in edits {
    expect work_refusal(state => put_all(edit state, rows))
      == "a handover is saved whole or not at all"
  }
}

test "an assignment is handed over once at most, and its links never change" {
  var before = sample()
  put_all(edit before, [("a1", handed_to("a2")), ("a2", handed_from("a1"))])
  ended = Assignment { ..handed_from("a1"), ended: ending }
  expect refusal_from(before, compliance_role, state => state.assignments.put("a2", ended)) == ""

  edits: List<Rows> = [
    [("a1", handed_to("a3")), ("a3", handed_from("a1"))],
    [("a1", Assignment { ..work_for("bo"), ended: ending })],
    [("a2", work_for("ann"))],
    [("a2", Assignment { ..ended, handed_from: none })],
  ]

  for rows in edits {
    expect refusal_from(before, compliance_role, state => put_all(edit state, rows))
      == "an assignment can only be ended, and only once"
  }

  expect refusal_from(before, compliance_role, state => {
    state.assignments.insert("a3", handed_from("a1"))
  }) == "a handover is saved whole or not at all"
}
