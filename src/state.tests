// These tests break each rule in `State.rules` on purpose. The routes never do, so nothing else
// would notice if a rule were weakened or removed.

const analyst_role = 0

fn sample() -> State {
  var state = State {}
  state.companies.insert("ACME", Company { name: "Acme plc" })
  state
}

// Returns the name of the rule that refuses this edit of the sample, or "" if none does.
fn refusal(role: Int, make_edit: fn(edit State)) -> Text {
  before = sample()
  var after = copy before, tx = saved_state.fake_tx("ann", Moment.epoch(), role)
  make_edit(edit after)
  saved_state.run_rules(before, after, edit tx)
  tx.broken_rule.map(rule => "{rule.text()}") else ""
}

test "only compliance staff keep the records" {
  rule = "only compliance staff keep the records"
  bolt = Company { name: "Bolt" }
  expect refusal(compliance_role, state => state.companies.insert("BOLT", bolt)) == ""
  expect refusal(analyst_role, state => state.companies.insert("BOLT", bolt)) == rule
}
