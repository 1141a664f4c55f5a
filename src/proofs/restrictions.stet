// Proves that an analyst's restrictions tell her nothing about anyone else. None of this is run.
part of restrictions

// Two stores may differ in anything else: other people's briefings, facts that she doesn't hold,
// deals, documents and lists. She's sent the same.
pub proof fn she_sees_only_what_holds_her(a: State, b: State, analyst: AnalystId, today: Date) {
  require a.analysts.row(analyst) is not none, b.analysts.row(analyst) is not none
  require terms.hold_her_alike(a, b, analyst)
  claim if standing(a, analyst, today, shows_facts: false) returns first {
    if standing(b, analyst, today, shows_facts: false) returns second { first == second }
  }

  if standing(a, analyst, today, shows_facts: false) returns first {
    if standing(b, analyst, today, shows_facts: false) returns second {
      one_standing(a, b, analyst, today, first, second)
    }
  }
}

// What `standing` claims, when she asks about herself.
spec fn is_own_standing(state: State, analyst: AnalystId, today: Date, shown: Standing) -> Bool {
  terms.is_right_outlook(state, analyst, none, today, shown.outlook, shown.expected_release)
    and shown.restrictions.map(it => it.company).strictly_sorted((x, y) => x < y)
    and (every company: CompanyCode {
      terms.is_restricted(state, analyst, company)
        == any line in shown.restrictions { line.company == company }
    })
    and every line in shown.restrictions {
      is_right_restriction(state, analyst, today, false, line)
    }
}

proof fn one_standing(
  a: State,
  b: State,
  analyst: AnalystId,
  today: Date,
  first: Standing,
  second: Standing,
) {
  require terms.hold_her_alike(a, b, analyst)
  require is_own_standing(a, analyst, today, first), is_own_standing(b, analyst, today, second)
  claim first == second

  (xs, ys) = (first.restrictions, second.restrictions)
  same_members_sorted(xs.map(it => it.company), ys.map(it => it.company), (x, y) => x < y)
  prove every i in 0..xs.size { xs[i] == ys[i] } by {
    (x, y) = (xs[i], ys[i])
    one_outlook(
      a,
      b,
      analyst,
      [x.company],
      today,
      x.outlook,
      x.expected_release,
      y.outlook,
      y.expected_release,
    )
  }

  one_outlook(
    a, b, analyst, none, today, first.outlook, first.expected_release, second.outlook,
    second.expected_release,
  )
}

proof fn one_outlook(
  a: State,
  b: State,
  analyst: AnalystId,
  companies: List<CompanyCode>?,
  today: Date,
  outlook_a: Outlook,
  release_a: Date?,
  outlook_b: Outlook,
  release_b: Date?,
) {
  require terms.hold_her_alike(a, b, analyst)
  require terms.is_right_outlook(a, analyst, companies, today, outlook_a, release_a)
  require terms.is_right_outlook(b, analyst, companies, today, outlook_b, release_b)
  claim outlook_a == outlook_b and release_a == release_b

  prove every fact: FactId {
    terms.keeps_from(a, analyst, companies, fact) == terms.keeps_from(b, analyst, companies, fact)
  }
}
