// The active assignments that a briefing would suspend. The companies `at_stake` are those that it
// would restrict its analysts on.
import ./groups
import ./records { AnalystId, Assignment, AssignmentId, CompanyCode }
import ./state { State }
import ./statuses
import ./terms

// What a briefing of all these analysts would suspend, oldest first.
pub fn at_risk(
  state: State,
  analysts: [AnalystId],
  at_stake: Set<CompanyCode>,
) -> List<AssignmentId> {
  claim every id: AssignmentId {
    result.has(id)
      == (state.assignments.row(id) is some(row)
        and analysts.has(row.analyst)
        and terms.is_at_risk(state, row.analyst, at_stake.keys(), id))
  }

  work = active_work(state, Set.of(analysts).keys(), at_stake)
  var found = List<AssignmentId>()
  for _, ids in work {
    invariant every id: AssignmentId {
      found.has(id)
        == any analyst: AnalystId { lists(work, analyst, id) and not _rest.has(analyst) }
    }

    found.extend(ids)
  }

  found.sorted_by(id => Str(id))
}

// How many of each one's assignments a briefing would suspend. One who's left out has none.
pub fn count_at_risk(
  state: State,
  analysts: [AnalystId],
  at_stake: [CompanyCode],
) -> Map<AnalystId, Int> {
  claim every analyst in analysts {
    (result.get(analyst) else 0) == terms.would_suspend(state, analyst, at_stake)
  }

  work = active_work(state, analysts, Set.of(at_stake))
  prove every analyst in analysts {
    (work.get(analyst) else []).size == terms.would_suspend(state, analyst, at_stake)
  } by {
    counts_each_once(state, analyst, at_stake, work.get(analyst) else [])
  }

  var counts = Map<AnalystId, Int>()
  for analyst, ids in work {
    invariant every other: AnalystId {
      counts.get(other) == if _rest.has(other) { none } else { work.get(other)?.size }
    }

    counts[analyst] = ids.size
  }

  counts
}

// Some of each analyst's assignments. Everyone's whole rows could outgrow a request's memory.
type Work = Map<AnalystId, List<AssignmentId>>

spec fn lists(work: Work, analyst: AnalystId, id: AssignmentId) -> Bool {
  work.get(analyst) is some(ids) and ids.has(id)
}

spec fn has_no_repeats(work: Work) -> Bool {
  every _, ids in work { ids.all_distinct(id => id) }
}

// Their active assignments on the companies at stake.
fn active_work(state: State, analysts: [AnalystId], at_stake: Set<CompanyCode>) -> Work {
  claim has_no_repeats(result)
  claim every analyst: AnalystId {
    every id: AssignmentId {
      lists(result, analyst, id)
        == (analysts.has(analyst) and terms.is_at_risk(state, analyst, at_stake.keys(), id))
    }
  }

  (open, companies) = open_work(state, analysts, at_stake)
  restricted = groups.restricted_among(state, open.keys(), companies)
  var active = Work()
  for analyst, ids in open {
    invariant has_no_repeats(active)
    invariant every other: AnalystId {
      every id: AssignmentId {
        lists(active, other, id)
          == (lists(open, other, id) and not _rest.has(other) and terms.is_active(state, id))
      }
    }

    prove every id in ids {
      state.assignments.row(id) is some(row)
        and statuses.is_right_about(state, row, restricted[analyst])
    }

    active[analyst] = active_among(state, ids, restricted[analyst])
  }

  active
}

// Their open assignments on the companies at stake, and all the companies that those are on.
fn open_work(
  state: State,
  analysts: [AnalystId],
  at_stake: Set<CompanyCode>,
) -> (Work, Set<CompanyCode>) {
  claim has_no_repeats(result.0)
  claim every analyst: AnalystId {
    every id: AssignmentId {
      lists(result.0, analyst, id)
        == (analysts.has(analyst) and is_work_on(state, analyst, at_stake, id))
    }
  }

  claim every analyst: AnalystId {
    every id: AssignmentId {
      if lists(result.0, analyst, id) and state.assignments.row(id) is some(row) {
        every code in row.companies { result.1.has(code) }
      }
    }
  }

  var work = Work(), companies = Set<CompanyCode>()
  for analyst in analysts {
    rows = work_on(state, analyst, at_stake)
    if rows.is_empty() { continue }  // So her past doesn't have to be read.
    work[analyst] = rows.map(row => row.0)
    companies.extend(companies_in(rows))
  }

  (work, companies)
}

// It's an open assignment of hers, on one of these companies.
spec fn is_work_on(
  state: State,
  analyst: AnalystId,
  at_stake: Set<CompanyCode>,
  id: AssignmentId,
) -> Bool {
  terms.is_open(state, analyst, id)
    and state.assignments.row(id) is some(row)
    and any code in row.companies { at_stake.keys().has(code) }
}

fn work_on(
  state: State,
  analyst: AnalystId,
  at_stake: Set<CompanyCode>,
) -> List<(AssignmentId, Assignment)> {
  claim result.all_distinct(row => row.0)
  claim every row in result {
    state.assignments.row(row.0) == some(row.1) and is_work_on(state, analyst, at_stake, row.0)
  }

  claim every id: AssignmentId {
    if is_work_on(state, analyst, at_stake, id) {
      any row in result { row.0 == id }
    }
  }

  state.open_assignments(analyst).filter(row => row.1.companies.any(code => at_stake.has(code)))
}

fn companies_in(rows: [(AssignmentId, Assignment)]) -> List<CompanyCode> {
  claim every row in rows {
    every code in row.1.companies { result.has(code) }
  }

  rows.flat_map(row => row.1.companies)
}

fn active_among(
  state: State,
  ids: [AssignmentId],
  restricted: Set<CompanyCode>,
) -> List<AssignmentId> {
  claim if ids.all_distinct(id => id) { result.all_distinct(id => id) }
  claim every id in result { ids.has(id) }
  claim every id in ids {
    if state.assignments.row(id) is some(row) and statuses.is_right_about(state, row, restricted) {
      result.has(id) == terms.is_active(state, id)
    }
  }

  ids.filter(id => {
    state.assignments.read(id, row => statuses.status_of(row, restricted)) is some(:active)
  })
}

proof fn counts_each_once(
  state: State,
  analyst: AnalystId,
  companies: [CompanyCode],
  found: [AssignmentId],
) {
  require found.all_distinct(id => id)
  require every id: AssignmentId {
    found.has(id) == terms.is_at_risk(state, analyst, companies, id)
  }

  claim found.size == terms.would_suspend(state, analyst, companies)

  all = state.assignments.contents()
    .keys()
    .filter(id => terms.is_at_risk(state, analyst, companies, id))
  pigeonhole(found, id => id, all)
  pigeonhole(all, id => id, found)
}
