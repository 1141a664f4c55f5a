// The words that claims use, defined from the stored rows alone. None of this is ever run, and it
// calls none of the code that it judges.
import time { Date }
import ./records {
  AnalystId, Assignment, AssignmentId, BriefingId, ClearanceId, CompanyCode, DealId, DocumentId,
  FactId, InsideFact, Insider, Team,
}
import ./release { Outlook }
import ./state { State }

// --- Facts, and their clearances ---

pub spec fn is_fact_of(state: State, fact: FactId, deal: DealId) -> Bool {
  state.facts.row(fact) is some(row) and row.deal == deal
}

pub spec fn is_about(state: State, fact: FactId, company: CompanyCode) -> Bool {
  state.facts.row(fact) is some(row) and row.companies.has(company)
}

pub spec fn is_about_any(state: State, fact: FactId, companies: [CompanyCode]) -> Bool {
  any company in companies { is_about(state, fact, company) }
}

// This announcement or declaration names the fact, and no correction says otherwise.
pub spec fn clears(state: State, id: ClearanceId, fact: FactId) -> Bool {
  state.clearances.row(id) is some(clearance)
    and clearance.facts.has(fact)
    and state.withdrawals.row((id, fact)) is none
}

pub spec fn is_cleared(state: State, fact: FactId) -> Bool {
  any id: ClearanceId { clears(state, id, fact) }
}

pub spec fn is_cleared_at(state: State, fact: FactId, at: Moment) -> Bool {
  any id: ClearanceId {
    clears(state, id, fact) and state.clearances.row(id) is some(clearance) and clearance.at == at
  }
}

pub spec fn is_confidential_until(state: State, fact: FactId, end: Moment) -> Bool {
  every at: Moment {
    if is_cleared_at(state, fact, at) { end <= at }
  }
}

// This change adds a stale declaration.
pub spec fn declares_stale(before: State, after: State) -> Bool {
  any id: ClearanceId {
    before.clearances.row(id) is none
      and after.clearances.row(id) is some(added)
      and added.kind is :stale_declaration
  }
}

// --- Who was told what, and when ---

// This briefing names her and the fact, and no correction says otherwise.
pub spec fn tells(state: State, id: BriefingId, analyst: AnalystId, fact: FactId) -> Bool {
  state.briefings.row(id) is some(briefing)
    and briefing.analysts.has(analyst)
    and briefing.facts.has(fact)
    and state.strikes.row((id, analyst, fact)) is none
}

pub spec fn was_told(state: State, analyst: AnalystId, fact: FactId) -> Bool {
  any id: BriefingId { tells(state, id, analyst, fact) }
}

// She was told this fact at that time, whichever deal the briefing is filed under.
pub spec fn was_told_at(state: State, analyst: AnalystId, fact: FactId, at: Moment) -> Bool {
  any id: BriefingId {
    tells(state, id, analyst, fact)
      and state.briefings.row(id) is some(briefing)
      and briefing.at == at
  }
}

pub spec fn is_first_told_at(state: State, analyst: AnalystId, fact: FactId, at: Moment) -> Bool {
  was_told_at(state, analyst, fact, at) and every other: Moment {
    if was_told_at(state, analyst, fact, other) { at <= other }
  }
}

// These two are the same, but count only the briefings that are filed under this deal, as its
// insider list does.
pub spec fn was_told_in_deal_at(
  state: State,
  deal: DealId,
  analyst: AnalystId,
  fact: FactId,
  at: Moment,
) -> Bool {
  any id: BriefingId {
    tells(state, id, analyst, fact)
      and state.briefings.row(id) is some(briefing)
      and briefing.deal == deal
      and briefing.at == at
  }
}

pub spec fn is_first_told_in_deal_at(
  state: State,
  deal: DealId,
  analyst: AnalystId,
  fact: FactId,
  at: Moment,
) -> Bool {
  was_told_in_deal_at(state, deal, analyst, fact, at) and every other: Moment {
    if was_told_in_deal_at(state, deal, analyst, fact, other) { at <= other }
  }
}

// --- Restrictions ---

pub spec fn holds(state: State, analyst: AnalystId, fact: FactId) -> Bool {
  was_told(state, analyst, fact) and not is_cleared(state, fact)
}

// This change adds a clearance of the fact, or a correction which says that she wasn't told it.
pub spec fn is_released(before: State, after: State, analyst: AnalystId, fact: FactId) -> Bool {
  (any id: ClearanceId {
    before.clearances.row(id) is none and clears(after, id, fact)
  })
    or any id: BriefingId {
      tells(before, id, analyst, fact) and after.strikes.row((id, analyst, fact)) is not none
    }
}

// She holds a fact until a new clearance names it, or a new correction names her and it.
pub spec fn releases_only_by_record(before: State, after: State) -> Bool {
  every analyst: AnalystId {
    every fact: FactId {
      if holds(before, analyst, fact) {
        holds(after, analyst, fact) or is_released(before, after, analyst, fact)
      }
    }
  }
}

pub spec fn is_restricted(state: State, analyst: AnalystId, company: CompanyCode) -> Bool {
  any fact: FactId {
    holds(state, analyst, fact) and is_about(state, fact, company)
  }
}

pub spec fn is_blocked(state: State, analyst: AnalystId, companies: [CompanyCode]) -> Bool {
  any company in companies { is_restricted(state, analyst, company) }
}

// A fact of this deal restricts her on one of these companies.
pub spec fn is_restricted_by(
  state: State,
  analyst: AnalystId,
  deal: DealId,
  companies: [CompanyCode],
) -> Bool {
  opaque

  any fact: FactId {
    holds(state, analyst, fact)
      and is_fact_of(state, fact, deal)
      and is_about_any(state, fact, companies)
  }
}

// --- Release dates ---

// She holds the fact, and it's about one of `companies` unless that's none.
pub spec fn keeps_from(
  state: State,
  analyst: AnalystId,
  companies: List<CompanyCode>?,
  fact: FactId,
) -> Bool {
  holds(state, analyst, fact) and if companies is some(codes) { is_about_any(state, fact, codes) }
}

pub spec fn forecast(state: State, fact: FactId) -> Date? {
  (try state.facts.row(fact)).expected_on
}

pub spec fn is_expected_by(state: State, fact: FactId, date: Date) -> Bool {
  state.facts.row(fact) is some(row) and row.expected_on is some(day) and not day.is_after(date)
}

pub spec fn is_overdue(state: State, fact: FactId, today: Date) -> Bool {
  forecast(state, fact) is some(day) and day.is_before(today)
}

// What she should be told about her release from some companies, or from all if that's none.
// Only one outlook can be right, and only one day.
pub spec fn is_right_outlook(
  state: State,
  analyst: AnalystId,
  companies: List<CompanyCode>?,
  today: Date,
  outlook: Outlook,
  release: Date?,
) -> Bool {
  opaque
  is_late = any fact: FactId {
    keeps_from(state, analyst, companies, fact) and is_overdue(state, fact, today)
  }

  match (outlook, release) {
    (:free, none) => every fact: FactId { not keeps_from(state, analyst, companies, fact) }
    (:overdue, none) => is_late
    (:undated, none) => not is_late and any fact: FactId {
      keeps_from(state, analyst, companies, fact) and forecast(state, fact) is none
    }
    (:dated, some(date)) => not is_late
      and (every fact: FactId {
        if keeps_from(state, analyst, companies, fact) { is_expected_by(state, fact, date) }
      })
      and any fact: FactId {
        keeps_from(state, analyst, companies, fact)
          and forecast(state, fact) is some(day)
          and not day.is_before(date)
      }
    else => false
  }
}

// She holds the same facts in both stores, with the same companies and forecasts.
pub spec fn hold_her_alike(a: State, b: State, analyst: AnalystId) -> Bool {
  every fact: FactId {
    holds(a, analyst, fact) == holds(b, analyst, fact)
      and if holds(a, analyst, fact) {
        forecast(a, fact) == forecast(b, fact) and every company: CompanyCode {
          is_about(a, fact, company) == is_about(b, fact, company)
        }
      }
  }
}

// --- Members and documents ---

pub spec fn is_seated(state: State, deal: DealId, analyst: AnalystId) -> Bool {
  state.seats.row((deal, analyst)) is some(seat) and seat.joined is not none
}

pub spec fn may_open(state: State, analyst: AnalystId, id: DocumentId) -> Bool {
  state.documents.row(id) is some(document)
    and state.recalls.row(id) is none
    and is_seated(state, document.deal, analyst)
    and every fact in document.facts { was_told(state, analyst, fact) }
}

// It's on record that she read the fact in a document.
pub spec fn has_read(state: State, analyst: AnalystId, fact: FactId) -> Bool {
  any id: BriefingId {
    state.briefings.row(id) is some(briefing)
      and briefing.document is not none
      and briefing.analysts.has(analyst)
      and briefing.facts.has(fact)
  }
}

// It's on record that she opened the document, as an opening or as a reading.
pub spec fn has_opened(state: State, analyst: AnalystId, document: DocumentId) -> Bool {
  state.openings.row((document, analyst)) is not none or any id: BriefingId {
    state.briefings.row(id) is some(briefing)
      and briefing.document == document
      and briefing.analysts.has(analyst)
  }
}

// --- Insiders and their lists ---

// She was first told the fact at that time, and it hadn't been cleared before.
pub spec fn is_inside_from(state: State, analyst: AnalystId, fact: FactId, at: Moment) -> Bool {
  was_told_at(state, analyst, fact, at)
    and is_confidential_until(state, fact, at)
    and every other: Moment {
      if was_told_at(state, analyst, fact, other) { at <= other }
    }
}

// Whoever was told the fact while it was confidential had been told it by `at`.
pub spec fn has_no_insider_after(state: State, fact: FactId, at: Moment) -> Bool {
  every analyst: AnalystId {
    every told: Moment {
      if was_told_at(state, analyst, fact, told) and is_confidential_until(state, fact, told) {
        any first: Moment {
          first <= at and first <= told and was_told_at(state, analyst, fact, first)
        }
      }
    }
  }
}

// She was told the fact in this deal before `end`, and nothing had cleared it by then.
pub spec fn became_insider(
  state: State,
  deal: DealId,
  analyst: AnalystId,
  fact: FactId,
  end: Moment,
) -> Bool {
  any at: Moment {
    at < end and was_told_in_deal_at(state, deal, analyst, fact, at) and every cleared: Moment {
      if is_cleared_at(state, fact, cleared) { at <= cleared }
    }
  }
}

// Each fact that belonged on anyone's line of any date's list still does.
pub spec fn keeps_insiders(before: State, after: State) -> Bool {
  every line: (DealId, AnalystId, FactId) {
    every end: Moment {
      if became_insider(before, line.0, line.1, line.2, end) {
        became_insider(after, line.0, line.1, line.2, end)
      }
    }
  }
}

// She was first told the fact at `told_at`, before `end` and while it was confidential. It was
// first cleared at `cleared_at`, which is none unless that was before `end`.
pub spec fn is_right_line(
  state: State,
  deal: DealId,
  analyst: AnalystId,
  end: Moment,
  line: InsideFact,
) -> Bool {
  line.told_at < end
    and is_first_told_in_deal_at(state, deal, analyst, line.fact, line.told_at)
    and (if line.cleared_at is some(at) {
      line.told_at <= at < end and is_cleared_at(state, line.fact, at)
    })
    and if is_fact_of(state, line.fact, deal) {
      is_confidential_until(state, line.fact, line.cleared_at else end)
    }
}

pub spec fn is_right_entry(state: State, deal: DealId, end: Moment, listed: Insider) -> Bool {
  state.analysts.row(listed.analyst)?.name == listed.name
    and listed.facts.size > 0
    and (every line in listed.facts { is_right_line(state, deal, listed.analyst, end, line) })
    and listed.is_inside == any line in listed.facts { line.cleared_at is none }
}

pub spec fn lists(listed: Insider, analyst: AnalystId, fact: FactId) -> Bool {
  listed.analyst == analyst and any line in listed.facts { line.fact == fact }
}

pub spec fn leaves_nobody_out(state: State, deal: DealId, end: Moment, list: [Insider]) -> Bool {
  every analyst: AnalystId {
    every fact: FactId {
      if became_insider(state, deal, analyst, fact, end) {
        any listed in list { lists(listed, analyst, fact) }
      }
    }
  }
}

pub spec fn has_no_repeats(list: [Insider]) -> Bool {
  every j in 0..list.size {
    every i in 0..j { list[i].analyst != list[j].analyst }
  }
}

pub spec fn is_right_list(state: State, deal: DealId, date: Date, list: [Insider]) -> Bool {
  opaque
  end = date.start_of_day() + 24h
  leaves_nobody_out(state, deal, end, list)
    and has_no_repeats(list)
    and every listed in list { is_right_entry(state, deal, end, listed) }
}

// Each list that this change adds is right for its deal and date.
pub spec fn issues_right_lists(before: State, after: State) -> Bool {
  every key: (DealId, Date, Int) {
    if before.insider_lists.row(key) is none and after.insider_lists.row(key) is some(saved) {
      is_right_list(before, key.0, key.1, saved.insiders)
    }
  }
}

// --- Assignments ---

// The assignment is hers, and hasn't ended.
pub spec fn is_open(state: State, analyst: AnalystId, id: AssignmentId) -> Bool {
  state.assignments.row(id) is some(row) and row.analyst == analyst and row.ended is none
}

pub spec fn is_active(state: State, id: AssignmentId) -> Bool {
  state.assignments.row(id) is some(row)
    and row.ended is none
    and not is_blocked(state, row.analyst, row.companies)
}

pub spec fn is_suspended(state: State, id: AssignmentId) -> Bool {
  state.assignments.row(id) is some(row)
    and row.ended is none
    and is_blocked(state, row.analyst, row.companies)
}

pub spec fn may_assign(state: State, analyst: AnalystId, companies: [CompanyCode]) -> Bool {
  state.analysts.row(analyst)?.is_active == true
    and (every code in companies { state.companies.row(code) is not none })
    and not is_blocked(state, analyst, companies)
    and state.assignments.rows_with(it => it.open, analyst).size() < 50
}

// This change gives nobody an assignment on a company that she's restricted on.
pub spec fn gives_no_blocked_work(before: State, after: State) -> Bool {
  every id: AssignmentId {
    if before.assignments.row(id) is none and after.assignments.row(id) is some(given) {
      not is_blocked(before, given.analyst, given.companies)
    }
  }
}

// The assignment is someone else's and hasn't ended, and she could be given it afresh.
pub spec fn may_hand_over(state: State, id: AssignmentId, analyst: AnalystId) -> Bool {
  state.assignments.row(id) is some(row)
    and row.ended is none
    and row.analyst != analyst
    and may_assign(state, analyst, row.companies)
}

// `to` is the same work for someone else, and began just as `from` ended. Each names the other.
pub spec fn is_handover(state: State, from: AssignmentId, to: AssignmentId) -> Bool {
  state.assignments.row(from) is some(first)
    and first.ended is some(ending)
    and ending.handed_to == to
    and state.assignments.row(to) is some(next)
    and next.handed_from == from
    and next.analyst != first.analyst
    and next.title == first.title
    and next.companies == first.companies
    and next.recorded == ending.recorded
}

// At that moment the assignment was running, and she held this fact about one of its companies.
pub spec fn works_inside(state: State, work: Assignment, fact: FactId, at: Moment) -> Bool {
  work.recorded.at <= at
    and (if work.ended is some(ending) { at < ending.recorded.at })
    and is_about_any(state, fact, work.companies)
    and (any told: Moment { told <= at and was_told_at(state, work.analyst, fact, told) })
    and every cleared: Moment {
      if is_cleared_at(state, fact, cleared) { at < cleared }
    }
}

// --- What a briefing would cost ---

// A briefing on the `chosen` facts of the deal, or on all if none is chosen, would restrict someone
// on this company.
pub spec fn is_at_stake(
  state: State,
  deal: DealId,
  chosen: [FactId],
  company: CompanyCode,
) -> Bool {
  any fact: FactId {
    is_fact_of(state, fact, deal)
      and (chosen.size == 0 or chosen.has(fact))
      and not is_cleared(state, fact)
      and is_about(state, fact, company)
  }
}

// She's active and isn't on the deal, and is in `team` unless that's none.
pub spec fn is_available(state: State, deal: DealId, team: Team?, analyst: AnalystId) -> Bool {
  state.analysts.row(analyst) is some(row)
    and row.is_active
    and not is_seated(state, deal, analyst)
    and if team is some(wanted) { row.team == wanted }
}

pub spec fn is_team_restricted(state: State, team: Team, company: CompanyCode) -> Bool {
  any analyst: AnalystId {
    state.analysts.row(analyst) is some(row)
      and row.is_active
      and row.team == team
      and is_restricted(state, analyst, company)
  }
}

// How many of these companies she isn't restricted on.
pub spec fn new_to_analyst(state: State, analyst: AnalystId, companies: [CompanyCode]) -> Int {
  range_list(0, companies.size).count(i => not is_restricted(state, analyst, companies[i]))
}

pub spec fn new_to_team(state: State, team: Team, companies: [CompanyCode]) -> Int {
  range_list(0, companies.size).count(i => not is_team_restricted(state, team, companies[i]))
}

// It's an active assignment of hers, on one of these companies.
pub spec fn is_at_risk(
  state: State,
  analyst: AnalystId,
  companies: [CompanyCode],
  id: AssignmentId,
) -> Bool {
  is_active(state, id)
    and state.assignments.row(id) is some(row)
    and row.analyst == analyst
    and any code in row.companies { companies.has(code) }
}

pub spec fn would_suspend(state: State, analyst: AnalystId, companies: [CompanyCode]) -> Int {
  opaque
  state.assignments.contents().keys().filter(id => is_at_risk(state, analyst, companies, id)).size
}

// --- What's true of every store ---

// Whoever is on a deal is an active analyst, and the deal hasn't been abandoned.
pub spec fn has_live_seats(state: State) -> Bool {
  every key: (DealId, AnalystId) {
    if is_seated(state, key.0, key.1) {
      state.deals.row(key.0) is some(deal)
        and deal.abandoned is none
        and state.analysts.row(key.1) is some(analyst)
        and analyst.is_active
    }
  }
}

// Whoever has an assignment that hasn't ended is an active analyst.
pub spec fn has_live_assignments(state: State) -> Bool {
  every id: AssignmentId {
    if state.assignments.row(id) is some(row) and row.ended is none {
      state.analysts.row(row.analyst) is some(analyst) and analyst.is_active
    }
  }
}

// Work that was handed over went to somebody, and didn't stay with the one who had it.
pub spec fn has_whole_handovers(state: State) -> Bool {
  every id: AssignmentId {
    if state.assignments.row(id) is some(row) {
      (if row.ended?.handed_to is some(to) { is_handover(state, id, to) })
        and if row.handed_from is some(from) { is_handover(state, from, id) }
    }
  }
}

// Each briefing and each document has only facts of its own deal.
pub spec fn is_filed_by_deal(state: State) -> Bool {
  (every id: BriefingId {
    if state.briefings.row(id) is some(briefing) {
      every fact in briefing.facts { is_fact_of(state, fact, briefing.deal) }
    }
  })
    and every id: DocumentId {
      if state.documents.row(id) is some(document) {
        every fact in document.facts { is_fact_of(state, fact, document.deal) }
      }
    }
}

// Each correction is of a record that exists, and isn't a reading.
pub spec fn has_sound_corrections(state: State) -> Bool {
  (every key: (BriefingId, AnalystId, FactId) {
    if state.strikes.row(key) is not none {
      state.briefings.row(key.0) is some(briefing) and briefing.document is none
    }
  })
    and every key: (ClearanceId, FactId) {
      if state.withdrawals.row(key) is not none { state.clearances.row(key.0) is not none }
    }
}

// state.stet proves that a new store is valid, and that every change keeps it so.
pub spec fn is_valid(state: State) -> Bool {
  has_live_seats(state)
    and has_live_assignments(state)
    and has_whole_handovers(state)
    and is_filed_by_deal(state)
    and has_sound_corrections(state)
}
