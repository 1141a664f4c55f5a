// What each rule in `State.rules` tests of a change. They run on every write, so each reads only
// the rows that changed.
import server/saved_state { Tx }
import ./records { AnalystId, Assignment, AssignmentId, DealId, Fact, FactId, Seat }
import ./state { compliance_role, State }
import ./terms

// An analyst may record only her own openings and readings.
pub fn is_by_compliance(before: State, after: State, tx: Tx) -> Bool {
  // A new table won't compile until it's listed here.
  State {
    companies,
    analysts,
    deals,
    facts,
    briefings,
    clearances,
    strikes,
    withdrawals,
    seats,
    documents,
    contents,
    recalls,
    openings,
    insider_lists,
    codes,
    tallies,
    assignments,
  } = after

  is_compliance = tx.role >= compliance_role
  companies.all_changes(before.companies, (_, _, _) => is_compliance)
    and analysts.all_changes(before.analysts, (_, _, _) => is_compliance)
    and deals.all_changes(before.deals, (_, _, _) => is_compliance)
    and facts.all_changes(before.facts, (_, _, _) => is_compliance)
    and clearances.all_changes(before.clearances, (_, _, _) => is_compliance)
    and strikes.all_changes(before.strikes, (_, _, _) => is_compliance)
    and withdrawals.all_changes(before.withdrawals, (_, _, _) => is_compliance)
    and seats.all_changes(before.seats, (_, _, _) => is_compliance)
    and documents.all_changes(before.documents, (_, _, _) => is_compliance)
    and contents.all_changes(before.contents, (_, _, _) => is_compliance)
    and recalls.all_changes(before.recalls, (_, _, _) => is_compliance)
    and insider_lists.all_changes(before.insider_lists, (_, _, _) => is_compliance)
    and codes.all_changes(before.codes, (_, _, _) => is_compliance)
    and tallies.all_changes(before.tallies, (_, _, _) => is_compliance)
    and assignments.all_changes(before.assignments, (_, _, _) => is_compliance)
    and openings.all_changes(before.openings, ((_, analyst), _, _) => {
      analyst == AnalystId(tx.user_id)
    })
    and briefings.all_changes(before.briefings, (_, _, added) => {
      is_compliance or (added is some(briefing) and briefing.is_reading_by(AnalystId(tx.user_id)))
    })
}

// Taking a company off a fact would release everyone who knows it.
pub fn facts_are_fixed(before: State, after: State) -> Bool {
  after.facts.all_changes(before.facts, (_, old_fact, new_fact) => {
    was = old_fact else return true
    new_fact is some(now) and now == Fact { ..was, expected_on: now.expected_on }
  })
}

pub fn history_only_grows(before: State, after: State) -> Bool {
  after.briefings.all_old_rows(before.briefings, _ => false)
    and after.clearances.all_old_rows(before.clearances, _ => false)
    and after.strikes.all_old_rows(before.strikes, _ => false)
    and after.withdrawals.all_old_rows(before.withdrawals, _ => false)
    and after.documents.all_old_rows(before.documents, _ => false)
    and after.contents.all_old_rows(before.contents, _ => false)
    and after.recalls.all_old_rows(before.recalls, _ => false)
    and after.openings.all_old_rows(before.openings, _ => false)
    and after.insider_lists.all_old_rows(before.insider_lists, _ => false)
}

pub fn readings_stand(before: State, after: State) -> Bool {
  after.strikes.all_changes(before.strikes, ((id, _, _), _, _) => {
    after.briefings.get(id) is some(briefing) and briefing.document is none
  })
}

// So abandoning a deal, leaving it, disabling an account, moving a forecast or recalling a document
// releases nobody.
pub fn release_stands_alone(before: State, after: State) -> Bool {
  releases = may_release(before, after)
  after.deals.all_changes(before.deals, (_, _, _) => not releases)
    and after.seats.all_changes(before.seats, (_, _, _) => not releases)
    and after.analysts.all_changes(before.analysts, (_, _, _) => not releases)
    and after.facts.all_changes(before.facts, (_, _, _) => not releases)
    and after.recalls.all_changes(before.recalls, (_, _, _) => not releases)
}

fn may_release(before: State, after: State) -> Bool {
  not after.clearances.all_changes(before.clearances, (_, _, _) => false)
    or not after.strikes.all_changes(before.strikes, (_, _, _) => false)
}

pub fn nothing_is_undone(before: State, after: State) -> Bool {
  after.analysts.all_changes(before.analysts, (_, _, now) => now is not none)
    and after.deals.all_changes(before.deals, (_, was, now) => {
      now is some(deal) and (was?.abandoned is none or deal.abandoned == was?.abandoned)
    })
}

// This can be broken by joining a deal, or by abandoning it or disabling her while she's on it.
pub fn seats_are_live(before: State, after: State) -> Bool {
  after.seats.all_changes(before.seats, ((deal, analyst), _, seat) => {
    seat?.joined is none or (is_live(after, deal) and is_active(after, analyst))
  })
    and after.deals.all_changes(before.deals, (id, _, _) => {
      is_live(after, id) or are_vacant(after.seats.all().under(id).to_list())
    })
    and after.analysts.all_changes(before.analysts, (id, _, _) => {
      is_active(after, id)
        or not is_active(before, id)
        or are_vacant(after.seats.all_with_key(it => it.analyst, id).to_list())
    })
}

fn is_live(state: State, id: DealId) -> Bool {
  state.deals.get(id) is some(deal) and deal.abandoned is none
}

fn is_active(state: State, id: AnalystId) -> Bool { state.analysts.get(id)?.is_active == true }

fn are_vacant(seats: [((DealId, AnalystId), Seat)]) -> Bool {
  seats.all(((_, seat)) => seat.joined is none)
}

pub fn work_is_kept(before: State, after: State) -> Bool {
  after.assignments.all_changes(before.assignments, (_, old_row, new_row) => {
    was = old_row else return true
    was.ended is none and new_row is some(now) and now == Assignment { ..was, ended: now.ended }
  })
}

// Each link is saved along with the other, and `work_is_kept` keeps both from changing.
pub fn handovers_are_whole(before: State, after: State) -> Bool {
  after.assignments.all_changes(before.assignments, (id, old_row, new_row) => {
    now = new_row else return true
    if now.ended?.handed_to is some(to) and not hands_over(before, after, id, to) { return false }
    from = now.handed_from else return true
    old_row is not none or hands_over(before, after, from, id)
  })
}

// This change ends `from`, and at that moment starts the same work for someone else as `to`.
fn hands_over(before: State, after: State, from: AssignmentId, to: AssignmentId) -> Bool {
  was = before.assignments.get(from) else return false
  ending = after.assignments.get(from)?.ended else return false
  next = after.assignments.get(to) else return false
  was.ended is none
    and not before.assignments.has(to)
    and ending.handed_to == to
    and next.analyst != was.analyst
    and next
      == Assignment { ..was, analyst: next.analyst, recorded: ending.recorded, handed_from: from }
}

pub fn work_is_live(before: State, after: State) -> Bool {
  after.assignments.all_changes(before.assignments, (_, _, row) => {
    assignment = row else return true
    assignment.ended is not none or is_active(after, assignment.analyst)
  })
    and after.analysts.all_changes(before.analysts, (id, _, _) => {
      is_active(after, id) or not is_active(before, id) or after.open_assignments(id).is_empty()
    })
}

pub fn work_is_apart(before: State, after: State) -> Bool {
  // Restrictions and insider lists are worked out from these tables, or kept in them.
  knowledge_is_same = after.briefings.all_changes(before.briefings, (_, _, _) => false)
    and not may_release(before, after)
    and after.withdrawals.all_changes(before.withdrawals, (_, _, _) => false)
    and after.facts.all_changes(before.facts, (_, _, _) => false)
    and after.insider_lists.all_changes(before.insider_lists, (_, _, _) => false)
  after.assignments.all_changes(before.assignments, (_, _, _) => knowledge_is_same)
}

// An insider list only reads its own deal's briefings, so it would miss one filed elsewhere.
pub fn is_filed_right(before: State, after: State) -> Bool {
  after.briefings.all_changes(before.briefings, (_, _, added) => {
    briefing = added else return true
    are_facts_of(after, briefing.facts, briefing.deal)
  })
    and after.documents.all_changes(before.documents, (_, _, added) => {
      document = added else return true
      are_facts_of(after, document.facts, document.deal)
    })
}

fn are_facts_of(state: State, ids: [FactId], deal: DealId) -> Bool {
  claim result == every id in ids { terms.is_fact_of(state, id, deal) }

  ids.all(id => state.facts.get(id)?.deal == deal)
}
