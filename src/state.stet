// The stored tables, and the rules that every change to them has to pass.
import error
import time { Date }
import server/private_rows { Private }
import server/saved_state { Tx }
import server/store
import ./records {
  Analyst, AnalystId, Assignment, AssignmentId, Briefing, BriefingId, Clearance, ClearanceId,
  Company, CompanyCode, Contents, Correction, Deal, DealId, Document, DocumentId, Fact, FactId,
  InsiderList, Recall, Seat, Stamp, Tally,
}
import ./terms

// The account role of compliance staff. Analysts have 0.
pub const compliance_role = 1

pub data FactIndexes { deal: store.Index<DealId>, company: store.Index<CompanyCode> }

FactIndexes is store.Indexes<FactId, Fact> {
  fn add_keys(edit self, _id: FactId, fact: Fact) {
    claim every id: DealId { @deal.has(id) == ((old @deal).has(id) or id == fact.deal) }
    claim every code: CompanyCode {
      @company.has(code) == ((old @company).has(code) or fact.companies.has(code))
    }

    @deal.add(fact.deal)
    for code in fact.companies { @company.add(code) }
  }
}

pub data BriefingIndexes {
  deal: store.Index<DealId>,
  analyst: store.Index<AnalystId>,
  fact: store.Index<FactId>,
  deal_and_analyst: store.Index<(DealId, AnalystId)>,
  document: store.Index<DocumentId>,
}

BriefingIndexes is store.Indexes<BriefingId, Briefing> {
  fn add_keys(edit self, _id: BriefingId, briefing: Briefing) {
    claim every id: DealId {
      @deal.has(id) == ((old @deal).has(id) or id == briefing.deal)
    }

    claim every id: AnalystId {
      @analyst.has(id) == ((old @analyst).has(id) or briefing.analysts.has(id))
    }

    claim every id: FactId {
      @fact.has(id) == ((old @fact).has(id) or briefing.facts.has(id))
    }

    claim every key: (DealId, AnalystId) {
      @deal_and_analyst.has(key)
        == ((old @deal_and_analyst).has(key)
          or (key.0 == briefing.deal and briefing.analysts.has(key.1)))
    }

    claim every id: DocumentId {
      @document.has(id) == ((old @document).has(id) or briefing.document == id)
    }

    @deal.add_amount(briefing.deal, briefing.tellings())
    if briefing.document is some(id) { @document.add(id) }
    for id in briefing.facts { @fact.add(id) }
    for id in briefing.analysts {
      @analyst.add(id)
      @deal_and_analyst.add((briefing.deal, id))
    }
  }
}

pub data ClearanceIndexes { fact: store.Index<FactId> }

ClearanceIndexes is store.Indexes<ClearanceId, Clearance> {
  fn add_keys(edit self, _id: ClearanceId, clearance: Clearance) {
    claim every id: FactId {
      @fact.has(id) == ((old @fact).has(id) or clearance.facts.has(id))
    }

    for id in clearance.facts { @fact.add(id) }
  }
}

pub data SeatIndexes { analyst: store.Index<AnalystId> }

SeatIndexes is store.Indexes<(DealId, AnalystId), Seat> {
  fn add_keys(edit self, key: (DealId, AnalystId), _seat: Seat) { @analyst.add(key.1) }
}

pub data DocumentIndexes { deal: store.Index<DealId> }

DocumentIndexes is store.Indexes<DocumentId, Document> {
  fn add_keys(edit self, _id: DocumentId, document: Document) { @deal.add(document.deal) }
}

pub data CodeIndexes { officer: store.Index<Text> }

CodeIndexes is store.Indexes<Text, Stamp> {
  fn add_keys(edit self, _account: Text, made: Stamp) { @officer.add(made.by) }
}

pub data AssignmentIndexes {
  analyst: store.Index<AnalystId>,
  company: store.Index<CompanyCode>,
  open: store.Index<AnalystId>,  // just those that haven't ended
}

AssignmentIndexes is store.Indexes<AssignmentId, Assignment> {
  fn add_keys(edit self, _id: AssignmentId, assignment: Assignment) {
    claim every id: AnalystId {
      @analyst.has(id) == ((old @analyst).has(id) or id == assignment.analyst)
    }

    claim every code: CompanyCode {
      @company.has(code) == ((old @company).has(code) or assignment.companies.has(code))
    }

    claim every id: AnalystId {
      @open.has(id)
        == ((old @open).has(id) or (id == assignment.analyst and assignment.ended is none))
    }

    @analyst.add(assignment.analyst)
    for code in assignment.companies { @company.add(code) }
    if assignment.ended is none { @open.add(assignment.analyst) }
  }
}

pub type State {
  pub companies: store.Table<CompanyCode, Company> = store.Table(),
  pub analysts: store.Table<AnalystId, Analyst> = store.Table(),
  pub deals: store.Table<DealId, Deal> = store.Table(),
  pub facts: store.Table<FactId, Fact, store.InMemory, FactIndexes> = store.Table(),
  pub briefings: store.Table<BriefingId, Briefing, store.InMemory, BriefingIndexes> = store.Table(),
  pub readonly clearances: store.Table<ClearanceId, Clearance, store.InMemory, ClearanceIndexes> =
    store.Table(),
  // An analyst wasn't told a fact at a briefing.
  pub readonly strikes: store.Table<(BriefingId, AnalystId, FactId), Correction> = store.Table(),
  // A clearance shouldn't have named a fact.
  pub withdrawals: store.Table<(ClearanceId, FactId), Correction> = store.Table(),
  pub seats: store.Table<(DealId, AnalystId), Seat, store.InMemory, SeatIndexes> = store.Table(),
  pub documents: store.Table<DocumentId, Document, store.InMemory, DocumentIndexes> = store.Table(),
  pub contents: store.Table<DocumentId, Private<Contents>> = store.Table(),
  pub recalls: store.Table<DocumentId, Recall> = store.Table(),
  // When she first opened it. Earlier releases saved none of these, and only their readings tell.
  pub openings: store.Table<(DocumentId, AnalystId), Moment> = store.Table(),
  // By deal, date and version.
  pub insider_lists: store.Table<(DealId, Date, Int), InsiderList> = store.Table(),
  // Who made each account's latest invitation or reset code.
  pub codes: store.Table<Text, Stamp, store.InMemory, CodeIndexes> = store.Table(),
  // Saves counting a large deal's briefings again for each new one.
  pub tallies: store.Table<DealId, Tally> = store.Table(),
  pub assignments: store.Table<AssignmentId, Assignment, store.InMemory, AssignmentIndexes> =
    store.Table(),
}

pub State is store.Tables

// These two are the only ways to release anyone, and main.stet says which routes may call them.
pub fn State.add_clearance(edit self, id: ClearanceId, clearance: Clearance) {
  @clearances.insert(id, clearance)
}

pub fn State.add_strike(edit self, key: (BriefingId, AnalystId, FactId), correction: Correction) {
  @strikes.insert(key, correction)
}

pub spec fn State.differs_only_in_seats(self, before: State) -> Bool {
  identical(self, State { ..before, seats: @seats })
}

pub spec fn State.differs_only_in_assignments(self, before: State) -> Bool {
  identical(self, State { ..before, assignments: @assignments })
}

pub spec fn State.differs_only_in_briefings_and_openings(self, before: State) -> Bool {
  identical(self, State { ..before, briefings: @briefings, openings: @openings })
}

// Those of her assignments that haven't ended, oldest first.
pub fn State.open_assignments(self, analyst: AnalystId) -> List<(AssignmentId, Assignment)> {
  claim result.all_distinct(row => row.0)
  claim result.is_empty() == every id: AssignmentId { not terms.is_open(self, analyst, id) }
  claim every row in result {
    @assignments.row(row.0) == some(row.1) and terms.is_open(self, analyst, row.0)
  }

  claim every id: AssignmentId {
    if terms.is_open(self, analyst, id) {
      any row in result { row.0 == id }
    }
  }

  @assignments.all_with_key(it => it.open, analyst).to_list()
}

pub const database = saved_state.Database<State>.new()

pub fn stamp(tx: Tx) -> Stamp { Stamp { by: tx.user_id, at: tx.now } }

// When an event happened, which is now unless the request says that it was earlier.
pub fn event_time(tx: Tx, given: Moment?) -> Moment {
  // Whatever the clock said, of which `tx.now` has only the whole milliseconds, a time that had
  // passed by then is accepted.
  claim every clock: Moment {
    if clock.ms() == tx.now.ms() and given is some(at) and at.ms() >= time.min_millis {
      succeeds or at > clock
    }
  }

  // Nothing is dated after it was recorded, and only a time in this millisecond is changed.
  claim if succeeds {
    result <= tx.now and (result == (given else tx.now) or given?.ms() == result.ms())
  }

  claim if succeeds and given is some(at) and at <= tx.now { result == at }

  at = given else return tx.now
  if at.ms() > tx.now.ms() {
    fail error.bad_request("That time hasn't come yet.", code: "in_future")
  }

  // An offset can move a time to before the year 0, which RFC 3339 can't write.
  if at.ms() < time.min_millis { fail error.bad_request("That time is too early.") }
  min(at, tx.now)
}

fn State.is_live(self, id: DealId) -> Bool {
  @deals.get(id) is some(deal) and deal.abandoned is none
}

fn State.is_active(self, id: AnalystId) -> Bool { @analysts.get(id)?.is_active == true }

fn State.are_facts_of(self, ids: [FactId], deal: DealId) -> Bool {
  claim result == every id in ids { terms.is_fact_of(self, id, deal) }

  ids.all(id => @facts.get(id)?.deal == deal)
}

fn are_vacant(seats: [((DealId, AnalystId), Seat)]) -> Bool {
  seats.all(((_, seat)) => seat.joined is none)
}

// This change ends `from`, and at that moment starts the same work for someone else as `to`.
fn hands_over(before: State, after: State, from: AssignmentId, to: AssignmentId) -> Bool {
  was = before.assignments.get(from) else return false
  ending = after.assignments.get(from)?.ended else return false
  next = after.assignments.get(to) else return false
  was.ended is none
    and not before.assignments.has(to)
    and ending.handed_to == to
    and next.analyst != was.analyst
    and next
      == Assignment { ..was, analyst: next.analyst, recorded: ending.recorded, handed_from: from }
}

pub proof fn new_state_is_valid() { claim terms.is_valid(State {}) }

pub State is saved_state.Stored {
  keeps_members = true

  fn rules(before: State, after: State, edit tx: Tx) {
    // A new table won't compile until it's listed here.
    State {
      companies,
      analysts,
      deals,
      facts,
      briefings,
      clearances,
      strikes,
      withdrawals,
      seats,
      documents,
      contents,
      recalls,
      openings,
      insider_lists,
      codes,
      tallies,
      assignments,
    } = after

    is_compliance = tx.role >= compliance_role
    by_compliance = companies.all_changes(before.companies, (_, _, _) => is_compliance)
      and analysts.all_changes(before.analysts, (_, _, _) => is_compliance)
      and deals.all_changes(before.deals, (_, _, _) => is_compliance)
      and facts.all_changes(before.facts, (_, _, _) => is_compliance)
      and clearances.all_changes(before.clearances, (_, _, _) => is_compliance)
      and strikes.all_changes(before.strikes, (_, _, _) => is_compliance)
      and withdrawals.all_changes(before.withdrawals, (_, _, _) => is_compliance)
      and seats.all_changes(before.seats, (_, _, _) => is_compliance)
      and documents.all_changes(before.documents, (_, _, _) => is_compliance)
      and contents.all_changes(before.contents, (_, _, _) => is_compliance)
      and recalls.all_changes(before.recalls, (_, _, _) => is_compliance)
      and insider_lists.all_changes(before.insider_lists, (_, _, _) => is_compliance)
      and codes.all_changes(before.codes, (_, _, _) => is_compliance)
      and tallies.all_changes(before.tallies, (_, _, _) => is_compliance)
      and assignments.all_changes(before.assignments, (_, _, _) => is_compliance)
      and openings.all_changes(before.openings, ((_, analyst), _, _) => {
        analyst == AnalystId(tx.user_id)
      })
      and briefings.all_changes(before.briefings, (_, _, added) => {
        is_compliance or (added is some(briefing) and briefing.is_reading_by(AnalystId(tx.user_id)))
      })

    kept_by_compliance = tx.keeps_rule("only compliance staff keep the records", by_compliance)
    proved require kept_by_compliance

    // Taking a company off a fact would release everyone who knows it.
    facts_are_fixed = facts.all_changes(before.facts, (_, old_fact, new_fact) => {
      was = old_fact else return true
      new_fact is some(now) and now == Fact { ..was, expected_on: now.expected_on }
    })

    kept_facts_are_fixed = tx.keeps_rule("only a fact's forecast can change", facts_are_fixed)
    proved require kept_facts_are_fixed

    only_grows = briefings.all_old_rows(before.briefings, _ => false)
      and clearances.all_old_rows(before.clearances, _ => false)
      and strikes.all_old_rows(before.strikes, _ => false)
      and withdrawals.all_old_rows(before.withdrawals, _ => false)
      and documents.all_old_rows(before.documents, _ => false)
      and contents.all_old_rows(before.contents, _ => false)
      and recalls.all_old_rows(before.recalls, _ => false)
      and openings.all_old_rows(before.openings, _ => false)
      and insider_lists.all_old_rows(before.insider_lists, _ => false)
    kept_only_grows = tx.keeps_rule("history is never changed or removed", only_grows)
    proved require kept_only_grows

    readings_stand = strikes.all_changes(before.strikes, ((id, _, _), _, _) => {
      briefings.get(id) is some(briefing) and briefing.document is none
    })

    kept_readings_stand = tx.keeps_rule("a reading can't be corrected away", readings_stand)
    proved require kept_readings_stand

    // So abandoning a deal, leaving it, disabling an account, moving a forecast or recalling a
    // document releases nobody.
    may_release = not clearances.all_changes(before.clearances, (_, _, _) => false)
      or not strikes.all_changes(before.strikes, (_, _, _) => false)
    stands_alone = deals.all_changes(before.deals, (_, _, _) => not may_release)
      and seats.all_changes(before.seats, (_, _, _) => not may_release)
      and analysts.all_changes(before.analysts, (_, _, _) => not may_release)
      and facts.all_changes(before.facts, (_, _, _) => not may_release)
      and recalls.all_changes(before.recalls, (_, _, _) => not may_release)
    kept_stands_alone = tx.keeps_rule("a release is never a side effect", stands_alone)
    proved require kept_stands_alone

    nothing_is_undone = analysts.all_changes(before.analysts, (_, _, now) => now is not none)
      and deals.all_changes(before.deals, (_, was, now) => {
        now is some(deal) and (was?.abandoned is none or deal.abandoned == was?.abandoned)
      })

    kept_nothing_is_undone =
      tx.keeps_rule("analysts, deals and abandonments are kept", nothing_is_undone)
    proved require kept_nothing_is_undone

    // This can be broken by joining a deal, or by abandoning it or disabling her while she's on it.
    seats_are_live = seats.all_changes(before.seats, ((deal, analyst), _, seat) => {
      seat?.joined is none or (after.is_live(deal) and after.is_active(analyst))
    })
      and deals.all_changes(before.deals, (id, _, _) => {
        after.is_live(id) or are_vacant(seats.all().under(id).to_list())
      })
      and analysts.all_changes(before.analysts, (id, _, _) => {
        after.is_active(id)
          or not before.is_active(id)
          or are_vacant(seats.all_with_key(it => it.analyst, id).to_list())
      })

    kept_seats_are_live =
      tx.keeps_rule("only active analysts are on deals, and only on live ones", seats_are_live)
    proved require kept_seats_are_live

    work_is_kept = assignments.all_changes(before.assignments, (_, old_row, new_row) => {
      was = old_row else return true
      was.ended is none and new_row is some(now) and now == Assignment { ..was, ended: now.ended }
    })

    kept_work_is_kept =
      tx.keeps_rule("an assignment can only be ended, and only once", work_is_kept)
    proved require kept_work_is_kept

    // Each link is saved along with the other, and the rule above keeps both from changing.
    handovers_are_whole = assignments.all_changes(before.assignments, (id, old_row, new_row) => {
      now = new_row else return true
      if now.ended?.handed_to is some(to) and not hands_over(before, after, id, to) { return false }
      from = now.handed_from else return true
      old_row is not none or hands_over(before, after, from, id)
    })

    kept_handovers_are_whole =
      tx.keeps_rule("a handover is saved whole or not at all", handovers_are_whole)
    proved require kept_handovers_are_whole

    work_is_live = assignments.all_changes(before.assignments, (_, _, row) => {
      assignment = row else return true
      assignment.ended is not none or after.is_active(assignment.analyst)
    })
      and analysts.all_changes(before.analysts, (id, _, _) => {
        after.is_active(id) or not before.is_active(id) or after.open_assignments(id).is_empty()
      })

    kept_work_is_live = tx.keeps_rule("only active analysts have open assignments", work_is_live)
    proved require kept_work_is_live

    // Restrictions and insider lists are worked out from these tables, or kept in them.
    knowledge_is_same = briefings.all_changes(before.briefings, (_, _, _) => false)
      and not may_release
      and withdrawals.all_changes(before.withdrawals, (_, _, _) => false)
      and facts.all_changes(before.facts, (_, _, _) => false)
      and insider_lists.all_changes(before.insider_lists, (_, _, _) => false)
    work_is_apart = assignments.all_changes(before.assignments, (_, _, _) => knowledge_is_same)
    kept_work_is_apart =
      tx.keeps_rule("an assignment changes no restriction or insider list", work_is_apart)
    proved require kept_work_is_apart

    // An insider list only reads its own deal's briefings, so it would miss one filed elsewhere.
    is_filed_right = briefings.all_changes(before.briefings, (_, _, added) => {
      briefing = added else return true
      after.are_facts_of(briefing.facts, briefing.deal)
    })
      and documents.all_changes(before.documents, (_, _, added) => {
        document = added else return true
        after.are_facts_of(document.facts, document.deal)
      })

    tx.guard_rule("a briefing or a document has only its own deal's facts", is_filed_right)

    if not tx.skips_proof {
      proved require if terms.has_live_seats(before) { terms.has_live_seats(after) }
      proved require if terms.has_live_assignments(before) { terms.has_live_assignments(after) }
      proved require if terms.has_whole_handovers(before) { terms.has_whole_handovers(after) }
      proved require if terms.has_sound_corrections(before) { terms.has_sound_corrections(after) }
      proved require if terms.is_filed_by_deal(before) {
        is_filed_right and terms.is_filed_by_deal(after)
      }

      // This fails if `is_valid` gains a part that has no line above.
      proved require if terms.is_valid(before) { terms.is_valid(after) }

      // She holds a fact until a new clearance names it, or a new correction names her and it.
      proved require every analyst: AnalystId {
        every fact: FactId {
          if terms.holds(before, analyst, fact) {
            terms.holds(after, analyst, fact) or terms.is_released(before, after, analyst, fact)
          }
        }
      }

      // Declaring a fact stale takes nobody off a list, whatever the clock says.
      proved require if terms.is_valid(before) and terms.declares_stale(before, after) {
        terms.keeps_insiders(before, after)
      }

      // Nobody is given an assignment on a company that she's restricted on.
      proved require every id: AssignmentId {
        if before.assignments.row(id) is none and assignments.row(id) is some(given) {
          not terms.is_blocked(before, given.analyst, given.companies)
        }
      }

      // A new list is right for its deal and date. To check that would mean working it out twice.
      proved require every key: (DealId, Date, Int) {
        if before.insider_lists.row(key) is none and insider_lists.row(key) is some(saved) {
          terms.is_right_list(before, key.0, key.1, saved.insiders)
        }
      }
    }
  }
}
