// The stored tables, and the rules that every change to them has to pass.
import error
import time { Date }
import server/private_rows { Private }
import server/saved_state { Tx }
import server/store
import ./records {
  Analyst, AnalystId, Assignment, AssignmentId, Briefing, BriefingId, Clearance, ClearanceId,
  Company, CompanyCode, Contents, Correction, Deal, DealId, Document, DocumentId, Fact, FactId,
  InsiderList, Recall, Seat, Stamp, Tally,
}
import ./state_rules {
  facts_are_fixed, handovers_are_whole, history_only_grows, is_by_compliance, is_filed_right,
  nothing_is_undone, readings_stand, release_stands_alone, seats_are_live, work_is_apart,
  work_is_kept, work_is_live,
}
import ./terms

// The account role of compliance staff. Analysts have 0.
pub const compliance_role = 1

pub data FactIndexes { deal: store.Index<DealId>, company: store.Index<CompanyCode> }

FactIndexes is store.Indexes<FactId, Fact> {
  fn add_keys(edit self, _id: FactId, fact: Fact) {
    claim every id: DealId { @deal.has(id) == ((old @deal).has(id) or id == fact.deal) }
    claim every code: CompanyCode {
      @company.has(code) == ((old @company).has(code) or fact.companies.has(code))
    }

    @deal.add(fact.deal)
    for code in fact.companies { @company.add(code) }
  }
}

pub data BriefingIndexes {
  deal: store.Index<DealId>,
  analyst: store.Index<AnalystId>,
  fact: store.Index<FactId>,
  deal_and_analyst: store.Index<(DealId, AnalystId)>,
  document: store.Index<DocumentId>,
}

BriefingIndexes is store.Indexes<BriefingId, Briefing> {
  fn add_keys(edit self, _id: BriefingId, briefing: Briefing) {
    claim every id: DealId {
      @deal.has(id) == ((old @deal).has(id) or id == briefing.deal)
    }

    claim every id: AnalystId {
      @analyst.has(id) == ((old @analyst).has(id) or briefing.analysts.has(id))
    }

    claim every id: FactId {
      @fact.has(id) == ((old @fact).has(id) or briefing.facts.has(id))
    }

    claim every key: (DealId, AnalystId) {
      @deal_and_analyst.has(key)
        == ((old @deal_and_analyst).has(key)
          or (key.0 == briefing.deal and briefing.analysts.has(key.1)))
    }

    claim every id: DocumentId {
      @document.has(id) == ((old @document).has(id) or briefing.document == id)
    }

    @deal.add_amount(briefing.deal, briefing.tellings())
    if briefing.document is some(id) { @document.add(id) }
    for id in briefing.facts { @fact.add(id) }
    for id in briefing.analysts {
      @analyst.add(id)
      @deal_and_analyst.add((briefing.deal, id))
    }
  }
}

pub data ClearanceIndexes { fact: store.Index<FactId> }

ClearanceIndexes is store.Indexes<ClearanceId, Clearance> {
  fn add_keys(edit self, _id: ClearanceId, clearance: Clearance) {
    claim every id: FactId {
      @fact.has(id) == ((old @fact).has(id) or clearance.facts.has(id))
    }

    for id in clearance.facts { @fact.add(id) }
  }
}

pub data SeatIndexes { analyst: store.Index<AnalystId> }

SeatIndexes is store.Indexes<(DealId, AnalystId), Seat> {
  fn add_keys(edit self, key: (DealId, AnalystId), _seat: Seat) { @analyst.add(key.1) }
}

pub data DocumentIndexes { deal: store.Index<DealId> }

DocumentIndexes is store.Indexes<DocumentId, Document> {
  fn add_keys(edit self, _id: DocumentId, document: Document) { @deal.add(document.deal) }
}

pub data CodeIndexes { officer: store.Index<Text> }

CodeIndexes is store.Indexes<Text, Stamp> {
  fn add_keys(edit self, _account: Text, made: Stamp) { @officer.add(made.by) }
}

pub data AssignmentIndexes {
  analyst: store.Index<AnalystId>,
  company: store.Index<CompanyCode>,
  open: store.Index<AnalystId>,  // just those that haven't ended
}

AssignmentIndexes is store.Indexes<AssignmentId, Assignment> {
  fn add_keys(edit self, _id: AssignmentId, assignment: Assignment) {
    claim every id: AnalystId {
      @analyst.has(id) == ((old @analyst).has(id) or id == assignment.analyst)
    }

    claim every code: CompanyCode {
      @company.has(code) == ((old @company).has(code) or assignment.companies.has(code))
    }

    claim every id: AnalystId {
      @open.has(id)
        == ((old @open).has(id) or (id == assignment.analyst and assignment.ended is none))
    }

    @analyst.add(assignment.analyst)
    for code in assignment.companies { @company.add(code) }
    if assignment.ended is none { @open.add(assignment.analyst) }
  }
}

pub type State {
  pub companies: store.Table<CompanyCode, Company> = store.Table(),
  pub analysts: store.Table<AnalystId, Analyst> = store.Table(),
  pub deals: store.Table<DealId, Deal> = store.Table(),
  pub facts: store.Table<FactId, Fact, store.InMemory, FactIndexes> = store.Table(),
  pub briefings: store.Table<BriefingId, Briefing, store.InMemory, BriefingIndexes> = store.Table(),
  pub readonly clearances: store.Table<ClearanceId, Clearance, store.InMemory, ClearanceIndexes> =
    store.Table(),
  // An analyst wasn't told a fact at a briefing.
  pub readonly strikes: store.Table<(BriefingId, AnalystId, FactId), Correction> = store.Table(),
  // A clearance shouldn't have named a fact.
  pub withdrawals: store.Table<(ClearanceId, FactId), Correction> = store.Table(),
  pub seats: store.Table<(DealId, AnalystId), Seat, store.InMemory, SeatIndexes> = store.Table(),
  pub documents: store.Table<DocumentId, Document, store.InMemory, DocumentIndexes> = store.Table(),
  pub contents: store.Table<DocumentId, Private<Contents>> = store.Table(),
  pub recalls: store.Table<DocumentId, Recall> = store.Table(),
  // When she first opened it. Earlier releases saved none of these, and only their readings tell.
  pub openings: store.Table<(DocumentId, AnalystId), Moment> = store.Table(),
  // By deal, date and version.
  pub insider_lists: store.Table<(DealId, Date, Int), InsiderList> = store.Table(),
  // Who made each account's latest invitation or reset code.
  pub codes: store.Table<Text, Stamp, store.InMemory, CodeIndexes> = store.Table(),
  // Saves counting a large deal's briefings again for each new one.
  pub tallies: store.Table<DealId, Tally> = store.Table(),
  pub assignments: store.Table<AssignmentId, Assignment, store.InMemory, AssignmentIndexes> =
    store.Table(),
}

pub State is store.Tables

// These two are the only ways to release anyone, and main.stet says which routes may call them.
pub fn State.add_clearance(edit self, id: ClearanceId, clearance: Clearance) {
  @clearances.insert(id, clearance)
}

pub fn State.add_strike(edit self, key: (BriefingId, AnalystId, FactId), correction: Correction) {
  @strikes.insert(key, correction)
}

pub spec fn State.differs_only_in_seats(self, before: State) -> Bool {
  identical(self, State { ..before, seats: @seats })
}

pub spec fn State.differs_only_in_assignments(self, before: State) -> Bool {
  identical(self, State { ..before, assignments: @assignments })
}

pub spec fn State.differs_only_in_briefings_and_openings(self, before: State) -> Bool {
  identical(self, State { ..before, briefings: @briefings, openings: @openings })
}

// Those of her assignments that haven't ended, oldest first.
pub fn State.open_assignments(self, analyst: AnalystId) -> List<(AssignmentId, Assignment)> {
  claim result.all_distinct(row => row.0)
  claim result.is_empty() == every id: AssignmentId { not terms.is_open(self, analyst, id) }
  claim every row in result {
    @assignments.row(row.0) == some(row.1) and terms.is_open(self, analyst, row.0)
  }

  claim every id: AssignmentId {
    if terms.is_open(self, analyst, id) {
      any row in result { row.0 == id }
    }
  }

  @assignments.all_with_key(it => it.open, analyst).to_list()
}

pub const database = saved_state.Database<State>.new()

pub fn stamp(tx: Tx) -> Stamp { Stamp { by: tx.user_id, at: tx.now } }

// When an event happened, which is now unless the request says that it was earlier.
pub fn event_time(tx: Tx, given: Moment?) -> Moment {
  // Whatever the clock said, of which `tx.now` has only the whole milliseconds, a time that had
  // passed by then is accepted.
  claim every clock: Moment {
    if clock.ms() == tx.now.ms() and given is some(at) and at.ms() >= time.min_millis {
      succeeds or at > clock
    }
  }

  // Nothing is dated after it was recorded, and only a time in this millisecond is changed.
  claim if succeeds {
    result <= tx.now and (result == (given else tx.now) or given?.ms() == result.ms())
  }

  claim if succeeds and given is some(at) and at <= tx.now { result == at }

  at = given else return tx.now
  if at.ms() > tx.now.ms() {
    fail error.bad_request("That time hasn't come yet.", code: "in_future")
  }

  // An offset can move a time to before the year 0, which RFC 3339 can't write.
  if at.ms() < time.min_millis { fail error.bad_request("That time is too early.") }
  min(at, tx.now)
}

pub proof fn new_state_is_valid() { claim terms.is_valid(State {}) }

pub State is saved_state.Stored {
  keeps_members = true

  // Each rule is checked on every write, and `proved require` shows that no route can break it.
  fn rules(before: State, after: State, edit tx: Tx) {
    kept_by_compliance =
      tx.keeps_rule("only compliance staff keep the records", is_by_compliance(before, after, tx))
    proved require kept_by_compliance

    kept_facts = tx.keeps_rule("only a fact's forecast can change", facts_are_fixed(before, after))
    proved require kept_facts

    kept_history =
      tx.keeps_rule("history is never changed or removed", history_only_grows(before, after))
    proved require kept_history

    kept_readings =
      tx.keeps_rule("a reading can't be corrected away", readings_stand(before, after))
    proved require kept_readings

    kept_releases =
      tx.keeps_rule("a release is never a side effect", release_stands_alone(before, after))
    proved require kept_releases

    kept_rows =
      tx.keeps_rule("analysts, deals and abandonments are kept", nothing_is_undone(before, after))
    proved require kept_rows

    kept_seats = tx.keeps_rule(
      "only active analysts are on deals, and only on live ones",
      seats_are_live(before, after),
    )
    proved require kept_seats

    kept_work =
      tx.keeps_rule("an assignment can only be ended, and only once", work_is_kept(before, after))
    proved require kept_work

    kept_handovers =
      tx.keeps_rule("a handover is saved whole or not at all", handovers_are_whole(before, after))
    proved require kept_handovers

    kept_live_work =
      tx.keeps_rule("only active analysts have open assignments", work_is_live(before, after))
    proved require kept_live_work

    kept_work_apart = tx.keeps_rule(
      "an assignment changes no restriction or insider list",
      work_is_apart(before, after),
    )
    proved require kept_work_apart

    // `keeps_rule` would need this proved whatever the store holds. But a reading copies its facts
    // from a stored document, so it's proved below, of a store whose documents are filed right.
    filed_right = is_filed_right(before, after)
    tx.guard_rule("a briefing or a document has only its own deal's facts", filed_right)

    // These are proved and never run. To check a list, for one, would mean working it out twice.
    if not tx.skips_proof {
      proved require if terms.has_live_seats(before) { terms.has_live_seats(after) }
      proved require if terms.has_live_assignments(before) { terms.has_live_assignments(after) }
      proved require if terms.has_whole_handovers(before) { terms.has_whole_handovers(after) }
      proved require if terms.has_sound_corrections(before) { terms.has_sound_corrections(after) }
      proved require if terms.is_filed_by_deal(before) {
        filed_right and terms.is_filed_by_deal(after)
      }

      // This fails if `is_valid` gains a part that has no line above.
      proved require if terms.is_valid(before) { terms.is_valid(after) }

      proved require terms.releases_only_by_record(before, after)
      proved require terms.gives_no_blocked_work(before, after)
      proved require terms.issues_right_lists(before, after)

      // Declaring a fact stale takes nobody off a list, whatever the clock says.
      proved require if terms.is_valid(before) and terms.declares_stale(before, after) {
        terms.keeps_insiders(before, after)
      }
    }
  }
}
