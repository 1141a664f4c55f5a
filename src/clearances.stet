// The two ways that a fact stops being confidential: it's announced, or declared stale.
import error
import json { Json }
import server/http { Request, Response, Staff }
import server/saved_state { Tx }
import ./backdating { FirstTelling }
import ./listing { Listing, Paging }
import ./records { Clearance, ClearanceId, ClearanceKind, FactId, FactIds, Note, Stamp }
import ./refusals
import ./routes
import ./state { database, event_time, stamp, State }
import ./terms

pub fn add_routes(edit router: http.Router<Text>) {
  // Checking a date can mean reading all of a full deal's briefings.
  router.with(http.Options { cpu: 10s }, group => {
    routes.write(edit group, "POST /announcements", announce)
    routes.write(edit group, "POST /stale-declarations", declare_stale)
  })

  routes.read(edit router, "GET /facts/:fact/clearances", list)
}

data ClearanceView is Json {
  id: ClearanceId,
  kind: ClearanceKind,
  facts: FactIds,
  note: Text,
  at: Moment,
  recorded: Stamp,
  corrections: Int,
}

fn view(state: State, id: ClearanceId, clearance: Clearance) -> ClearanceView {
  Clearance { kind, facts, note, at, recorded } = clearance
  ClearanceView {
    id,
    kind,
    facts,
    note,
    at,
    recorded,
    corrections: state.withdrawals.count_under(id),
  }
}

fn check_facts(state: State, ids: [FactId]) {
  if not ids.all(id => state.facts.has(id)) {
    fail error.bad_request("One of those isn't a fact.", code: "unknown_fact")
  }
}

// A fact may be cleared again, since a full announcement often repeats a partial one.
fn save(edit state: State, edit tx: Tx, clearance: Clearance) -> Response {
  claim fails == any fact in clearance.facts { (old state).facts.row(fact) is none }
  claim if succeeds and terms.is_valid(old state) {
    every fact in clearance.facts { terms.is_cleared(state, fact) }
  }

  // It changes nothing for a fact that it doesn't name.
  claim every fact: FactId {
    clearance.facts.has(fact) or terms.is_cleared(state, fact) == terms.is_cleared(old state, fact)
  }

  check_facts(state, clearance.facts)
  id = ClearanceId(tx.new_id())
  state.add_clearance(id, clearance)
  http.json_of(201, view(state, id, clearance))
}

pub data Announcement is Json {
  facts: FactIds,
  source: Note,
  at: Moment? = none,
  confirm_date: Bool = false,
}

fn announced_before_told(state: State, told: FirstTelling) -> Response {
  name = state.analysts.get(told.analyst)?.name else panic("an analyst is never removed")
  message = "{name} ({told.analyst}) was first told fact {told.fact} later, at {told.at}. "
    + "If the date is right, send it again with confirm_date."
  refusals.conflict("announced_before_told", message)
}

fn save_announcement(edit state: State, edit tx: Tx, new: Announcement) -> Response {
  claim if terms.is_valid(old state) and not new.confirm_date {
    terms.keeps_insiders(old state, state)
  }

  (at, recorded) = (event_time(tx, new.at), stamp(tx))
  check_facts(state, new.facts)
  if not new.confirm_date and backdating.insider_told_after(state, new.facts, at) is some(told) {
    return announced_before_told(state, told)
  }

  clearance = Clearance { kind: :announcement, facts: new.facts, note: new.source, at, recorded }
  response = save(edit state, edit tx, clearance)
  proof backdating.nobody_drops_off(old state, state, clearance)
  response
}

pub fn announce(caller: Staff<Text>, request: Request, new: Announcement) -> Response {
  claim before State.add_clearance(_, _, saved) {
    saved.kind is :announcement and saved.facts == new.facts
  }

  database.write(request, caller, (state, tx) => save_announcement(edit state, edit tx, new))
}

// This is the officer's own act, so it can't be backdated.
pub data StaleDeclaration is Json { facts: FactIds, reason: Note }

fn save_declaration(edit state: State, edit tx: Tx, new: StaleDeclaration) -> Response {
  claim if terms.is_valid(old state) { terms.keeps_insiders(old state, state) }

  // This is later than now only if the clock has been set back.
  at = backdating.after_every_insider(state, new.facts, tx.now)
  clearance = Clearance {
    kind: :stale_declaration,
    facts: new.facts,
    note: new.reason,
    at,
    recorded: stamp(tx),
  }

  response = save(edit state, edit tx, clearance)
  proof backdating.nobody_drops_off(old state, state, clearance)
  response
}

pub fn declare_stale(caller: Staff<Text>, request: Request, new: StaleDeclaration) -> Response {
  claim before State.add_clearance(_, _, saved) {
    saved.kind is :stale_declaration and saved.facts == new.facts
  }

  database.write(request, caller, (state, tx) => save_declaration(edit state, edit tx, new))
}

fn list(_: Staff<Text>, request: Request, fact: FactId, paging: Paging) -> Listing<ClearanceView> {
  database.read(request, state => {
    _ = error.found(state.facts.get(fact))
    rows = state.clearances.all_with_key(it => it.fact, fact)
    Listing(rows.page(paging.from, paging.limit, (id, row) => view(state, id, row)))
  })
}
