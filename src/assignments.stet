// The analysts' other work, which their restrictions keep them from.
import error
import format
import json { Json }
import time { Date }
import server/http { Request, Response, Staff }
import ./blocks { Block, block_on, is_right_block }
import ./companies { check_registered }
import ./holdings { Cache }
import ./knowledge
import ./records {
  AnalystId, Assignment, AssignmentId, CompanyCodes, Ending, FactId, max_open_assignments, Name,
  Note, Stamp,
}
import ./refusals
import ./routes
import ./state { database, stamp, State }
import ./statuses { right_status, Status, status_of }
import ./terms

pub fn add_routes(edit router: http.Router<Text>) {
  routes.write(edit router, "POST /assignments", give)
  routes.read(edit router, "GET /assignments/:assignment", show)
  routes.write(edit router, "POST /assignments/:assignment/end", end)
}

pub data EndingView is Json { reason: Text, recorded: format.Flat<Stamp> }

// The assignment that another continues, whose that was, and why it was handed over.
pub data Origin is Json { assignment: AssignmentId, analyst: AnalystId, reason: Text }

pub data AssignmentView {
  id: AssignmentId,
  analyst: AnalystId,
  title: Text,
  companies: CompanyCodes,
  recorded: Stamp,
  ended: EndingView?,
  status: Status,
  block: Block?,
  handed_from: Origin? = none,
  handed_to: AssignmentId? = none,
}

pub AssignmentView is Json { writes_null = true }

// It's the stored assignment, with the status and the block that her restrictions call for.
pub spec fn is_right(state: State, today: Date, shown: AssignmentView) -> Bool {
  state.assignments.row(shown.id) is some(row)
    and shown.analyst == row.analyst
    and shown.companies == row.companies
    and shown.status == right_status(state, row)
    and if row.ended is none {
      is_right_block(state, row.analyst, row.companies, today, shown.block)
    } else {
      shown.block is none
    }
}

pub spec fn has_right_links(state: State, shown: AssignmentView) -> Bool {
  state.assignments.row(shown.id) is some(row)
    and shown.handed_to == row.ended?.handed_to
    and shown.handed_from?.assignment == row.handed_from
    and if shown.handed_from is some(origin) {
      state.assignments.row(origin.assignment) is some(earlier)
        and origin.analyst == earlier.analyst
        and earlier.ended is some(ending)
        and origin.reason == ending.reason
    }
}

// What its analyst is shown. A handover would tell her about a colleague, and its reason may name a
// deal, so this looks as if she had been given it afresh.
pub fn own_view(state: State, id: AssignmentId, today: Date, cache: Cache) -> AssignmentView {
  proved require cache.fits(state)
  claim fails == (state.assignments.row(id) is none)
  claim if succeeds { result.id == id and is_right(state, today, result) }
  claim if succeeds { result.handed_from is none and result.handed_to is none }

  row = error.found(state.assignments.get(id))
  Assignment { analyst, title, companies, recorded, ended, .. } = row
  block = if ended is none { block_on(state, analyst, companies, today, cache) } else { none }
  AssignmentView {
    id,
    analyst,
    title,
    companies,
    recorded,
    ended: ended.map(it => EndingView { reason: it.reason, recorded: format.Flat(it.recorded) }),
    status: status_of(row, Set.of(block?.companies else [])),
    block,
  }
}

// What compliance staff are shown.
pub fn view(state: State, id: AssignmentId, today: Date, cache: Cache = Cache()) -> AssignmentView {
  proved require cache.fits(state)
  claim fails == (state.assignments.row(id) is none)
  claim if succeeds {
    result.id == id and is_right(state, today, result) and has_right_links(state, result)
  }

  row = error.found(state.assignments.get(id))
  AssignmentView {
    ..own_view(state, id, today, cache),
    handed_from: row.handed_from.map(from => origin(state, from)),
    handed_to: row.ended?.handed_to,
  }
}

fn origin(state: State, id: AssignmentId) -> Origin {
  row = state.assignments.get(id) else panic("no assignment is ever removed")
  ending = row.ended else panic("a handover ends the earlier assignment")
  Origin { assignment: id, analyst: row.analyst, reason: ending.reason }
}

fn show(_: Staff<Text>, request: Request, assignment: AssignmentId) -> AssignmentView {
  today = time.date(Clock.now())
  database.read(request, state => view(state, assignment, today))
}

data NewAssignment is Json { analyst: AnalystId, title: Name, companies: CompanyCodes }

fn save(edit state: State, id: AssignmentId, new: NewAssignment, now: Stamp) -> Response {
  claim state.differs_only_in_assignments(old state)
  claim state.assignments.differs_only_at((old state).assignments, id)
  claim if terms.may_assign(old state, new.analyst, new.companies) {
    succeeds
      and result.status == 201
      and state.assignments.row(id) == some(Assignment {
        analyst: new.analyst,
        title: new.title,
        companies: new.companies,
        recorded: now,
      })
  } else {
    state.assignments.row(id) == (old state).assignments.row(id) and (fails or result.status == 409)
  }

  NewAssignment { analyst, title, companies } = new
  today = time.date(now.at)
  if refusal_to_give(state, analyst, companies, today) is some(refusal) { return refusal }
  state.assignments.insert(id, Assignment { analyst, title, companies, recorded: now })
  http.json_of(201, view(state, id, today))
}

// Unless she may be given this work, it fails, or returns a refusal that mustn't be logged.
pub fn refusal_to_give(
  state: State,
  analyst: AnalystId,
  companies: CompanyCodes,
  today: Date,
) -> Response? {
  claim terms.may_assign(state, analyst, companies) == (succeeds and result is none)
  claim if succeeds and result is some(refusal) { refusal.status == 409 }

  person = state.analysts.get(analyst) else fail unknown_analyst()
  check_registered(state, companies)
  if not person.is_active {
    fail error.conflict("Her account is disabled.", code: "disabled")
  }

  if block_on(state, analyst, companies, today) is some(block) {
    return refusals.conflict("restricted", "She's restricted on {block.companies.join(", ")}.")
  }

  if state.assignments.count_by(it => it.open, analyst) >= max_open_assignments {
    fail error.conflict("End one of her assignments first.", code: "too_many_assignments")
  }

  none
}

pub fn unknown_analyst() -> error.Error {
  error.bad_request("That isn't an analyst.", code: "unknown_analyst")
}

fn give(caller: Staff<Text>, request: Request, new: NewAssignment) -> Response {
  response = database.write(request, caller, (state, tx) => {
    save(edit state, AssignmentId(tx.new_id()), new, stamp(tx))
  })

  refreshed(caller, request, response)
}

data Given is Json { id: AssignmentId }

// A retry's stored response says that the assignment is active, though she may have been briefed
// since.
pub fn refreshed(caller: Staff<Text>, request: Request, take response: Response) -> Response {
  if not (response.is_repeat and response.status == 201) { return response }
  body = response.bytes()?.utf8() else panic("it was JSON")
  given = json.try_decode<Given>(body) else panic("a 201 has the id")
  http.json_of(201, show(caller, request, given.id)).as_repeat()
}

// Fails if there's no such assignment, or it has ended.
pub fn open_assignment(state: State, id: AssignmentId) -> Assignment {
  assignment = error.found(state.assignments.get(id))
  if assignment.ended is not none {
    fail error.conflict("The assignment has already ended.", code: "already_ended")
  }

  assignment
}

data NewEnding is Json { reason: Note }

fn end(
  caller: Staff<Text>,
  request: Request,
  assignment: AssignmentId,
  new: NewEnding,
) -> Response {
  database.write(request, caller, (state, tx) => {
    _ = open_assignment(state, assignment)
    ending = Ending { reason: new.reason, recorded: stamp(tx) }
    _ = state.assignments.update(assignment, it => it.end(ending))
    http.json_of(200, view(state, assignment, time.date(tx.now)))
  })
}

pub fn end_all(edit state: State, analyst: AnalystId, ending: Ending) {
  claim state.differs_only_in_assignments(old state)
  claim every id: AssignmentId {
    if terms.is_open(old state, analyst, id) {
      (old state).assignments.row(id) is some(was)
        and state.assignments.row(id) == some(Assignment { ..was, ended: ending })
    } else {
      state.assignments.row(id) == (old state).assignments.row(id)
    }
  }

  ids = state.open_assignments(analyst).map(row => row.0)
  for done, id in ids {
    invariant every other: AssignmentId {
      if ids[..done].has(other) {
        (old state).assignments.row(other) is some(was)
          and state.assignments.row(other) == some(Assignment { ..was, ended: ending })
      } else {
        state.assignments.row(other) == (old state).assignments.row(other)
      }
    }

    _ = state.assignments.update(id, it => it.end(ending))
  }
}
