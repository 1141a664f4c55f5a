// Passing an assignment to a colleague.
import error
import json { Json }
import time
import server/http { Request, Response, Staff }
import ./assignments { open_assignment, refreshed, refusal_to_give, view }
import ./records { AnalystId, Assignment, AssignmentId, Ending, Note, Stamp }
import ./routes
import ./state { database, stamp, State }
import ./terms

pub fn add_routes(edit router: http.Router<Text>) {
  routes.write(edit router, "POST /assignments/:assignment/handover", hand_over)
}

data Handover is Json { analyst: AnalystId, reason: Note }

// Ends `from`, and starts `to` in its place.
fn save(
  edit state: State,
  from: AssignmentId,
  to: AssignmentId,
  new: Handover,
  now: Stamp,
) -> Response {
  claim state.differs_only_in_assignments(old state)
  claim if terms.may_hand_over(old state, from, new.analyst) {
    succeeds
      and result.status == 201
      and terms.is_handover(state, from, to)
      and terms.is_open(state, new.analyst, to)
      and state.assignments.row(from)?.ended
        == some(Ending { reason: new.reason, recorded: now, handed_to: to })
  } else {
    identical(state, old state) and (fails or result.status == 409)
  }

  claim every other: AssignmentId {
    if other != from and other != to {
      state.assignments.row(other) == (old state).assignments.row(other)
    }
  }

  Handover { analyst, reason } = new
  today = time.date(now.at)
  was = open_assignment(state, from)
  if was.analyst == analyst {
    fail error.conflict("The assignment is hers already.", code: "same_analyst")
  }

  if refusal_to_give(state, analyst, was.companies, today) is some(refusal) { return refusal }
  ending = Ending { reason, recorded: now, handed_to: to }
  state.assignments.put(from, Assignment { ..was, ended: ending })
  state.assignments.insert(to, Assignment { ..was, analyst, recorded: now, handed_from: from })
  http.json_of(201, view(state, to, today))
}

fn hand_over(
  caller: Staff<Text>,
  request: Request,
  assignment: AssignmentId,
  new: Handover,
) -> Response {
  response = database.write(request, caller, (state, tx) => {
    save(edit state, assignment, AssignmentId(tx.new_id()), new, stamp(tx))
  })

  refreshed(caller, request, response)
}
