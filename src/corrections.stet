// Taking back what was recorded by mistake. What was left out needs no correction, since it can be
// recorded late.
import error
import json { Json }
import server/http { Request, Response, Staff }
import ./listing { Listing, Paging }
import ./records { AnalystId, BriefingId, ClearanceId, Correction, FactId, FactIds, Note, Stamp }
import ./routes
import ./state { database, stamp, State }

pub fn add_routes(edit router: http.Router<Text>) {
  routes.write(edit router, "POST /briefings/:briefing/corrections", strike)
  routes.read(edit router, "GET /briefings/:briefing/corrections", list_strikes)
  routes.write(edit router, "POST /clearances/:clearance/corrections", withdraw)
  routes.read(edit router, "GET /clearances/:clearance/corrections", list_withdrawals)
}

fn not_in_record() -> error.Error {
  error.bad_request("The record doesn't say that.", code: "not_in_record")
}

fn already_corrected() -> error.Error {
  error.conflict("That has already been corrected.", code: "already_corrected")
}

// The analyst wasn't told these facts at this briefing.
pub data Strike is Json { analyst: AnalystId, facts: FactIds, reason: Note }

pub fn strike(
  caller: Staff<Text>,
  request: Request,
  briefing: BriefingId,
  new: Strike,
) -> Response {
  claim before State.add_strike(_, key, _) {
    key.0 == briefing and key.1 == new.analyst and new.facts.has(key.2)
  }

  database.write(request, caller, (state, tx) => {
    record = error.found(state.briefings.get(briefing))
    if record.document is not none {
      fail error.conflict("She opened the document herself.", code: "was_read")
    }

    if not record.analysts.has(new.analyst) { fail not_in_record() }
    for fact in Set.of(new.facts) {
      key = (briefing, new.analyst, fact)
      if not record.facts.has(fact) { fail not_in_record() }
      if state.strikes.has(key) { fail already_corrected() }
      state.add_strike(key, Correction { reason: new.reason, recorded: stamp(tx) })
    }

    http.empty(204)
  })
}

// This announcement or declaration shouldn't have named these facts.
data Withdrawal is Json { facts: FactIds, reason: Note }

fn withdraw(
  caller: Staff<Text>,
  request: Request,
  clearance: ClearanceId,
  new: Withdrawal,
) -> Response {
  database.write(request, caller, (state, tx) => {
    record = error.found(state.clearances.get(clearance))
    for fact in Set.of(new.facts) {
      key = (clearance, fact)
      if not record.facts.has(fact) { fail not_in_record() }
      if state.withdrawals.has(key) { fail already_corrected() }
      state.withdrawals.insert(key, Correction { reason: new.reason, recorded: stamp(tx) })
    }

    http.empty(204)
  })
}

data CorrectionView is Json { analyst: AnalystId?, fact: FactId, reason: Text, recorded: Stamp }

fn view(analyst: AnalystId?, fact: FactId, correction: Correction) -> CorrectionView {
  CorrectionView { analyst, fact, reason: correction.reason, recorded: correction.recorded }
}

fn list_strikes(
  _: Staff<Text>,
  request: Request,
  briefing: BriefingId,
  paging: Paging,
) -> Listing<CorrectionView> {
  database.read(request, state => {
    _ = error.found(state.briefings.get(briefing))
    rows = state.strikes.all().under(briefing)
    Listing(rows.page(paging.from, paging.limit, ((_, who, fact), row) => view(who, fact, row)))
  })
}

fn list_withdrawals(
  _: Staff<Text>,
  request: Request,
  clearance: ClearanceId,
  paging: Paging,
) -> Listing<CorrectionView> {
  database.read(request, state => {
    _ = error.found(state.clearances.get(clearance))
    rows = state.withdrawals.all().under(clearance)
    Listing(rows.page(paging.from, paging.limit, ((_, fact), row) => view(none, fact, row)))
  })
}
