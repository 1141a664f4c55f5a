// The words that claims use, defined from the stored rows alone. None of this is ever run, and it
// calls none of the code that it judges.
import time { Date }
import ./records { AnalystId, BriefingId, ClearanceId, CompanyCode, DealId, FactId }
import ./state { State }

// This briefing names her and the fact, and no correction says otherwise.
pub spec fn tells(state: State, id: BriefingId, analyst: AnalystId, fact: FactId) -> Bool {
  state.briefings.row(id) is some(briefing)
    and briefing.analysts.has(analyst)
    and briefing.facts.has(fact)
    and state.strikes.row((id, analyst, fact)) is none
}

pub spec fn was_told(state: State, analyst: AnalystId, fact: FactId) -> Bool {
  any id: BriefingId { tells(state, id, analyst, fact) }
}

// This announcement or declaration names the fact, and no correction says otherwise.
pub spec fn clears(state: State, id: ClearanceId, fact: FactId) -> Bool {
  state.clearances.row(id) is some(clearance)
    and clearance.facts.has(fact)
    and state.withdrawals.row((id, fact)) is none
}

pub spec fn is_cleared(state: State, fact: FactId) -> Bool {
  any id: ClearanceId { clears(state, id, fact) }
}

pub spec fn holds(state: State, analyst: AnalystId, fact: FactId) -> Bool {
  was_told(state, analyst, fact) and not is_cleared(state, fact)
}

pub spec fn is_about(state: State, fact: FactId, company: CompanyCode) -> Bool {
  state.facts.row(fact) is some(row) and row.companies.has(company)
}

pub spec fn is_restricted(state: State, analyst: AnalystId, company: CompanyCode) -> Bool {
  any fact: FactId {
    holds(state, analyst, fact) and is_about(state, fact, company)
  }
}

pub spec fn is_expected_by(state: State, fact: FactId, date: Date) -> Bool {
  state.facts.row(fact) is some(row) and row.expected_on is some(day) and not day.is_after(date)
}

pub spec fn is_seated(state: State, deal: DealId, analyst: AnalystId) -> Bool {
  state.seats.row((deal, analyst)) is some(seat) and seat.joined is not none
}

pub spec fn is_cleared_at(state: State, fact: FactId, at: Moment) -> Bool {
  any id: ClearanceId {
    clears(state, id, fact) and state.clearances.row(id) is some(clearance) and clearance.at == at
  }
}

// She was told this fact at that time, at one of this deal's briefings.
pub spec fn was_told_at(
  state: State,
  deal: DealId,
  analyst: AnalystId,
  fact: FactId,
  at: Moment,
) -> Bool {
  any id: BriefingId {
    tells(state, id, analyst, fact)
      and state.briefings.row(id) is some(briefing)
      and briefing.deal == deal
      and briefing.at == at
  }
}

// The same, before `end`, and nothing had cleared the fact by then.
pub spec fn became_insider(
  state: State,
  deal: DealId,
  analyst: AnalystId,
  fact: FactId,
  end: Moment,
) -> Bool {
  any at: Moment {
    at < end and was_told_at(state, deal, analyst, fact, at) and every cleared: Moment {
      if is_cleared_at(state, fact, cleared) { at <= cleared }
    }
  }
}
