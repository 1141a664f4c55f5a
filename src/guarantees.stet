// What the other claims add up to, in any store that the routes can have made. None of this is run.
import time { Date }
import ./records { AnalystId, BriefingId, CompanyCode, DealId, FactId, Insider }
import ./state { State }
import ./terms

// No correction can release her from a fact that she has read. Only a clearance can.
pub proof fn a_reader_stays_restricted(
  state: State,
  analyst: AnalystId,
  fact: FactId,
  company: CompanyCode,
) {
  require terms.is_valid(state), terms.has_read(state, analyst, fact)
  require terms.is_about(state, fact, company), not terms.is_cleared(state, fact)
  claim terms.is_restricted(state, analyst, company)
}

// If any briefing told her a fact of the deal by the list's date, and the fact was still
// confidential at the end of that day, then the list shows her as inside.
pub proof fn an_insider_is_shown_as_inside(
  state: State,
  deal: DealId,
  date: Date,
  list: [Insider],
  id: BriefingId,
  analyst: AnalystId,
  fact: FactId,
) {
  require terms.is_valid(state), terms.is_right_list(state, deal, date, list)
  require terms.is_fact_of(state, fact, deal), terms.tells(state, id, analyst, fact)
  require state.briefings.row(id) is some(briefing) and briefing.at < date.start_of_day() + 24h
  require terms.is_confidential_until(state, fact, date.start_of_day() + 24h)
  claim any listed in list { terms.lists(listed, analyst, fact) and listed.is_inside }
}
