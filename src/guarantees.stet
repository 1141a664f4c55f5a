// What the other claims add up to, in any store that the routes can have made. None of this is run.
import time { Date }
import ./assignments { AssignmentView }
import ./records { AnalystId, BriefingId, CompanyCode, DealId, FactId, Insider }
import ./release { Outlook }
import ./state { State }
import ./terms

// She's never called free while she holds a fact, or promised a day that's too early. That goes for
// her release from some companies, and from all of them if that's none.
pub proof fn no_release_is_promised_early(
  state: State,
  analyst: AnalystId,
  companies: List<CompanyCode>?,
  today: Date,
  outlook: Outlook,
  expected_release: Date?,
) {
  require terms.is_right_outlook(state, analyst, companies, today, outlook, expected_release)
  claim (outlook is :free)
    == every fact: FactId { not terms.keeps_from(state, analyst, companies, fact) }
  claim if expected_release is some(date) {
    not date.is_before(today) and every fact: FactId {
      if terms.keeps_from(state, analyst, companies, fact) {
        terms.is_expected_by(state, fact, date)
      }
    }
  }

  // So no company in her list of restrictions is called free.
  claim if companies is some(codes) and terms.is_blocked(state, analyst, codes) {
    outlook is not :free
  }
}

// She's never shown as working on a company while she holds a fact about it.
pub proof fn no_insider_is_shown_at_work(
  state: State,
  today: Date,
  shown: AssignmentView,
  fact: FactId,
) {
  require assignments.is_right(state, today, shown), shown.status is :active
  claim not (terms.holds(state, shown.analyst, fact)
    and terms.is_about_any(state, fact, shown.companies))
}

// No correction can release her from a fact that she has read. Only a clearance can.
pub proof fn a_reader_stays_restricted(
  state: State,
  analyst: AnalystId,
  fact: FactId,
  company: CompanyCode,
) {
  require terms.is_valid(state), terms.has_read(state, analyst, fact)
  require terms.is_about(state, fact, company), not terms.is_cleared(state, fact)
  claim terms.is_restricted(state, analyst, company)
}

// If any briefing told her a fact of the deal by the list's date, and the fact was still
// confidential at the end of that day, then the list shows her as inside.
pub proof fn an_insider_is_shown_as_inside(
  state: State,
  deal: DealId,
  date: Date,
  list: [Insider],
  id: BriefingId,
  analyst: AnalystId,
  fact: FactId,
) {
  require terms.is_valid(state), terms.is_right_list(state, deal, date, list)
  require terms.is_fact_of(state, fact, deal), terms.tells(state, id, analyst, fact)
  require state.briefings.row(id) is some(briefing) and briefing.at < date.start_of_day() + 24h
  require terms.is_confidential_until(state, fact, date.start_of_day() + 24h)
  claim any listed in list { terms.lists(listed, analyst, fact) and listed.is_inside }
}
