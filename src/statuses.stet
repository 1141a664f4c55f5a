// An assignment's status, which isn't stored. Views, searches and briefings all decide it here.
import ./records { Assignment, CompanyCode }
import ./state { State }
import ./terms

pub type Status = active | suspended | ended

pub spec fn right_status(state: State, row: Assignment) -> Status {
  if row.ended is not none { return :ended }
  if terms.is_blocked(state, row.analyst, row.companies) { :suspended } else { :active }
}

// The set says rightly whether she's restricted on each company of this work.
pub spec fn is_right_about(state: State, work: Assignment, restricted: Set<CompanyCode>) -> Bool {
  every code in work.companies {
    restricted.has(code) == terms.is_restricted(state, work.analyst, code)
  }
}

// `restricted` has the companies that its analyst is restricted on, or just those of this work.
pub fn status_of(row: Assignment, restricted: Set<CompanyCode>) -> Status {
  claim every state: State {
    if row.ended is not none or is_right_about(state, row, restricted) {
      result == right_status(state, row)
    }
  }

  if row.ended is not none { return :ended }
  if row.companies.any(code => restricted.has(code)) { :suspended } else { :active }
}
