// The stored tables, and the rules that every change to them has to pass.
import server/saved_state { Tx }
import server/store
import ./records { Analyst, AnalystId, Company, CompanyCode }

// The account role of compliance staff. Analysts have 0.
pub const compliance_role = 1

pub type State {
  pub companies: store.Table<CompanyCode, Company> = store.Table(),
  pub analysts: store.Table<AnalystId, Analyst> = store.Table(),
}

pub State is store.Tables

pub const database = saved_state.Database<State>.new()

pub State is saved_state.Stored {
  keeps_members = true

  fn rules(before: State, after: State, edit tx: Tx) {
    // A new table won't compile until it's listed here.
    State { companies, analysts } = after

    is_compliance = tx.role >= compliance_role
    by_compliance = companies.all_changes(before.companies, (_, _, _) => is_compliance)
      and analysts.all_changes(before.analysts, (_, _, _) => is_compliance)
    tx.guard_rule("only compliance staff keep the records", by_compliance)
  }
}
