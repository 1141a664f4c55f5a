// A bank's record of which analyst has been told which confidential fact. NOTES.md lists the rules
// that must always hold, and AGENTS.md says where things are. The modules that `add_routes` calls
// each have one part of the API. The others store the data, work out answers from it, or have the
// terms and lemmas that the proofs use.

import cores
import settings
import system
import server/auth
import server/config
import server/http
import server/members
import server/password_reset
import server/private_rows
import server/saved_state
import ./accounts
import ./analysts
import ./assignment_lists
import ./assignments
import ./availability
import ./briefings
import ./clearances
import ./companies
import ./corrections
import ./deals
import ./documents
import ./facts
import ./guarantees
import ./handovers
import ./insider_lists
import ./overlaps
import ./readers
import ./restrictions
import ./seats
import ./state { compliance_role, database, State }
import ./suggestions

// A document's contents can only be read for compliance staff, or for an analyst who may open it.
claim never uses private_rows.read_as except [documents.show, documents.read_as_analyst]

// Any other caller might send the contents and drop the record of the reading.
claim never uses documents.read_as_analyst except [documents.open]

// Only these routes can release anyone, and each claims that it saves just what its request names.
claim never uses State.add_clearance except [clearances.announce, clearances.declare_stale]
claim never uses State.add_strike except [corrections.strike]

// So nobody stays on a deal once her account is disabled.
claim never uses members.disable except [accounts.shut_out]

// So it's on record who made each code, and disabling that officer can end it.
claim never uses password_reset.invite_by_hand except [accounts.hand_out]

fn add_routes(edit router: http.Router<Text>) {
  // Every other route is for compliance staff alone. One that's added here needs a scene in
  // privacy.tests.
  claim before http.Router.adds(_, route, _) {
    route.entry is :staff
      or route.text is "POST /login" | "POST /logout" | "POST /password" | "GET /healthz"
      or route.text is "GET /me/restrictions" | "GET /me/documents" | "GET /me/assignments"
        | "POST /documents/:document/open"
  }

  accounts.add_routes(edit router)
  analysts.add_routes(edit router)
  companies.add_routes(edit router)
  deals.add_routes(edit router)
  facts.add_routes(edit router)
  briefings.add_routes(edit router)
  clearances.add_routes(edit router)
  corrections.add_routes(edit router)
  restrictions.add_routes(edit router)
  seats.add_routes(edit router)
  documents.add_routes(edit router)
  readers.add_routes(edit router)
  insider_lists.add_routes(edit router)
  suggestions.add_routes(edit router)
  assignments.add_routes(edit router)
  assignment_lists.add_routes(edit router)
  handovers.add_routes(edit router)
  availability.add_routes(edit router)
  overlaps.add_routes(edit router)
  router.health("/healthz", () => true)
}

fn sign_in(request: http.SignInRequest) -> auth.SignIn<Text> {
  members.identify_caller(request, database.members())
}

pub fn main() {
  system.private_file_modes()  // so that this machine's other users can't read what it saves
  host = settings.host("HOST") else "127.0.0.1"
  port = settings.port("PORT") else 8080
  http_config = http.Config { max_body: 65_536, staff_role: compliance_role }

  // Check the settings first, since opening the data may upgrade it, and that can't be undone.
  http_config.validate(host)
  with saved_state.Store = database.open() {
    members.add_admin_from_env("ADMIN_NAME", "ADMIN_PASSWORD", database, role: compliance_role)
    cores.each(config.core_count(port), _ => {
      http.serve(
        host,
        port,
        http_config,
        sign_in,
        http.coded_errors,
        add_routes,
        store: database.upkeep(),
      )
    })
  }
}
