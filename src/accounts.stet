// Accounts and logging in. Nobody signs up by themselves: compliance staff hand each person a code,
// with which they choose a password.
import error
import json { Json }
import client/new_token { NewToken }
import server/account
import server/auth
import server/http { Anyone, NoLimit, Request, Response, SignedIn, Staff }
import server/members
import server/password_reset
import server/saved_state { Draft, Tx }
import server/verbs { Verbs }
import ./assignments
import ./listing { Listing, Paging }
import ./records { AnalystId, AssignmentId, DealId, Ending }
import ./routes
import ./seats
import ./state { compliance_role, database, stamp, State }
import ./terms

pub fn add_routes(edit router: http.Router<Text>) {
  router.write("POST /logout", log_out)
  routes.write(edit router, "POST /officers", add_officer)
  routes.read(edit router, "GET /accounts", list)
  routes.write(edit router, "POST /accounts/:id/reset", reset)
  routes.write(edit router, "POST /accounts/:id/disable", disable)
  routes.write(edit router, "POST /accounts/:id/enable", enable)

  // These hash a password, so they get a longer time limit.
  router.with(members.slow, group => {
    group.write("POST /login", log_in)
    group.write("POST /password", choose_password)
  })
}

// server/members limits the rate of this route and the next.
fn log_in(_: Anyone<NoLimit>, request: Request) -> Response {
  members.log_in_by_name(request, database)
}

data NewPassword is Json { code: Text, password: account.Password }

fn choose_password(_: Anyone<NoLimit>, request: Request, new: NewPassword) -> Response {
  password_reset.finish(request, new.code, new.password, database, (Draft { state, tx }, owner) => {
    // The officer who made a code has seen it, so it mustn't outlast their own access. It's checked
    // here so that disabling them stays a small change, however many they've made.
    if state.codes.get(owner.id) is some(made) and tx.members.get(made.by)?.disabled == true {
      fail error.new(403, code: "bad_code")
    }

    http.empty(204)
  })
}

fn log_out(caller: SignedIn<Text>, request: Request) -> Response {
  members.log_out(request, caller, database)
}

// Officers are equals, and each may manage the others' accounts. `members.as_staff` only covers
// those of a lower role.
fn as_officer(tx: Tx) -> members.Permission {
  require tx.role >= compliance_role

  members.allowed_by_app()
}

// Lets whoever has `code` choose this login's password, and returns the id of its account.
pub fn hand_out(edit state: State, edit tx: Tx, login: Str, code: NewToken) -> Text {
  id = password_reset.invite_by_hand(edit tx, login, code, as_officer(tx), database).id
  state.codes.put(id, stamp(tx))
  id
}

// Adds an account that has no password yet, and returns its id.
pub fn invite(edit state: State, edit tx: Tx, login: Str, code: NewToken) -> Text {
  // The library would treat this as inviting the same person again.
  if tx.members.any_by_name(login) is not none {
    fail error.conflict("Someone has that login.", code: "taken")
  }

  hand_out(edit state, edit tx, login, code)
}

data NewOfficer is Json { login: Text }
data Invited is Json { id: Text }

fn add_officer(caller: Staff<Text>, request: Request, new: NewOfficer) -> Response {
  code = auth.new_token()
  response = database.write(request, caller, (state, tx) => {
    id = invite(edit state, edit tx, new.login, code)
    members.set_role(edit tx, id, compliance_role, as_officer(tx), database)
    http.json_of(201, Invited { id })
  })

  response.with_token("code", code)
}

data AccountView is Json { id: Text, login: Text, is_officer: Bool, is_disabled: Bool }

fn list(_: Staff<Text>, paging: Paging) -> Listing<AccountView> {
  page = database.members().list(paging.from, paging.limit)
  items = page.items.map(member => AccountView {
    id: member.id,
    login: member.name,
    is_officer: member.role >= compliance_role,
    is_disabled: member.disabled,
  })

  Listing { items, next: page.next }
}

// An officer can't reset or disable their own account, so one of them can always get in.
fn other_account(tx: Tx, id: Str) -> members.Member {
  if id == tx.user_id {
    fail error.conflict("Ask another officer.", code: "own_account")
  }

  error.found(tx.members.get(id))
}

// Replaces a forgotten password or an expired code. Without this, the person would need a second
// account, which wouldn't have her restrictions.
fn reset(caller: Staff<Text>, request: Request, id: Str) -> Response {
  code = auth.new_token()
  response = database.write(request, caller, (state, tx) => {
    member = other_account(tx, id)
    if member.disabled {
      fail error.conflict("Enable the account first.", code: "disabled")
    }

    members.set_password(edit tx, id, members.no_password(), as_officer(tx), database)
    _ = hand_out(edit state, edit tx, member.name, code)
    http.json_of(200, Invited { id })
  })

  response.with_token("code", code)
}

// Disables an account, takes its analyst off every deal and ends her assignments.
pub fn shut_out(edit state: State, edit tx: Tx, id: Str) {
  claim if succeeds {
    state.analysts.row(AnalystId(id))?.is_active != true
      and every deal: DealId { not terms.is_seated(state, deal, AnalystId(id)) }
  }

  claim if succeeds {
    every work: AssignmentId { not terms.is_open(state, AnalystId(id), work) }
  }

  members.disable(edit tx, id, as_officer(tx), database)
  _ = state.analysts.update(AnalystId(id), analyst => { analyst.is_active = false })
  held = state.seats.all_with_key(it => it.analyst, AnalystId(id)).keys()
  seats.leave_all(edit state, held, stamp(tx))
  ending = Ending { reason: "Account disabled", recorded: stamp(tx) }
  assignments.end_all(edit state, AnalystId(id), ending)
}

fn disable(caller: Staff<Text>, request: Request, id: Str) -> Response {
  database.write(request, caller, (state, tx) => {
    _ = other_account(tx, id)
    shut_out(edit state, edit tx, id)
    http.empty(204)
  })
}

// So that enabling an officer doesn't bring back the codes that they made before.
fn end_codes_made_by(state: State, edit tx: Tx, officer: Str) {
  for id in state.codes.all_with_key(it => it.officer, officer).keys() {
    // Signing someone out everywhere ends their code too.
    if tx.members.get(id)?.invited == true {
      members.end_sessions(edit tx, id, as_officer(tx), database)
    }
  }
}

fn enable(caller: Staff<Text>, request: Request, id: Str) -> Response {
  database.write(request, caller, (state, tx) => {
    if other_account(tx, id).disabled { end_codes_made_by(state, edit tx, id) }
    members.enable(edit tx, id, as_officer(tx), database)
    _ = state.analysts.update(AnalystId(id), analyst => { analyst.is_active = true })
    http.empty(204)
  })
}
