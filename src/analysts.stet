// The analysts, who are the people that can be briefed.
import error
import json { Json }
import server/auth
import server/http { Request, Response, Staff }
import ./accounts
import ./listing { Listing, Paging }
import ./records { Analyst, AnalystId, Name, Team }
import ./routes
import ./state { database, State }

pub fn add_routes(edit router: http.Router<Text>) {
  routes.write(edit router, "POST /analysts", add)
  routes.read(edit router, "GET /analysts", list)
  routes.write(edit router, "PUT /analysts/:analyst", update)
}

data AnalystView is Json { id: AnalystId, name: Text, team: Text, is_active: Bool }

fn view(id: AnalystId, analyst: Analyst) -> AnalystView {
  AnalystView { id, name: analyst.name, team: analyst.team, is_active: analyst.is_active }
}

data NewAnalyst is Json { login: Text, name: Name, team: Team }

fn add(caller: Staff<Text>, request: Request, new: NewAnalyst) -> Response {
  code = auth.new_token()
  response = database.write(request, caller, (state, tx) => {
    id = AnalystId(accounts.invite(edit state, edit tx, new.login, code))
    analyst = Analyst { name: new.name, team: new.team }
    state.analysts.insert(id, analyst)
    http.json_of(201, view(id, analyst))
  })

  response.with_token("code", code)
}

fn list(_: Staff<Text>, request: Request, paging: Paging) -> Listing<AnalystView> {
  database.read(request, state => {
    Listing(state.analysts.all().page(paging.from, paging.limit, (id, row) => view(id, row)))
  })
}

data Details is Json { name: Name, team: Team }

fn update(caller: Staff<Text>, request: Request, analyst: AnalystId, new: Details) -> Response {
  database.write(request, caller, (state, _) => {
    updated = Analyst { ..error.found(state.analysts.get(analyst)), name: new.name, team: new.team }
    state.analysts.put(analyst, updated)
    http.json_of(200, view(analyst, updated))
  })
}

// Teams aren't registered, so a mistyped one is told by there being nobody in it, active or not.
pub fn check_team(state: State, wanted: Team?) {
  claim fails
    == (wanted is some(team) and every id: AnalystId { state.analysts.row(id)?.team != team })

  team = wanted else return
  for row in state.analysts.all() {
    if row.value().team == team { return }
  }

  fail error.bad_request("No analyst is in that team.", code: "unknown_team")
}
