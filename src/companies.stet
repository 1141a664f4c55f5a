// The register of companies that facts can be about.
import error
import json { Json }
import server/http { Created, Reply, Request, Response, Staff }
import ./listing { Listing, Paging }
import ./records { Company, CompanyCode, Name }
import ./routes
import ./state { database, State }

pub fn add_routes(edit router: http.Router<Text>) {
  routes.write(edit router, "POST /companies", register)
  routes.read(edit router, "GET /companies", list)
}

data CompanyView is Json { code: CompanyCode, name: Name }

fn register(caller: Staff<Text>, request: Request, new: CompanyView) -> Response {
  database.write(request, caller, (state, _) => {
    if state.companies.has(new.code) {
      fail error.conflict("Another company has that code.", code: "taken")
    }

    state.companies.insert(new.code, Company { name: new.name })
    Created(new).respond()
  })
}

fn list(_: Staff<Text>, request: Request, paging: Paging) -> Listing<CompanyView> {
  database.read(request, state => {
    rows = state.companies.all()
    Listing(rows.page(paging.from, paging.limit, (code, row) => CompanyView {
      code,
      name: row.name,
    }))
  })
}

pub fn check_registered(state: State, codes: [CompanyCode]) {
  if not codes.all(code => state.companies.has(code)) {
    fail error.bad_request("Register each company first.", code: "unknown_company")
  }
}
