// Issuing insider lists. A list is only ever shown once it's saved, and a correction is a further
// version, so everything that a list has said can be read again.
import error
import format
import json { Json }
import time { Date }
import server/http { Request, Response, Staff }
import ./insiders
import ./listing { Listing, Paging }
import ./records { DealId, Insider, InsiderList, Note, Stamp }
import ./routes
import ./state { database, stamp, State }

pub fn add_routes(edit router: http.Router<Text>) {
  // A full deal's list can take more than the one second that a change usually gets. It can also
  // have 200,000 insiders, which is too many for a request's usual memory.
  router.with(http.Options { cpu: 10s, memory: 2 << 30 }, group => {
    routes.write(edit group, "POST /deals/:deal/insider-lists", issue)
    routes.read(edit group, "GET /deals/:deal/insider-lists/:date", show_latest)
    routes.read(edit group, "GET /deals/:deal/insider-lists/:date/:version", show)
  })

  routes.read(edit router, "GET /deals/:deal/insider-lists", list)
}

data Heading { date: Date, version: Int, reason: Note?, issued: Stamp }
Heading is Json { writes_null = true }

data ListView is Json {
  heading: format.Flat<Heading>,
  latest_version: Int,
  matches_records: Bool,  // false if a list that's issued now would say something else
  insiders: List<Insider>,
}

fn heading_of(date: Date, version: Int, saved: InsiderList) -> Heading {
  Heading { date, version, reason: saved.reason, issued: saved.issued }
}

// Versions count from 1, so this is 0 if no list has been issued for that date.
fn latest_version(state: State, deal: DealId, date: Date) -> Int {
  state.insider_lists.count_under((deal, date))
}

data NewList is Json { date: Date? = none, reason: Note? = none }

fn issue(caller: Staff<Text>, request: Request, deal: DealId, new: NewList) -> Response {
  database.write(request, caller, (state, tx) => {
    _ = error.found(state.deals.get(deal))
    today = time.date(tx.now)
    date = new.date else today
    if date.is_after(today) {
      fail error.bad_request("That day hasn't come yet.", code: "in_future")
    }

    found = insiders.on_date(state, deal, date)
    previous = latest_version(state, deal, date)
    if state.insider_lists.get((deal, date, previous)) is some(earlier) {
      if insiders.say_the_same(earlier.insiders, found) {
        fail error.conflict("That date's list already says this.", code: "unchanged")
      }

      if new.reason is none {
        fail error.conflict("Give a reason for correcting that date's list.", code: "reason_needed")
      }
    }

    version = previous + 1
    saved = InsiderList { insiders: found, reason: new.reason, issued: stamp(tx) }
    state.insider_lists.insert((deal, date, version), saved)
    heading = format.Flat(heading_of(date, version, saved))
    http.json_of(201, ListView {
      heading,
      latest_version: version,
      matches_records: true,
      insiders: saved.insiders,
    })
  })
}

fn list(_: Staff<Text>, request: Request, deal: DealId, paging: Paging) -> Listing<Heading> {
  database.read(request, state => {
    _ = error.found(state.deals.get(deal))
    rows = state.insider_lists.all().under(deal)
    page = rows.page(paging.from, paging.limit, ((_, date, version), saved) => {
      heading_of(date, version, saved)
    })

    Listing(page)
  })
}

fn view(state: State, deal: DealId, date: Date, version: Int) -> ListView {
  saved = error.found(state.insider_lists.get((deal, date, version)))
  ListView {
    heading: format.Flat(heading_of(date, version, saved)),
    latest_version: latest_version(state, deal, date),
    matches_records: insiders.say_the_same(saved.insiders, insiders.on_date(state, deal, date)),
    insiders: saved.insiders,
  }
}

fn show(_: Staff<Text>, request: Request, deal: DealId, date: Date, version: Int) -> ListView {
  database.read(request, state => view(state, deal, date, version))
}

fn show_latest(_: Staff<Text>, request: Request, deal: DealId, date: Date) -> ListView {
  database.read(request, state => view(state, deal, date, latest_version(state, deal, date)))
}
