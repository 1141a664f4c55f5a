// Who has opened each document.
import error
import json { Json }
import server/http { Request, Staff }
import server/store
import ./listing { Listing, Paging }
import ./records { AnalystId, BriefingId, DocumentId }
import ./routes
import ./state { database, State }
import ./terms

pub fn add_routes(edit router: http.Router<Text>) {
  routes.read(edit router, "GET /documents/:document/readers", list)
}

// The stored openings, along with those of this document that an earlier release recorded only as a
// reading. A reading is only ever saved at a first opening, so its time is the one to give.
fn openings_with_readings(
  state: State,
  document: DocumentId,
) -> store.Table<(DocumentId, AnalystId), Moment> {
  claim every analyst: AnalystId {
    (result.row((document, analyst)) is not none) == terms.has_opened(state, analyst, document)
  }

  readings = state.briefings.all_with_key(it => it.document, document).to_list()
  var found = copy state.openings
  for done, (_, reading) in readings {
    invariant every analyst: AnalystId {
      (found.row((document, analyst)) is not none)
        == (state.openings.row((document, analyst)) is not none
          or any i in 0..done { readings[i].1.analysts.has(analyst) })
    }

    for analyst in reading.analysts { found.put((document, analyst), reading.at) }
  }

  found
}

data Reader is Json { analyst: AnalystId, at: Moment }

fn readers_of(state: State, document: DocumentId, paging: Paging) -> Listing<Reader> {
  claim every reader in result.items { terms.has_opened(state, reader.analyst, document) }

  rows = openings_with_readings(state, document).all().under(document)
  Listing(rows.page(paging.from, paging.limit, ((_, analyst), at) => Reader { analyst, at }))
}

fn list(_: Staff<Text>, request: Request, document: DocumentId, paging: Paging) -> Listing<Reader> {
  database.read(request, state => {
    _ = error.found(state.documents.get(document))
    readers_of(state, document, paging)
  })
}
