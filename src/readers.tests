import server/private_rows { Private }
import ./documents
import ./records { Briefing, Contents, Document, Seat, Stamp }
import ./state { empty_state }

const earlier = Stamp { by: "ann", at: Moment.epoch() }
const later = Stamp { by: "ann", at: Moment.epoch() + 24h }

// What an earlier release saved when Ann opened d1 and then d2, which each name only f.
fn old_data() -> State {
  var state = empty_state()
  for id in [DocumentId("d1"), "d2"] {
    state.documents.insert(id, Document {
      deal: "d",
      title: "Memo",
      facts: ["f"],
      recorded: earlier,
    })

    state.contents.insert(id, Private<Contents>.new("d", "412p"))
  }

  told = Briefing { deal: "d", analysts: ["ann"], facts: ["f"], at: earlier.at, recorded: earlier }
  state.briefings.insert("b", told)
  state.seats.insert(("d", "ann"), Seat { joined: earlier })
  state.briefings.insert("r", Briefing { ..told, document: some("d1") })
  state
}

test "of the openings that an earlier release saw, those that left a reading are listed" {
  var state = old_data()
  first = Reader { analyst: "ann", at: earlier.at }
  expect readers_of(state, "d1", Paging {}).items == [first]
  expect readers_of(state, "d2", Paging {}).items == []

  for id in [DocumentId("d1"), "d2"] {
    expect documents.read_as_analyst(edit state, "ann", id, "new", later) == "412p"
  }

  expect readers_of(state, "d1", Paging {}).items == [first]
  expect readers_of(state, "d2", Paging {}).items == [Reader { analyst: "ann", at: later.at }]
}
