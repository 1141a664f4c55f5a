// A deal's documents, and who may open them.
import error
import format
import json { Json }
import server/http { Request, Response, SignedIn, Staff }
import server/private_rows { Private }
import server/rules
import ./facts
import ./knowledge
import ./listing { Listing, Paging }
import ./records {
  AnalystId, Briefing, BriefingId, Contents, DealId, Document, DocumentId, FactId, FactIds, Name,
  Note, Recall, Stamp,
}
import ./routes
import ./seats
import ./state { database, stamp, State }
import ./terms

pub fn add_routes(edit router: http.Router<Text>) {
  // JSON's escapes can make the contents six times as long.
  router.with(http.Options { max_body: 1_600_000 }, group => {
    routes.write(edit group, "POST /deals/:deal/documents", add)
  })

  routes.read(edit router, "GET /deals/:deal/documents", list)
  routes.read(edit router, "GET /documents/:document", show)
  routes.write(edit router, "POST /documents/:document/recall", recall)
  routes.read(edit router, "GET /me/documents", list_own)
  routes.write(edit router, "POST /documents/:document/open", open)
}

data DocumentView is Json {
  id: DocumentId,
  deal: DealId,
  title: Text,
  facts: FactIds,
  recorded: Stamp,
}

data Opened is Json { contents: Text }

fn view(id: DocumentId, document: Document) -> DocumentView {
  Document { deal, title, facts: contained, recorded } = document
  DocumentView { id, deal, title, facts: contained, recorded }
}

data RecallView is Json { reason: Text, recorded: format.Flat<Stamp> }

// What compliance staff see.
data FiledView { document: format.Flat<DocumentView>, recalled: RecallView? }
FiledView is Json { writes_null = true }

fn filed_view(state: State, id: DocumentId, document: Document) -> FiledView {
  recalled = state.recalls.get(id)
    .map(it => RecallView { reason: it.reason, recorded: format.Flat(it.recorded) })
  FiledView { document: format.Flat(view(id, document)), recalled }
}

data NewDocument is Json { title: Name, facts: FactIds, contents: Contents }

fn add(caller: Staff<Text>, request: Request, deal: DealId, new: NewDocument) -> Response {
  database.write(request, caller, (state, tx) => {
    facts.check_in_deal(state, deal, new.facts)
    id = DocumentId(tx.new_id())
    document = Document { deal, title: new.title, facts: new.facts, recorded: stamp(tx) }
    state.documents.insert(id, document)
    state.contents.insert(id, Private(Str(deal), new.contents))
    http.json_of(201, filed_view(state, id, document))
  })
}

fn list(_: Staff<Text>, request: Request, deal: DealId, paging: Paging) -> Listing<FiledView> {
  database.read(request, state => {
    _ = error.found(state.deals.get(deal))
    rows = state.documents.all_with_key(it => it.deal, deal)
    Listing(rows.page(paging.from, paging.limit, (id, document) => filed_view(state, id, document)))
  })
}

data NewRecall is Json { reason: Note }

fn recall(caller: Staff<Text>, request: Request, document: DocumentId, new: NewRecall) -> Response {
  database.write(request, caller, (state, tx) => {
    tx.allow_when_full()
    filed = error.found(state.documents.get(document))
    if state.recalls.has(document) {
      fail error.conflict("The document has already been recalled.", code: "already_recalled")
    }

    state.recalls.insert(document, Recall { reason: new.reason, recorded: stamp(tx) })
    http.json_of(200, filed_view(state, document, filed))
  })
}

// Only `show` and `read_as_analyst` may call this, which a claim in main.stet checks.
fn contents_of(state: State, id: DocumentId, document: Document) -> Text {
  stored = state.contents.get(id) else panic("a document is saved with its contents")
  stored.read(private_rows.read_as(Str(document.deal))) else panic("its deal owns its contents")
}

pub fn show(_: Staff<Text>, request: Request, document: DocumentId) -> Opened {
  database.read(request, state => {
    Opened { contents: contents_of(state, document, error.found(state.documents.get(document))) }
  })
}

// Even a public fact has to be among those she was `told`, since its announcement may turn out to
// be a mistake.
fn may_open(
  state: State,
  analyst: AnalystId,
  told: Set<FactId>,
  id: DocumentId,
  document: Document,
) -> Bool {
  seats.is_on_deal(state, document.deal, analyst)
    and document.facts.all(fact => told.has(fact))
    and not state.recalls.has(id)
}

fn own_documents(state: State, analyst: AnalystId, paging: Paging) -> Listing<DocumentView> {
  claim every shown in result.items {
    terms.may_open(state, analyst, shown.id)
      and state.documents.row(shown.id) is some(document)
      and shown == view(shown.id, document)
  }

  told = knowledge.facts_told(state, analyst)
  page = state.documents.all().page(paging.from, paging.limit, (id, document) => {
    if may_open(state, analyst, told, id, document) { some(view(id, document)) } else { none }
  })

  Listing(page)
}

fn list_own(caller: SignedIn<Text>, request: Request, paging: Paging) -> Listing<DocumentView> {
  claim before own_documents(_, analyst, _) { analyst == AnalystId(caller.id) }

  database.read(request, state => own_documents(state, AnalystId(caller.id), paging))
}

// The facts that earlier documents of this deal have shown her.
fn facts_read(state: State, deal: DealId, analyst: AnalystId) -> Set<FactId> {
  claim every fact in result { terms.has_read(state, analyst, fact) }

  briefings = state.briefings.all_with_key(it => it.deal_and_analyst, (deal, analyst)).to_list()
  var found = Set<FactId>()
  for (_, briefing) in briefings {
    invariant every fact in found { terms.has_read(state, analyst, fact) }

    if briefing.document is not none { found.extend(briefing.facts) }
  }

  found
}

// Returns none if she may not open it. Facts that she reads for the first time are saved as a
// briefing, under `new_id`, so she stays restricted even if the one that let her in was a mistake.
pub fn read_as_analyst(
  edit state: State,
  analyst: AnalystId,
  id: DocumentId,
  new_id: BriefingId,
  now: Stamp,
) -> Text? {
  claim (result is not none) == terms.may_open(old state, analyst, id)
  claim if result is some(text) {
    (old state).documents.row(id) is some(opened) and text == contents_of(old state, id, opened)
  }

  claim if result is not none { terms.has_opened(state, analyst, id) }

  // Every fact that she's shown is on record as read.
  claim if result is not none and (old state).documents.row(id) is some(opened) {
    every fact in opened.facts { terms.has_read(state, analyst, fact) }
  }

  // Nothing else is recorded.
  claim state.differs_only_in_briefings_and_openings(old state)
  claim state.openings.differs_only_at((old state).openings, (id, analyst))
  claim if state.openings.row((id, analyst)) != (old state).openings.row((id, analyst)) {
    result is not none
      and (old state).openings.row((id, analyst)) is none
      and state.openings.row((id, analyst)) == now.at
  }

  claim state.briefings.differs_only_at((old state).briefings, new_id)
  claim if state.briefings.row(new_id) is some(added)
      and (old state).briefings.row(new_id) is none {
    result is not none
      and (old state).documents.row(id) is some(opened)
      and added.deal == opened.deal
      and added.analysts == [analyst]
      and added.at == now.at
      and every fact in added.facts { opened.facts.has(fact) }
  }

  document = try state.documents.get(id)
  if not may_open(state, analyst, knowledge.facts_told(state, analyst), id, document) {
    return none
  }

  if not state.openings.has((id, analyst)) { state.openings.insert((id, analyst), now.at) }
  already_read = facts_read(state, document.deal, analyst)
  unread = Set.of(document.facts).keys().filter(fact => not already_read.has(fact))
  if not unread.is_empty() {
    reading = Briefing {
      deal: document.deal,
      analysts: [analyst],
      facts: unread,
      at: now.at,
      recorded: now,
      document: id,
    }

    state.briefings.insert(new_id, reading)
  }

  contents_of(state, id, document)
}

pub fn open(caller: SignedIn<Text>, request: Request, document: DocumentId) -> Response {
  // A repeated key would otherwise get the stored response, even after she has left the deal.
  database.write(request, rules.caller(caller).ignore_idempotency_key(), (state, tx) => {
    new_id = BriefingId(tx.new_id())
    contents = read_as_analyst(edit state, AnalystId(tx.user_id), document, new_id, stamp(tx))
    http.json_of(200, Opened { contents: error.found(contents) })
  })
}
