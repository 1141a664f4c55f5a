// The rows that are stored, and the types of their fields. No whole row is Json, so a handler has
// to choose what it shows of one.
import json { Json }
import time { Date }

// A line that a person writes, such as a name or a title.
pub type Name = Text where not it.is_blank() and it.size <= 200, "must be 1 to 200 bytes of text"

const code_characters = ascii_set("ABCDEFGHIJKLMNOPQRSTUVWXYZ0123456789.-")

// A ticker, or the bank's own code. It has one spelling, so that a restriction on ACME can't be
// missed by asking about Acme.
pub type CompanyCode = Text
  where 1 <= it.size <= 20 and it.bytes.all(byte => code_characters.has(byte)),
    "must be 1 to 20 capital letters, digits, dots or hyphens"

pub data Company { name: Name }

// The id of her account.
pub type AnalystId = distinct Text

const team_characters = ascii_set("abcdefghijklmnopqrstuvwxyz0123456789-")

pub type Team = Text
  where 1 <= it.size <= 40 and it.bytes.all(byte => team_characters.has(byte)),
    "must be 1 to 40 small letters, digits or hyphens"

// An analyst who has left the bank is inactive. She keeps her row, and what she knows.
pub data Analyst { name: Name, team: Team, is_active: Bool = true }

// A fact in words, or the reason for something.
pub type Note = Text where not it.is_blank() and it.size <= 2000, "must be 1 to 2000 bytes of text"

// Whose account made a record, and when. That may be long after the event that it describes.
pub data Stamp is Json { by: Text, at: Moment }

pub type DealId = distinct Text
pub data Abandonment is Json { reason: Note, recorded: Stamp }
pub data Deal { name: Name, recorded: Stamp, abandoned: Abandonment? = none }

pub const max_facts_per_deal = 200

pub type FactId = distinct Text
pub type CompanyCodes = List<CompanyCode> where 1 <= it.size <= 20, "must name 1 to 20 companies"

pub data Fact {
  deal: DealId,
  summary: Note,
  companies: CompanyCodes,
  // When compliance staff expect it to be announced or declared stale. It's only a forecast.
  expected_on: Date?,
  recorded: Stamp,
}

pub type FactIds = List<FactId> where 1 <= it.size <= max_facts_per_deal, "must name 1 to 200 facts"
pub type AnalystIds = List<AnalystId> where 1 <= it.size <= 100, "must name 1 to 100 analysts"

pub type BriefingId = distinct Text

// Each of the analysts was told each of the facts.
pub data Briefing {
  deal: DealId,
  analysts: AnalystIds,
  facts: FactIds,
  at: Moment,
  recorded: Stamp,
  document: DocumentId? = none,  // Set if an analyst first read the facts in that document.
}

// What this counts toward its deal's allowances. Readings are free, since each analyst reads a fact
// for the first time only once, and only after she was told it.
pub fn Briefing.tellings(self) -> Size {
  if @document is none { @analysts.size * @facts.size } else { 0 }
}

pub fn Briefing.is_reading_by(self, analyst: AnalystId) -> Bool {
  @document is not none and @analysts == [analyst]
}

// How many different pairs of an analyst and a fact a deal's briefings name, and how many repeats.
pub data Tally { pairs: Size, repeats: Size }

pub type ClearanceId = distinct Text
pub type ClearanceKind = announcement | stale_declaration

// The only thing that ends a fact's confidentiality. Its facts may be from several deals.
pub data Clearance {
  kind: ClearanceKind,
  facts: FactIds,
  note: Note,  // where it was announced, or why it's stale
  at: Moment,
  recorded: Stamp,
}

// Says that one part of a briefing or a clearance was recorded by mistake. It's kept beside that
// record, which doesn't change.
pub data Correction { reason: Note, recorded: Stamp }

pub data Stint is Json { joined: Stamp, left: Stamp }

// An analyst's place on a deal. `joined` is none once she has left it.
pub data Seat { joined: Stamp? = none, past: List<Stint> = [] }

pub fn Seat.join(edit self, now: Stamp) {
  if @joined is none { @joined = now }
}

pub fn Seat.leave(edit self, now: Stamp) {
  if @joined.take() is some(joined) { @past.push(Stint { joined, left: now }) }
}

pub type DocumentId = distinct Text
pub type Contents = Text where 1 <= it.size <= 250_000, "must be 1 to 250,000 bytes"

// `facts` are the ones that a reader would learn from it.
pub data Document { deal: DealId, title: Name, facts: FactIds, recorded: Stamp }

// Closes a document to every analyst, for good.
pub data Recall { reason: Note, recorded: Stamp }

// `cleared_at` is none if the fact was still confidential at the end of the list's date.
pub data InsideFact { fact: FactId, told_at: Moment, cleared_at: Moment? }
pub InsideFact is Json { writes_null = true }

// `is_inside` says whether any of her facts was still confidential then.
pub data Insider is Json {
  analyst: AnalystId,
  name: Name,
  is_inside: Bool,
  facts: List<InsideFact>,
}

// One version of a deal's list for a date. It's a copy, so later records can't change what it says.
pub data InsiderList { insiders: List<Insider>, reason: Note?, issued: Stamp }

pub const max_open_assignments = 50

pub type AssignmentId = distinct Text

// `handed_to` is the assignment that continues the work, if it ended by being handed over.
pub data Ending { reason: Note, recorded: Stamp, handed_to: AssignmentId? = none }

// A piece of an analyst's other work, which began when it was recorded. Whether it's suspended
// isn't stored, but worked out from her restrictions.
pub data Assignment {
  analyst: AnalystId,
  title: Name,
  companies: CompanyCodes,
  recorded: Stamp,
  ended: Ending? = none,
  handed_from: AssignmentId? = none,  // the assignment that it continues
}

pub fn Assignment.end(edit self, ending: Ending) {
  if @ended is none { @ended = ending }
}
