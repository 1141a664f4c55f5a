# Notes

## Open questions
None.

## Rules that must always hold
1. I'm restricted on a company for exactly as long as some fact that I was told about it is confidential. Only an announcement or a stale declaration clears a fact, and each clears just the facts that it names. Leaving the deal, its being abandoned, or a date passing doesn't release me.
2. I'm never given a release date that comes before one of my facts is expected to clear, or that has already passed. I'm never told that I'm free while I hold a fact.
3. Once I've left a deal I can't open its documents, and no document tells me a fact that I'm not on record as knowing.
4. No analyst sees a document, or its title, once it's recalled, and whoever opens a document is among its readers.
5. What an insider list said is never changed or lost, and nor is any briefing, announcement or correction behind it.
6. An insider list leaves out nobody who had been told a confidential fact of the deal by its date, and shows her as inside even if the fact was cleared on a later day.
7. Clearing a fact takes nobody, and none of her facts, off any date's insider list, unless it's by an announcement whose date is confirmed.
8. Only compliance staff keep the records, and only they see other people's.
9. Nobody is on a deal that has been abandoned. While my account is disabled, I'm on no deal and every assignment of mine has ended.
10. A briefing or a document has only facts of its own deal.
11. No briefing is refused because of an assignment, and repeats never use up the room for a pair of an analyst and a fact that no briefing has named.
12. No available analyst is passed over for a suggestion that would add more restrictions.
13. No assignment is given to me, or shown as active, while I'm restricted on one of its companies, and none stays suspended once I'm not.
14. Giving or ending an assignment changes no restriction or insider list, and no assignment is ever lost or reopened.
15. My assignments tell me nothing about other analysts, facts or deals that my restrictions don't, and not even that one was handed over.
16. A handover happens whole or not at all, so the work is never left with nobody, or with two people. An assignment is handed over once at most, and the links between the two never change.
17. No request from compliance staff or an analyst succeeds with a query name that its route doesn't take.

## Other rules

**Requests**
- Dates are days in UTC.
- An `at` within the current millisecond is kept as that millisecond.
- A filter that's left blank, as in `status=`, filters nothing. But a blank `fact` in suggestions and a blank `company` in availability are refused with 400.
- A document's readers, and suggestions that tie, come in the order that the analysts were added. Those who were added within one millisecond come in a fixed order, which may be another.

**People**
- No officer can reset or disable their own account.
- The code from an invitation or a reset works once, within a week. It ends early if its account is reset or disabled, or the officer who made it is disabled.
- Compliance staff aren't briefed, restricted or listed as insiders, and their own list of assignments is empty.
- An analyst whose account is disabled still counts as being in her team, but not toward its restrictions.
- An analyst sees her own expected release date, even where a change in it hints at news about a deal that she has left.

**Facts and briefings**
- A fact's words and companies never change. To mend one, record the right fact, record a backdated briefing on it, and declare the wrong one stale. Its documents still name only the wrong one, so recall them first.
- An abandoned deal can't be reopened, but can still gain facts.
- No briefing is refused for a conflict with another deal. Each suggestion names her other deals, for compliance to weigh.
- A briefing that names an analyst or a fact twice uses up repeats, as a second briefing would.
- A correction may lift a restriction, but can't undo her having opened a document. It leaves her on the deal, so she can be a member who is free and on no insider list.
- A correction can't be taken back. Record the briefing or the announcement again instead.

**Clearances and insider lists**
- Reading a fact in a document counts as being told it, in an overlap and wherever a clearance's date is checked or worked out.
- An announcement may be dated before its facts were recorded.
- A stale declaration's date allows only for those who were first told a fact while it was confidential, by the records as corrected. Even if that date is later than now, it releases her at once, and `recorded.at` is what the clock said.
- Someone who is told a fact at the very moment that it's cleared is listed as an insider. Someone told later isn't.
- A list has each analyst's name as it was when that version was issued, so it stops matching the records if she's renamed. A mere change of order isn't a difference.

**Assignments**
- An assignment keeps its companies as they were sent, repeats and all.
- Giving an assignment or handing one over again under the same `idempotency-key` shows it as it is now, and not as it was then.
- An ending or a handover with a malformed body, such as a blank reason, gets 400 before its assignment is looked at.
- For an overlap, time that the assignment spent suspended counts as time that it ran.
