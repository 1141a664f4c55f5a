# Notes

## Open questions
None.

## Rules that must always hold
1. I'm restricted on a company for exactly as long as some fact that I was told about it is neither public nor declared stale. Leaving the deal, its being abandoned, or a date passing doesn't release me.
2. An announcement clears only the facts that it names, and nothing but an announcement or a stale declaration clears one.
3. Once I've left a deal I can't open its documents, and no document tells me a fact that I'm not on record as knowing.
4. What an insider list said is never changed or lost, and nor is any briefing, announcement or correction behind it.
5. An insider list leaves out nobody who had been told a confidential fact of the deal by its date, and shows her as inside even if the fact was cleared on a later day.
6. I'm never given a release date that comes before one of my facts is expected to clear, or that has already passed. I'm never told that I'm free while I hold a fact.
7. Only compliance staff keep the records, and only they see other people's.
8. Nobody is on a deal that has been abandoned, or on any deal while her account is disabled.
9. A briefing or a document has only facts of its own deal.
10. No available analyst is passed over for a suggestion that would add more restrictions.
11. Unless its date is confirmed, recording an announcement takes nobody, and none of her facts, off any date's insider list.
12. Repeats never use up the room for a pair of an analyst and a fact that no briefing has named.
13. No analyst sees a document, or its title, once it's recalled, and whoever opens a document is among its readers.
14. No assignment is given to me, or shown as active, while I'm restricted on one of its companies, and none stays suspended once I'm not.
15. Giving or ending an assignment changes no restriction or insider list, and no assignment is ever lost or reopened.
16. My assignments tell me nothing about other analysts, facts or deals that my restrictions don't.
17. No briefing is refused because of an assignment.
18. While my account is disabled, every assignment of mine has ended.
19. A handover happens whole or not at all, so the work is never left with nobody, or with two people.
20. An assignment is handed over once at most, and the links between the two never change.
21. Declaring a fact stale takes nobody, and none of her facts, off any date's insider list.
22. No request from compliance staff or an analyst succeeds with a query name that its route doesn't take.
23. I'm not told that an assignment of mine was handed over, so `handed_from` is always null in my own list.

## Other rules
- Dates are days in UTC.
- An `at` within the current millisecond is kept as that millisecond, and an earlier one as it was sent.
- An officer can reset another person's password, and whoever makes a code can use it first. What they then open is recorded as that analyst's. No officer can reset or disable their own account.
- The code from an invitation or a reset works once, within a week. It ends early if its account is reset or disabled, or the officer who made it is disabled. A reset then gives a new one.
- A fact's words and companies never change. To mend one, record the right fact, record a backdated briefing on it, and declare the wrong one stale. Its documents still name only the wrong one, so recall them first.
- A document's readers come in the order that the analysts were added.
- Analysts who were added within one millisecond come in a fixed order, which needn't be the one that they were added in.
- No briefing is refused for a conflict with another deal. Each suggestion names her other deals, for compliance to weigh.
- A correction may lift a restriction, but can't undo her having opened a document. It leaves her on the deal, so she can be a member who is free and on no insider list.
- A correction can't be taken back. Record the briefing or the announcement again instead.
- A briefing that would exceed an allowance is refused even if it has happened, and she's then shown as free.
- A briefing that names an analyst or a fact twice uses up repeats, as a second briefing would.
- An announcement may be dated before its facts were recorded. When its date is checked, reading a fact in a document counts as being told it.
- A stale declaration is dated now, unless someone was first told one of its facts later than that, while it was confidential, as can happen if the clock is set back. It's then dated at the latest such telling, by the records as corrected, and reading a fact in a document counts. Either way it releases her at once, and `recorded.at` is what the clock said.
- An abandoned deal can't be reopened, but can still gain facts.
- An analyst sees her own expected release date, even where a change in it hints at news about a deal that she has left.
- Compliance staff aren't briefed, restricted or listed as insiders.
- Someone who is told a fact at the very moment that it's cleared is listed as an insider. Someone told later isn't.
- A list has each analyst's name as it was when that version was issued, so it stops matching the records if she's renamed. A mere change of order isn't a difference.
- Suggestions are ranked by the companies that would be new restrictions for the analyst herself, then by those that nobody on her team is restricted on, and only then by how many of her active assignments the briefing would suspend.
- Suggestions that tie come in the order that the analysts were added. An analyst whose account is disabled doesn't count toward her team's restrictions.
- An assignment keeps its companies as they were sent, repeats and all. A suspended one counts toward her 50.
- Giving an assignment or handing one over again under the same `idempotency-key` shows it as it is now, and not as it was then.
- A handover with a malformed body, such as a blank reason, gets 400 before its assignment is looked at, as an ending does.
- A team exists for as long as some analyst is in it, even one whose account is disabled.
- A filter that's left blank, as in `status=`, filters nothing. But a blank `fact` in suggestions and a blank `company` in availability are refused with 400.
- Compliance staff's own list of assignments is empty.
- For an overlap, reading a fact in a document counts as being told it. Time that the assignment spent suspended counts as time that it ran.
