# Reviews

## 2027-01-09, of f52a530

**No bug found.** I tried these on the built server, or in scenes where the clock had to move:
- 236 random histories of 160 steps, against a model of my own: restrictions, documents, insider lists, suggestions, assignments, handovers, availability and overlaps, with pages of 1 to 3 items.
- The routes as a stranger and as an analyst. Odd times, dates, logins, text, filters and cursors. Retries under one key, also after a restart. An invitation left unused for 400 days.
- Handovers racing each other, an ending, a briefing and a disabling. Two officers shutting each other out at once.
- Twelve kills during handovers, which lost nothing that was acknowledged. A journal cut in half and a second server on the same data, which both refuse to start. A full store.
- A list of 200,000 insiders (3 s), abandoning a deal with 200,000 members (1.3 s), and 80 full deals of history.

### For the owner to decide
I saw each of these happen, and each could hurt someone. README.md or NOTES.md already allows for most of them. The worst come first.

1. **A mistyped announcement that's recorded before the briefings hides insiders.** Announce a fact at 2026-01-08, meaning 2027, and then record Ann's briefing at 2026-12-01. Both get 201 with no warning, and the list for 2026-12-15 is empty.
2. **An officer can keep a way in after he's disabled.** Dev resets Eve and uses the code himself, or invites a spare officer. Both accounts still work once Dev is disabled, and resetting Dev doesn't end his unused codes. README.md says to reset what he may have taken over, but no route shows which accounts he invited or reset.
3. **A full store keeps her access open, and keeps new briefings out.** Leaving, recalling and abandoning got 507, and Ann still opened the document. Disabling an account worked. A briefing got 507 too, so Bob's assignment on that company stayed `active`. Each list of a full deal takes about 19 MB of memory for good, so daily lists can fill a store.
4. **A full deal refuses a briefing that has happened.** After 200,000 pairs, Ann's briefing gets 409 `deal_full`. She's shown as free, and can be given work on the company.
5. **Mending a fact leaves its documents open.** Record the right fact and declare the wrong one stale, without a recall. A member who was told only the wrong one opens the document, and is shown as free.
6. **A title can tell her a fact and leave no trace.** Bob sees "Bolt bids 412p for Acme" in `GET /me/documents`, and doesn't open it. Once his briefing is corrected away he's free, and is neither a reader nor on the list.
7. **A misspelled filter can show a restricted analyst as free.** `/availability?company=CORE&compnay=BOLT&free=true` lists Bob, who is restricted on BOLT. Giving him the work would still be refused.
8. **A clock that's set back can drop an insider.** Brief Ann, set the machine's clock back two hours, and declare the fact stale. The declaration is dated before her briefing, and the day's list is empty. One minute did no harm. No page mentions this.
9. **A leaver's work can't be handed over once she's disabled.** Disabling ends it, so a handover gets 409 `already_ended`, and the work has to be typed in again with no link.
10. **Her release date hints at news.** Bob isn't on the deal, but sees his outlook go from `dated` to `undated` as it's abandoned.
11. **Searches slow down with history.** With 1,000 analysts who have assignments and 16 million pairs, `?status=suspended` took 11 s and suggestions 9 s.
12. **An analyst's own `handed_from` is always null,** though the ticket shows it on every assignment. That's the open question in NOTES.md.
