# Reviews

## 2027-01-09, of f52a530

**No bug found.** I tried these on the built server, or in scenes where the clock had to move:
- 236 random histories of 160 steps, against a model of my own: restrictions, documents, insider lists, suggestions, assignments, handovers, availability and overlaps, with pages of 1 to 3 items.
- The routes as a stranger and as an analyst. Odd times, dates, logins, text, filters and cursors. Retries under one key, also after a restart. An invitation left unused for 400 days.
- Handovers racing each other, an ending, a briefing and a disabling. Two officers shutting each other out at once.
- Twelve kills during handovers, which lost nothing that was acknowledged. A journal cut in half and a second server on the same data, which both refuse to start. A full store.
- A list of 200,000 insiders (3 s), abandoning a deal with 200,000 members (1.3 s), and 80 full deals of history.

### For the owner to decide
I saw each of these happen, and each could hurt someone. README.md or NOTES.md already allows for most of them. The worst come first.

1. **A mistyped announcement that's recorded before the briefings hides insiders.** Announce a fact at 2026-01-08, meaning 2027, and then record Ann's briefing at 2026-12-01. Both get 201 with no warning, and the list for 2026-12-15 is empty.
2. **An officer can keep a way in after he's disabled.** Dev resets Eve and uses the code himself, or invites a spare officer. Both accounts still work once Dev is disabled, and resetting Dev doesn't end his unused codes. README.md says to reset what he may have taken over, but no route shows which accounts he invited or reset.
3. **A full store keeps her access open, and keeps new briefings out.** Leaving, recalling and abandoning got 507, and Ann still opened the document. Disabling an account worked. A briefing got 507 too, so Bob's assignment on that company stayed `active`. Each list of a full deal takes about 19 MB of memory for good, so daily lists can fill a store.
4. **A full deal refuses a briefing that has happened.** After 200,000 pairs, Ann's briefing gets 409 `deal_full`. She's shown as free, and can be given work on the company.
5. **Mending a fact leaves its documents open.** Record the right fact and declare the wrong one stale, without a recall. A member who was told only the wrong one opens the document, and is shown as free.
6. **A title can tell her a fact and leave no trace.** Bob sees "Bolt bids 412p for Acme" in `GET /me/documents`, and doesn't open it. Once his briefing is corrected away he's free, and is neither a reader nor on the list.
7. **A misspelled filter can show a restricted analyst as free.** `/availability?company=CORE&compnay=BOLT&free=true` lists Bob, who is restricted on BOLT. Giving him the work would still be refused.
8. **A clock that's set back can drop an insider.** Brief Ann, set the machine's clock back two hours, and declare the fact stale. The declaration is dated before her briefing, and the day's list is empty. One minute did no harm. No page mentions this.
9. **A leaver's work can't be handed over once she's disabled.** Disabling ends it, so a handover gets 409 `already_ended`, and the work has to be typed in again with no link.
10. **Her release date hints at news.** Bob isn't on the deal, but sees his outlook go from `dated` to `undated` as it's abandoned.
11. **Searches slow down with history.** With 1,000 analysts who have assignments and 16 million pairs, `?status=suspended` took 11 s and suggestions 9 s.
12. **An analyst's own `handed_from` is always null,** though the ticket shows it on every assignment. That's the open question in NOTES.md.

## 2027-01-09, of bc2f010

**Two bugs found.** The first needs a very long history, and the second is slight. I tried these on the built server, where the review above hadn't looked:
- Data from the builds of 965bfb2 and ef7432f, with corrections, readings, lists, codes, stored replies and a deal at its limit, and then going back to those builds, which refuse to start.
- Damaged journals, after a kill and after a clean stop. A data folder that's a link, or is replaced while in use.
- Opening a document as she leaves, or as it's recalled, abandoned or corrected. Joining a deal as it's abandoned, announcing during a briefing, and four callers with one list or one key. Each ran 100 to 400 times.
- Sessions after a reset, a disabling and an enabling. Retried invitations, one code used by eight callers, guessed codes and passwords, and logins that differ only in case, spaces or accents.
- Repeated JSON fields and filters, very long ids, odd methods and paths, and times around 1970 and midnight.
- 205 lists of a full deal, the largest lists under an `idempotency-key`, a deal on 4,000 companies, 200,000 corrections, and briefings after a long history.

### Bugs
1. **A briefing is refused because its analysts have assignments, once their history is long enough.**
   - Input: add 100 analysts, and give each one assignment on BOLT. Then 600 times, open a deal with 200 facts about ACME, brief all 100 on them in one briefing, and announce them. All of that is accepted, and the server holds about 100 MB. Now brief the 100 on one fact about BOLT, in a new deal.
   - Right answer: 201, with the 100 assignments in `suspends`. Rule 17 in NOTES.md says that no briefing is refused because of an assignment, and the new deal has used none of its allowances. README.md warns only that searches and suggestions slow down.
   - What it did: 422 `over_cpu` after 10 s, and the same on a retry. The analyst that I looked at was still `free`, with her assignment `active`. With the assignments ended, a briefing of the same 100 on one fact about BOLT got 201 in under 0.01 s. With them open, a briefing of just ten got 201.
   - It grows steadily, and other writes wait meanwhile: 0.3 s after 20 such deals, 1.8 s after 100, 3.8 s after 200 and 9.3 s after 500. So the refusal took 120,000 past facts for each analyst, which the limits allow but few banks would reach.
2. **A time that has just passed is refused as being in the future, if it has microseconds.**
   - Input: from the server's own machine, record a briefing whose `at` is Python's `datetime.now(timezone.utc).isoformat()`, read just before the request is sent.
   - Right answer: 201. README.md says that `at` may be earlier than now, and older times with microseconds are accepted.
   - What it did: 400 `in_future`, "That time hasn't come yet", for 263 of 300. All 300 got 201 when they were sent 2 ms later, or had only milliseconds. So only a client that's very near the server would see it.

### For the owner to decide
I saw each of these happen. The worst come first.

1. **After a crash, a journal that's cut short can start with records missing.** Record 101 facts and Ann's briefing, wait 3 s, kill the server, and cut `state.1` halfway through its records. It starts with 31 facts, and shows Ann as free. The log says only that 175 bytes were removed. After a clean stop, a cut journal is refused. README.md says nothing about copying or backing up the data.
2. **Replacing the data folder while the server runs loses a write that got 201.** Move the folder aside and put a copy in its place. The next write got 201 and was gone after a restart. Those from 1.5 s later got 503.
3. **A code from before 366857a outlives its officer's being disabled.** On the build of 965bfb2, Dev invites a spare officer. Upgrade and disable Dev, and the code still gives a working officer's account. NOTES.md says that it ends. That commit's message accepts this for the code's one week, but neither README.md nor NOTES.md mentions it.
4. **Many corrected announcements stop the searches.** Take a deal of 200 facts whose 1,000 analysts were each told them all, and announce and correct all 200 again and again. After 100 rounds, a page of 200 from availability or `?status=suspended` took 1.8 s. After 1,000, both got 504.
5. **A stranger can slow one person's login.** After 32 wrong passwords for Ann, her own login took 30 s, though it had another `x-forwarded-for`. The log says that everyone behind a proxy counts as one client unless `STET_BEHIND_PROXY` is set. README.md says to put TLS in front, and doesn't name that setting.
