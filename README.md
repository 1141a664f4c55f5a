# Inside Until It's Public

An analyst who is told a secret about a company has to keep away from other work on it, sometimes long after she leaves the deal. This HTTP service records which confidential facts each analyst has been told, and lifts her restrictions only as those facts become public or stale.

The bank's compliance staff record a deal's **facts**, the **briefings** that pass them on, and the **announcements** and **stale declarations** that clear them. From those the service works out each analyst's restrictions and expected release date, issues dated insider lists, and suggests whom to brief next. It also records her other work, as **assignments**, which are suspended while she's restricted on their companies, and can be handed over to a colleague.

NOTES.md lists the rules that must always hold, and AGENTS.md shows a programmer around the code.

## Running it

Build the server, and start it:

    stet build
    ADMIN_NAME=carol ADMIN_PASSWORD='a long password' tmp/main

Those two settings make the first compliance officer. It listens on 127.0.0.1:8080 (`HOST`, `PORT`), and keeps its data, unencrypted, in data/ (`DATA`). For other machines, put a proxy with TLS in front of it that adds `x-forwarded-for`, and give the server its public names:

    STET_BEHIND_PROXY=https HOSTS=bank.example.com tmp/main

**Always set `STET_BEHIND_PROXY` behind a proxy** (`https,2` if there are two). Without it everyone counts as one client, so a stranger's wrong passwords for someone can hold up her own login for 30 seconds, or get it refused with 429.

This example briefs an analyst on two facts, and announces one of them. It needs curl and python3, and a server with no data that was started by the first two commands. Run it in another shell:

```sh
field() { python3 -c "import json, sys; print(json.load(sys.stdin)['$1'])"; }
api() { curl -s "127.0.0.1:8080$1" -H "Authorization: Bearer $TOKEN" ${2:+--json} ${2:+"$2"}; echo; }
TOKEN=$(curl -s 127.0.0.1:8080/login --json '{"name":"carol","password":"a long password"}' | field token)

api /companies '{"code":"ACME","name":"Acme plc"}'
api /companies '{"code":"BOLT","name":"Bolt Inc"}'
ANN=$(api /analysts '{"login":"ann","name":"Ann Lee","team":"industrials"}' | field id)
DEAL=$(api /deals '{"name":"Project Heron"}' | field id)
BID=$(api /deals/$DEAL/facts '{"summary":"Bolt will bid for Acme","companies":["ACME","BOLT"]}' | field id)
LOAN=$(api /deals/$DEAL/facts '{"summary":"Bolt will borrow","companies":["BOLT"],"expected_on":"2030-06-01"}' | field id)

api /deals/$DEAL/suggestions
api /deals/$DEAL/briefings '{"analysts":["'$ANN'"],"facts":["'$BID'","'$LOAN'"]}'
api /announcements '{"facts":["'$BID'"],"source":"Press release"}'
api /analysts/$ANN/restrictions   # only BOLT is left, until 2030-06-01
api /deals/$DEAL/insider-lists '{}'
```

It leaves Ann restricted on BOLT alone, until 2030-06-01, and today's insider list shows her as inside.

## The API

Bodies are JSON, and `?` marks an optional field. A date is `2027-03-01`, and a time (`at`) is RFC 3339. It defaults to now, and may be earlier. An error is `{"error", "message"}`. A list is `{"items", "next"}`, and takes `?limit=` and `?from=NEXT`. Send an `idempotency-key` header to make a write safe to retry.

A field that a body doesn't have gets 400 `unknown_name`, and so does a query name that the route doesn't take, even with a blank value. Case matters, and a 401 or 403 comes first. The routes for anyone ignore their queries.

| Anyone | |
|-|-|
| `POST /password` `{code, password}` | Uses an invitation's code to choose a password |
| `POST /login` `{name, password}`, `POST /logout` | Gives and ends a bearer token |
| `GET /healthz` | Readiness |

| An analyst | |
|-|-|
| `GET /me/restrictions` | Her companies, and when she can expect to be released |
| `GET /me/assignments` | Her own that haven't ended. `handed_from` is always null here, since it would tell her about a colleague, and perhaps a deal |
| `GET /me/documents` | Those of deals that she's on, if she was briefed on every fact in them and they aren't recalled |
| `POST /documents/:id/open` | Its contents. She joins its readers, and facts that she reads for the first time are recorded as a briefing |

| Compliance staff | |
|-|-|
| `POST /analysts` `{login, name, team}`, `POST /officers` `{login}` | Adds a person, and returns the `code` to hand them |
| `GET /analysts`, `PUT /analysts/:id` `{name, team}`, `GET /accounts` | People. A record's `recorded.by` is an account's id |
| `POST /accounts/:id/reset`, `/disable`, `/enable` | A reset returns a new `code`. Disabling takes an analyst off every deal and ends her assignments, or ends the unused codes that an officer made |
| `POST`, `GET /companies` `{code, name}` | A code is in capitals, such as a ticker |
| `POST`, `GET /deals` `{name}` | |
| `POST /deals/:id/abandon` `{reason, expected_stale_on?}` | Takes everyone off it, and replaces its facts' forecasts. It releases nobody |
| `POST`, `GET /deals/:id/facts` `{summary, companies, expected_on?}` | `expected_on` forecasts when it will be public or stale |
| `PUT /facts/:id/forecast` `{expected_on?}` | Moves or removes that forecast |
| `POST`, `GET /deals/:id/briefings` `{analysts, facts, at?}` | Each analyst was told each fact. The reply to recording one has `suspends`, the assignments that it turned from active to suspended |
| `POST /announcements` `{facts, source, at?, confirm_date?}` | Makes those facts public |
| `POST /stale-declarations` `{facts, reason}` | Declares those facts stale. It's dated now, or when the last of their insiders was first told, if the clock has been set back to before that |
| `GET /facts/:id/clearances` | The announcements and declarations that name it |
| `POST`, `GET /briefings/:id/corrections` `{analyst, facts, reason}` | She wasn't told those facts there |
| `POST`, `GET /clearances/:id/corrections` `{facts, reason}` | It shouldn't have named those facts |
| `GET /analysts/:id/restrictions` | As she sees them, with the facts that hold her |
| `PUT`, `DELETE /deals/:id/members/:analyst`, `GET /deals/:id/members` | She can join once she's been briefed |
| `POST`, `GET /deals/:id/documents` `{title, facts, contents}`, `GET /documents/:id` | Text, with the facts that it reveals |
| `POST /documents/:id/recall` `{reason}` | From then on, every analyst is answered as if it didn't exist. It's final, and changes no restriction, membership or insider list. In its deal's list, `recalled` is null or `{reason, by, at}` |
| `GET /documents/:id/readers` | `{analyst, at}` for each analyst who has opened it, with the first time. Compliance's own reading isn't listed |
| `POST /deals/:id/insider-lists` `{date?, reason?}` | Issues a list, for today by default |
| `GET /deals/:id/insider-lists`, `…/:date`, `…/:date/:version` | Every version, a date's latest, or one version |
| `GET /deals/:id/suggestions?fact=&team=&limit=` | Analysts who aren't on the deal, with the cheapest to brief first. They're ranked by `new_restrictions`, the companies that she isn't restricted on yet, then by `new_to_team`, those that nobody on her team is, and then by `would_suspend`, her active assignments that it would suspend. Repeat `fact`, or leave it out for all |
| `POST /assignments` `{analyst, title, companies}` | Starts it now. It gets 409 if she's `disabled`, is `restricted` on one of the companies, or has `too_many_assignments` |
| `POST /assignments/:id/end` `{reason}` | It's final, and a second gets 409 `already_ended` |
| `POST /assignments/:id/handover` `{analyst, reason}` | Ends it with that reason, and at the same moment starts one for that analyst with the same title and companies, which is the reply. It gets 409 `already_ended`, then 409 `same_analyst`, and then whatever giving it afresh would get |
| `GET /assignments/:id`, `GET /assignments?analyst=&company=&status=` | One, or those that match every filter given. An unknown analyst, company or status gets 400 |
| `GET /assignments/:id/overlaps` | `{fact, from, until}` for each fact about its companies that she held while it ran, by the records as corrected. `until` is null if she holds it still and the assignment hasn't ended |
| `GET /availability?company=&team=&free=` | `{analyst, name, team, block}` for each active analyst, with the block that an assignment on those companies would have. Give `company` 1 to 20 times. `free=true` keeps those with no block, and `free=false` the rest |

**Release dates.** `outlook` is `dated` if `expected_release` has a date, which is the latest forecast of the facts that hold her. It's `overdue` if one of those forecasts has passed, or else `undated` if one is missing. It's `free` if nothing holds her.

**Assignments.** One is shown as `{id, analyst, title, companies, recorded, ended, status, block, handed_from, handed_to}`. `ended` is null, or `{reason, by, at}` with the status `ended`. Until then it's `suspended` while she's restricted on one of its companies, and otherwise `active`. `block` is null unless it's suspended. Then it has the `companies` that suspend it, with an `outlook` and `expected_release` from just the facts that she holds on them. `handed_from` is null, or `{assignment, analyst, reason}`: the assignment that it continues, whose that was, and why it was handed over. `handed_to` is null, or the id of the one that continues it. Each of the two has its own overlaps.

**Teams.** Availability and suggestions give 400 `unknown_team` for a `team` that no analyst is in, unless they have another reason to refuse.

**An announcement's date.** It gets 409 `announced_before_told` if, by the records as corrected, an analyst was first told one of its facts later than its `at`, and that fact hadn't been cleared before she was told. The message says who and when. If the date is right, send it again with `"confirm_date": true`. A briefing is never refused for coming after an announcement, so a mistyped announcement that's recorded before the briefings isn't caught.

**Correcting an insider list.** Record the briefing that was missed, or correct the one that was wrong. The list then shows `"matches_records": false`. Issue it again for the same date with a `reason`, and it gets a new version beside the old one.

**A misfiled document.** Recall it, and then record a briefing of its readers on the facts that it really reveals. Before there were lists of readers, an opening was recorded only if it showed her a fact that she hadn't read before. Other openings from then aren't listed, so an older document may have had more readers, or earlier ones, than its list shows.

**Limits.** A deal has up to 200 facts, of 20 companies each. A briefing has up to 100 analysts, and a document up to 250,000 bytes. An analyst has up to 50 assignments that haven't ended, of 20 companies each. All data is held in memory as well as on disk.

A deal's briefings have two allowances: 200,000 different pairs of an analyst and a fact, and 200,000 repeats. A pair is different the first time that a briefing names it, even if that's later corrected, and each further naming is a repeat. Readings use neither. A briefing that would exceed one is refused whole, with 409 `deal_full`, even if it has happened, and she's then shown as free. If only its repeats don't fit, its new pairs can still be sent alone.

## Warnings

- **Stop the server before you copy or replace its data,** or records that it has acknowledged can be lost.
- **An officer can use a code that he made.** Whoever invites or resets someone sees the code, and can choose the password first and act as that person. What he then opens is recorded as hers. Disabling the officer ends only his unused codes, so reset any account that he may have taken over.
- **No route shows which accounts an officer invited or reset,** so look in the log. Its `audit:` lines give the officer, the route and the time. A later line names the account that was reset or made an officer, but none names a new analyst.
- **Keep facts out of a document's title,** since seeing a title leaves no trace.
- **Hand a leaver's work over before you disable her.** Disabling ends her assignments, and they then can't be handed over.
- **Ending an assignment after the clock is set back** can date the ending too early, and hide its overlaps.
- **A briefing can get 507 when the store is full,** and she's then shown as free. Make room and send it again.
- **Leaving a deal can fail with 507 when the store is full.** She's then still on it, and can open the documents that she has opened before. Abandoning a deal, recalling a document and disabling an account can fail in the same way, so check the reply, make room and send it again.
- **A long history still takes time.** Briefing analysts who have assignments on its companies, suggestions, availability and searches of assignments each go through those analysts' past once. After 1,000 announced deals of 200 facts, each told to 100 analysts, each took under a second, or about 1.2 s if they were told one at a time. Other writes wait for a briefing, and it gets 422 `over_cpu` after 10 s. At that rate it would take analysts who had been told some 5 million different facts, or 150 million in briefings of their own. Brief them in smaller groups then, or end their assignments first.
- **Facts that are still confidential take longer.** Availability and searches of assignments go through each fact that each analyst still holds, and suggestions do for those about the deal's companies. With 100 analysts who each held 60,000, a page took 5 to 10 s. A read gets 504 after 30 s.

## What's proved, and what's tested

`stet prove --thorough` checks the proofs, and `stet test --thorough --scripts` runs the tests. `slow/run.sh` runs the largest cases, which take too long to run with the rest.

An analyst *holds* a fact if she was told it and it hasn't been *cleared*, by an announcement or a stale declaration, allowing for corrections. Disabling her account makes her *inactive*. src/terms.stet defines such words exactly.

Something that's **proved for every route** also holds of any route that's added later. Something that's just called **proved** is proved of the function that works out the answer. The proofs have these gaps:
- They're about the records, so they can't catch a briefing that was never recorded, a wrong date, or a document that reveals a fact that it doesn't name.
- They trust the store's library and signing in. Some assume that the store began empty, and was only ever changed under these rules. A full store or a disk fault can stop something that's proved to succeed.
- It's only tested that valid requests are accepted, that each route hands its function the right request, caller and time, and that it sends the answer. The same goes for a retry under an `idempotency-key`.
- It's only tested that a fact, a forecast, a briefing, a correction, a document or a recall is saved as it was sent. Every restriction rests on that.

### Access and records
- **Proved for every route:** Each route needs compliance staff, apart from those under "Anyone" and "An analyst". Only they change the records, except that an analyst's own opening and reading of a document are recorded. No insider list, briefing, clearance, correction, document, recall or opening is ever changed or removed. Only a fact's forecast can change, no fact, deal or analyst is removed, and no deal is reopened. A briefing or a document has only facts of its own deal.
- **Proved:** The check for `in_future` accepts any time that has passed, and none after the current millisecond.
- **Only tested:** Only officers count as compliance staff. Passwords, codes, logins behind a proxy, query names and a deal's allowances work as described. No reply to an analyst or a stranger depends on records that she has nothing to do with, or shows that her work was handed over. Whether a reply's timing gives anything away isn't tested.

### Restrictions and release dates
- **Proved for every route:** She holds a fact until an announcement or a stale declaration names it, or a correction says that she wasn't told it. Only the routes for those three release her, and only from the facts that the request names. The record that she read a fact in a document can't be corrected away.
- **Proved:** She's shown as restricted on a company exactly when she holds a fact about it. Her outlook and dates are as "Release dates" says, so she's never called free while she holds a fact. Compliance staff are shown just the facts that hold her. She's shown none, and what she sees on a given day depends only on which facts she holds, and their companies and forecasts. Saving a clearance clears each fact that it names, and no other.
- **Only tested:** Abandoning a deal replaces its forecasts, and a cleared fact is rightly called public or stale.

### Insider lists
- **Proved for every route:** Each list is right by the records when it was issued. It names, once each, just those who were told one of the deal's facts by the end of its date while that fact was confidential. It has the right times, and shows her as inside exactly when one of her facts hadn't been cleared by then. A stale declaration takes nobody, and none of her facts, off any date's list, by the briefings recorded so far.
- **Proved:** An announcement takes nobody off a list either, unless its date is confirmed, though a date that's too early can still show her as no longer inside. An analyst who's found for `announced_before_told` really was first told later. The date that's worked out for a stale declaration is as "The API" says.
- **Only tested:** A clearance is saved with the right date, and an announcement with a sound or confirmed date is accepted. The right version of a list is sent, in order, and rightly says whether it matches the records.

### Members and documents
- **Proved for every route:** Nobody is on an abandoned deal, or on any deal while she's inactive.
- **Proved:** She can open a document exactly when it isn't recalled, she's on its deal and she was told every fact in it. She's then on record as having opened it and read those facts. The only other way to its contents is compliance's own route. Her list has no document that she can't open, and everyone who's listed as a reader has opened it. Disabling her account makes her inactive.
- **Only tested:** She must be briefed before she joins, leaving takes off the analyst who was named, and she stays inactive until she's enabled. She's sent the right document's contents. The lists of documents and readers leave nothing out, and have the right times.

### Assignments
- **Proved for every route:** Nobody is given an assignment on a company that she's restricted on, and an inactive analyst has none open. An assignment changes only by ending, and giving or ending one changes no restriction or insider list. A handover is saved whole or not at all, and happens to an assignment once at most.
- **Proved:** An assignment is saved, as it was sent, exactly when she's an active analyst with fewer than 50 open, its companies are registered and she's restricted on none of them. So is a handover, if the assignment is someone else's and hasn't ended. An assignment's status, block and links are shown as "Assignments" says, so it's never active while she holds a fact about one of its companies. Her own list has only her own open assignments, and no links. A briefing's `suspends` has just those that it turned from active to suspended. Each overlap that's listed really happened, and has the right times.
- **Only tested:** A refusal has the right code, and an ending has the right reason. Searches follow their filters. Searches and overlaps come in order and leave nothing out, and `suspends` is in order with no repeats.

### Suggestions and availability
- **Proved:** Suggestions are active analysts from the right team who aren't on the deal, with the right counts and other deals. They're ranked as "The API" says, and someone is left out only if the list is full and she would rank ahead of nobody on it. Everyone that availability lists is active, fits its filters and has the right block. The check for `unknown_team` fails exactly when nobody is in that team.
- **Only tested:** Both routes make that check, and make it last. Suggestions that tie come in order, and availability leaves nobody out.

### How it's tested
The tests compare the server with plain models on generated histories, and try requests that race, crashes, disk faults and a clock that's set back. Scripts run the built server on the example above, the largest deals, a long history, a full store and data from before there were handovers.
