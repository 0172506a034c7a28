# Left in the Same Tray

An airport checkpoint's lost property desk. Things that are found together stay linked, so one distinctive object can identify a plain belt or charger.

1. An **officer** logs each abandoned tray: its lane, its time, and each object's kind, color and any detail that only its owner would know.
2. A **traveler** reports everything that's missing in one claim, and says roughly when they passed through. A clerk can also take a claim at the counter.
3. A **clerk** sees whole trays ranked by how many claimed objects they account for, with the companions that the traveler hasn't mentioned. They can write to the traveler, verify one distinctive object, and tick off what's returned.
4. The traveler is mailed when something is ready, sees which of their things are **Waiting for you**, and gets a receipt. They never see a tray.
5. Once a tray has been kept for the holding period, it's listed under **To clear**. If no open claim wants it, a clerk records that its things went to the police, were donated or were destroyed. An owner who comes too late can still be told where.

NOTES.md has the rules.

Times are saved and compared as the airport's clock showed them. So in the hour that repeats when the clocks go back, a tray can look as if it was found before its owner passed through, and it's then not suggested. Staff can correct a tray's time, under Trays, unless the tray is verified for a claim or something in it has been disposed of.

## Starting it

    ADMIN_EMAIL=you@example.com ADMIN_PASSWORD=a-long-password stet run --watch

Open http://127.0.0.1:8081 and sign in. Choose the time zone under Airport, since no tray can be logged until then, check how many days things are kept, and invite officers and clerks under People. Anyone else joins as a traveler, with a code that's mailed to them. `stet run` prints the mail. Admins can demote or disable each other.

    stet prove --thorough
    stet test --thorough --scripts    # needs Node 22.15 or later, Python 3 and Chromium
    stet accept                       # after the saved types change

## What's proved
The proofs take the store's word for how its tables and indexes work, and say nothing of a call that panics.

### Saved data
For every mutation, by `State.rules` in src/state.stet, which is also checked on every change:
- Once an object is released, that record is never changed or removed, so it can't go to a second claim or satisfy a second line.
- A line is satisfied by only one object, and an object is verified for only one claim.
- An object is only released from a tray that's verified for that claim, and never if it's the verified object of another claim.
- Nothing is released from a tray ahead of the object that it was verified by.
- When an object is verified, it has a recorded detail, hasn't been released, and is in a tray that wasn't found before the traveler's time range.
- A verification is only saved with a list that has nothing beyond what its tray then accounts for. Verifying a tray saves all that it does.
- While a verification stands, the claim's wording, the tray's time and the verified object don't change. It can't be undone once something has been released by it.
- Nothing more is verified for, or released to, a claim that's closed or withdrawn. Ending a claim undoes each verification that nothing was released by.
- No tray is logged while the airport has no time zone.
- Only staff change trays. Only a clerk or an admin verifies, releases or rules a tray out, and never for a claim that they filed as a traveler. That doesn't cover a claim that they took at the desk.
- A ruling is only saved with a list of what it covers, and that has nothing that the tray doesn't then account for. Ruling a tray out covers all that it does.
- No object is both disposed of, and verified or released. The record of a disposal is never changed or removed, and neither are the object and its tray's time.
- Only a clerk or an admin disposes of anything, and in their own name. An ID or passport only goes to the police, and so does anything that isn't due on the date in its record. That this date is the airport's is only tested.
- Nothing is disposed of while an open claim wants its tray, as src/expected.stet works that out from the saved rows. This rule alone isn't checked again as the server runs, except by the routes that dispose of things.
- An account has at most 30 claims of its own, and a claim has at most 50 messages from its traveler.

These are about changes, so they don't test rows that another release saved.

### What a clerk is sent
For any saved data, whenever `review.one`, `queue.page` or `to_clear.page` answers. The claims compare the reply with src/expected.stet, which works from the saved rows by counting, with no index and no pairing.
- A tray is only suggested for an open claim, and never if it was found before the time range, or has been verified for that claim.
- A ruling keeps a tray out just while it accounts for no more of any kind and color than the ruling covers. One with no such list, as an earlier release saved them, covers everything. A suggestion is marked just if it has a ruling.
- No tray is suggested twice, or below one that accounts for fewer lines. Any other tray that accounts for a line is only left out if the list is full, and all that are on it account for as many.
- A suggestion's count is the most missing lines that its objects can match in kind and color.
- Every tray that's verified for the claim is sent. A suggested or verified tray has all of its objects that aren't returned, disposed of or verified for another claim, so no companion is left out, even if travelers shared it.
- In a suggested or verified tray, no object is set beside two lines, and no line beside two objects. Nothing is offered or counted that has been returned or disposed of, or is verified for another claim.
- A claim's count in the queue is that of its first suggestion, or 0 if it has none.
- Each row of To clear has just the claims that want its tray.

They stop at the reply. Not covered are the order of ties, when a tray with only other colors is suggested, the list of lines that a tray lacks, the number of further suggestions, the list of trays to restore, which claims are in each pile and in what order, which trays are on To clear and what's left in them, and "No longer here".

### What a traveler is sent
src/secrecy.stet takes any two stores that differ only in their trays, in what's ruled out or disposed of, and in other people's claims, with whatever was verified for those or released to them. What a tray accounted for when it was verified for their own claim is the same in both, since that's no secret from them.
- A traveler gets the same answer or refusal from both when they list, open, file, correct or withdraw a claim, write to the desk, or ask about themselves or the airport. The stores still look alike afterward, so no series of those calls can tell them apart.
- Logging, correcting or deleting a tray makes only such a difference, and so does ruling one out, restoring it or disposing of its things. So does verifying, undoing, releasing, closing or reopening, to everyone but that claim's traveler.
- A receipt has only kinds and colors that were released to that claim, and no object's detail.
- "Waiting for you" has only kinds and colors that the claim is still missing, none more often than it's missing, and nothing unless a verified tray is waiting.
- It has just the missing things that the waiting trays accounted for when they were verified, in the claim's order, and the first where there are too few. That doesn't say that they're still there: a tray can be corrected, or a thing can go to someone who shared it. A tray that an earlier release verified lists nothing.

The compiler also checks that only src/access.stet, the rules and the indexes look inside a saved tray or claim when the server runs.

A new route for travelers has to be added to that file by hand. The proof doesn't cover signing in, mail or how long a reply takes, and it doesn't count the number of a traveler's own verified tray as a secret. Claim numbers show how many claims have been filed. That an open page is sent nothing when a tray is logged or disposed of, and that a disposal sends no mail, are only tested.

## What's only tested
- That the right calls succeed, and what stage a claim is then at. src/model.tests compares the server with a plain model, over random orders of verifying, releasing, ruling out, disposing, closing and undoing those.
- That a tray which has come back can be verified, and one that's still ruled out can't. src/rulings.tests also compares what's hidden with counting, over random corrections.
- That being listed as waiting doesn't keep a thing from being verified or returned for someone else.
- That a disposal takes all that was ticked or nothing, and is refused if any of it has changed.
- What a search of trays finds, a tray's status, and how an earlier release's rulings and set-up are read.
- That each role is refused the routes that aren't for it, and that the running server gives a traveler nothing away by any route. src/access.tests finds the routes by itself.
- What the proofs of a clerk's replies leave out, and messages and mail.
- That the handover form lists each object that it's sent, what it ticks to begin with, and which of the traveler's words are quoted beside an object.
- Every screen, with out-of-date pages, people acting at once, lost replies and crashes.
- Size: test/busy_airport.py logs 6,000 trays and 500 claims, and takes up to 200 of those through ruling out, rewording, verifying, returning or closing. It donates 1,000 trays at once and parts of 200 more, and checks all of To clear before and after. It then checks every claim's "No longer here", its pile and count in the queue, and its first 20 suggestions, ties included, and the whole ranking of every 25th. With all 500 open the clerks' queue took about 120 ms, and it grows with both numbers, since nothing expires. It took 1 s with 24,000 trays and 2,000 open claims, and 8 s with three times as many, and at 10 s it fails. To clear took under a tenth as long as the queue with 6,000 trays. A request can be 2 MB, which holds a page of 100 full trays. With a larger page size in the address, a clerk may have to tick fewer at a time.
- The longest wait: test/many_waiting.py verifies 500 full trays for one full claim, and checks its list after each. Opening that claim then took 2 ms.
- One account's share: test/greedy_traveler.py saves the largest claims and messages until it's refused, which comes to about 7 MB. The replies that the server keeps for a day, for retries, aren't counted. One account can take those to half of memory, where they stop growing.

Nothing stops a member of staff from passing a detail to a friend or to a second account, or a clerk from taking a claim at the desk for themselves. Each verification, release and disposal records who made it.

## Finding your way
- share/ has what both sides know: the kinds, the colors and a claim's report.
- src/ is the server. Start with state.stet, then access.stet, ranking.stet, verifying.stet, handover.stet and disposing.stet. src/proofs/ has lemmas, which you can skip.
- site/src/ is the page, with a file for each screen. src/showcase.tests sets up a realistic morning, and the same desk a month later, for screenshots.
- The page uses Stet's look, data_table, tabs, dialog, toasts, avatar and icons. It leaves out combobox and its MultiSelect, since a claim may name one kind twice, and a grid of pictures is quicker at a lane than typing. To clear has its own checkboxes in place of data_table's selection, which silently drops a ticked tray that leaves the page, where the clerk has to be told.

## Putting it online
Stet's pages are experimental, and `stet doc KNOWN.pages` lists their known bugs.

For a hosting service, run `stet release --verify --target x86_64-linux-gnu` and then `stet deploy docker`, which adds a Dockerfile and out/backup. Ship everything in out/, and give it these settings. `stet doc DEPLOY BACKUPS` has the rest.
- HOST=0.0.0.0 serves other machines, and PORT is 8080 by default. HOSTS lists the names that people call it by, separated by commas, such as notes.example.com or a router's nas.lan or nas.fritz.box. The server refuses any other, apart from an address or a local name such as localhost.
- STET_BEHIND_PROXY=https says that a proxy in front of it handles TLS. With no proxy, as on a local network, set it to `none`. Passwords and cookies then travel unencrypted.
- DATA is the folder that it saves in, which has to be on a disk that lasts. After the first start, set DATA_THERE=1, so that it won't start empty if that disk is missing. Back it up with `out/backup --from FOLDER --to NEW_FOLDER`, and never with cp. Take one before you upgrade, since an older release may refuse what a newer one has saved.
- ADMIN_EMAIL and ADMIN_PASSWORD add an admin. Use an address that's yours, since its mail can reset the password. If no admin can sign in, a new address adds another.
- SMTP is the mail relay's HOST:PORT, and SMTP_LOGIN is user:password@HOST if it needs a login. MAIL_FROM is the sender's address, and SITE_URL is where a mail's links lead.
