# Left in the Same Tray

An airport checkpoint's lost property desk. Things that are found together stay linked, so one distinctive object can identify a plain belt or charger.

1. An **officer** logs each abandoned tray: its lane, its time, and each object's kind, color and any detail that only its owner would know.
2. A **traveler** reports everything that's missing in one claim, and says roughly when they passed through. A clerk can also take a claim at the counter.
3. A **clerk** sees whole trays ranked by how many claimed objects they account for, with the companions that the traveler hasn't mentioned. They can write to the traveler, verify one distinctive object, and tick off what's returned.
4. The traveler is mailed when something is ready, sees which of their things are **Waiting for you**, and gets a receipt. They never see a tray.
5. Once a tray has been kept for the holding period, it's listed under **To clear**. If no open claim wants it, a clerk records that its things went to the police, were donated or were destroyed. An owner who comes too late can still be told where.

NOTES.md has the rules.

## Its limits
- **"Waiting for you" stays as it was at the verification,** so a listed thing may no longer be there. It stays listed if the tray is corrected, or if it goes to someone who shared the tray. A tray that was verified before the list existed lists nothing.
- **Details aren't compared, so the clerk has to read them.** Things of one kind and color are paired in the order they were entered, with a verified object first. "Counts as" changes that at the handover.
- **The limit of 3 open claims is on filing.** A clerk may reopen one beyond it.
- **A ruling that an earlier release saved can still hide an object that the clerk wasn't shown.** To see the tray as it is now, restore it.
- Times are saved and compared as the airport's clock showed them. So in the hour that repeats when the clocks go back, a tray can look as if it was found before its owner passed through, and it's then not suggested. Staff can correct a tray's time, under Trays, unless the tray is verified for a claim or something in it has been disposed of.

## Starting it

    ADMIN_EMAIL=you@example.com ADMIN_PASSWORD=a-long-password stet run --watch

Open http://127.0.0.1:8081 and sign in. Choose the time zone under Airport, since no tray can be logged until then, check how many days things are kept, and invite officers and clerks under People. Anyone else joins as a traveler, with a code that's mailed to them. `stet run` prints the mail. Admins can demote or disable each other.

    stet prove --thorough
    stet test --thorough --scripts    # needs Node 22.15 or later, Python 3 and Chromium
    stet accept                       # after the saved types change

## What's proved
The proofs are about what the server saves and replies, and not about the screens or the mail. They take the store's word for how its tables and indexes work, and say nothing of a call that panics.

Some words that are used below:
- A *line* is one thing on a claim. A tray *accounts for* a missing line if it has an object of the same kind and color that isn't returned, disposed of or verified as someone's. Each object counts for one line.
- A *ruling* is a clerk's "Not theirs". It *covers* what the tray accounted for at the time, and *names* each free object that had a missing thing's kind and color.
- A verified tray is *waiting* until something from it is returned to that claim.

### Saved data
Every change obeys these rules. Most are in `State.rules` in src/state.stet, and are checked again as the server runs. They don't test what another release saved.

Verifying and returning:
- The record of a return is never changed or removed, so an object can't go to a second claim or satisfy a second line.
- A line is satisfied by only one object, and an object is verified for only one claim.
- To be verified, an object has to have a recorded detail, still be here, and be in a tray that wasn't found before the traveler's time range.
- An object is only returned from a tray that's verified for that claim, and never if it's the verified object of another claim.
- Nothing is returned from a tray ahead of the object that it was verified by.
- While a verification stands, the claim's wording, the tray's time and the verified object don't change. It can't be undone once something has been returned by it.
- Nothing more is verified for, or returned to, a claim that's closed or withdrawn. Ending a claim undoes the verification of each waiting tray.
- Verifying a tray, or ruling it out, saves just what it then accounts for.
- A new ruling hides its tray. It names only objects that are free, and just those that the clerk's page said it was showing. Whatever happens later, it never hides a free object of a missing thing's kind and color unless that was free at the ruling too, with that kind and color.

Disposing:
- No object is both disposed of, and verified or returned. The record of a disposal is never changed or removed, and neither are the object and its tray's time.
- An ID or passport only goes to the police, and so does anything that isn't yet due. That goes by the date in the disposal's record. That this is the airport's date is only tested.
- Nothing is disposed of while an open claim wants its tray. A claim wants the trays that are verified for it, and those that are suggested for it and were found at most an hour after its time range. **A later tray can be disposed of, even if it's the claim's best suggestion.**

Who may do what:
- Only staff change trays, and none is logged until the airport has a time zone.
- Only a clerk or an admin verifies, returns or rules a tray out, and never for a claim that they filed as a traveler. That doesn't cover a claim that they took at the desk.
- Only a clerk or an admin disposes of anything, and in their own name.
- An account has at most 30 claims of its own, and a claim has at most 50 messages from its traveler.

### What a clerk is sent
These hold for any saved data. The proofs compare each reply with src/expected.stet, which works out the answer by plain counting.
- A tray is only suggested for an open claim, and never if it was found before the time range, or has been verified for that claim.
- A tray that's ruled out stays out, except while it accounts for something that the ruling doesn't cover, or has a free object of a missing thing's kind and color that the ruling doesn't name. It's then suggested again, marked as ruled out earlier. A ruling from before objects were named goes only by what it covers, and the oldest cover everything.
- Apart from those, every tray that accounts for a line is suggested, unless the list is already full of trays that account for at least as many.
- No tray is suggested twice, or below one that accounts for fewer lines.
- A suggestion's count is the number of lines that it accounts for. A claim's count in the queue is that of its first suggestion, or 0 if it has none.
- Every tray that's verified for the claim is sent.
- A suggested or verified tray has just its objects that aren't returned, disposed of or verified for another claim. So no companion is left out, even if travelers shared the tray.
- No object in a tray is set beside two lines, and no line beside two of its objects.
- Each row of To clear has just the claims that want its tray.

These parts of the replies aren't proved:
- On a claim: the order of ties, which of two look-alikes gets a line, when a tray with only other colors is suggested, that each match in a verified tray is marked as claimed, the lines that a tray lacks, the number of further suggestions, the trays to restore, and "No longer here".
- In the queue: which claims are in each pile, and in what order.
- On To clear: which trays are listed, and what's left in them.

### What a traveler is sent
A traveler can't learn about the trays, what's been ruled out or disposed of, or what's on other people's claims. The exception is a tray that's verified for their own claim, where they may learn what it then accounted for, and what they were given from it. src/secrecy.stet has the proof.
- Whatever those secrets are, a traveler gets the same answer or refusal when they list, open, file, correct or withdraw a claim, write to the desk, or ask about themselves or the airport. That holds for any series of those calls.
- Logging, correcting or deleting a tray changes none of those answers. Nor does ruling it out, restoring it or disposing of its things. Verifying, undoing, returning, closing and reopening change them only for that claim's traveler.
- A receipt has only kinds and colors that were returned to that claim, and no object's detail. That it leaves nothing out is only tested.
- "Waiting for you" has only kinds and colors that the claim is still missing, none more often than it's missing, and nothing unless a tray is waiting.
- It has just the missing things that the waiting trays accounted for when they were verified, in the claim's order. If two black belts are missing and one was found, it has the first. A tray that an earlier release verified lists nothing.

The proof covers only the calls named above, and a new one for travelers has to be added to it by hand. That a traveler is refused the staff's calls, such as the tray list, is only tested. So is that their open page is sent nothing when a tray is logged or disposed of, and that a disposal sends no mail. The proof leaves out signing in and how long a reply takes, and doesn't count the number of a traveler's own verified tray as a secret. Claim numbers show how many claims have been filed.

The compiler also checks that only src/access.stet, the rules and the indexes look inside a saved tray or claim when the server runs.

## What's only tested
- That the right calls succeed, and what stage a claim is then at. src/model.tests compares the server with a plain model, over random orders of verifying, releasing, ruling out, disposing, closing and undoing those.
- That "Not theirs" sends the objects that are on the screen. That a tray which has come back can be verified, and one that's still ruled out can't. src/rulings.tests also compares what's hidden with counting, over random corrections.
- That being listed as waiting doesn't keep a thing from being verified or returned for someone else.
- That a disposal takes all that was ticked or nothing, and is refused if any of it has changed.
- What a search of trays finds, a tray's status, and how an earlier release's rulings and set-up are read.
- That each role is refused the routes that aren't for it, and that the running server gives a traveler nothing away by any route. src/access.tests finds the routes by itself.
- What the proofs of a clerk's replies leave out, and messages and mail.
- That a claim's mails go in order. src/notices.tests tries that while the relay defers, refuses or is down, and the server crashes. It's the order in which the relay takes them, and after a crash one may go twice running.
- That a return records just what the handover form showed, and that anything can be returned as something that isn't on the claim. src/handover.tests fills in forms at random for both.
- That the form lists each object that it's sent, what it ticks to begin with, and which of the traveler's words are quoted beside an object.
- That a clerk's view of a claim fits the window. src/widths.tests measures it in Chromium, at 13 widths from 320 to 1,920, with the longest names and descriptions.
- Every screen, with out-of-date pages, people acting at once, lost replies and crashes.
- Size: test/busy_airport.py logs 6,000 trays and 500 claims, and takes up to 200 of those through ruling out, rewording, verifying, returning or closing. It donates 1,000 trays at once and parts of 200 more, and checks all of To clear before and after. It then checks every claim's "No longer here", its pile and count in the queue, and its first 20 suggestions, ties included, and the whole ranking of every 25th. With all 500 open the clerks' queue took about 120 ms, and it grows with both numbers, since nothing expires. It took 1 s with 24,000 trays and 2,000 open claims, and 8 s with three times as many, and at 10 s it fails. To clear took under a tenth as long as the queue with 6,000 trays. A request can be 2 MB, which holds a page of 100 full trays. With a larger page size in the address, a clerk may have to tick fewer at a time.
- The longest wait: test/many_waiting.py verifies 500 full trays for one full claim, and checks its list after each. Opening that claim then took 2 ms.
- One account's share: test/greedy_traveler.py saves the largest claims and messages until it's refused, which comes to about 7 MB. The replies that the server keeps for a day, for retries, aren't counted. One account can take those to half of memory, where they stop growing.

Nothing stops a member of staff from passing a detail to a friend or to a second account, or a clerk from taking a claim at the desk for themselves. Each verification, return and disposal records who made it.

## Finding your way
- share/ has what both sides know: the kinds, the colors and a claim's report.
- src/ is the server. Start with state.stet, then access.stet, ranking.stet, verifying.stet, handover.stet and disposing.stet. src/proofs/ has lemmas, which you can skip.
- site/src/ is the page, with a file for each screen. src/showcase.tests sets up a realistic morning, and the same desk a month later, for screenshots.
- The page uses Stet's look, data_table, tabs, dialog, toasts, avatar and icons. It leaves out combobox and its MultiSelect, since a claim may name one kind twice, and a grid of pictures is quicker at a lane than typing. To clear has its own checkboxes in place of data_table's selection, which silently drops a ticked tray that leaves the page, where the clerk has to be told.

## Putting it online
Stet's pages are experimental, and `stet doc KNOWN.pages` lists their known bugs.

For a hosting service, run `stet release --verify --target x86_64-linux-gnu` and then `stet deploy docker`, which adds a Dockerfile and out/backup. Ship everything in out/, and give it these settings. `stet doc DEPLOY BACKUPS` has the rest.
- HOST=0.0.0.0 serves other machines, and PORT is 8080 by default. HOSTS lists the names that people call it by, separated by commas, such as notes.example.com or a router's nas.lan or nas.fritz.box. The server refuses any other, apart from an address or a local name such as localhost.
- STET_BEHIND_PROXY=https says that a proxy in front of it handles TLS. With no proxy, as on a local network, set it to `none`. Passwords and cookies then travel unencrypted.
- DATA is the folder that it saves in, which has to be on a disk that lasts. After the first start, set DATA_THERE=1, so that it won't start empty if that disk is missing. Back it up with `out/backup --from FOLDER --to NEW_FOLDER`, and never with cp. Take one before you upgrade, since an older release may refuse what a newer one has saved.
- ADMIN_EMAIL and ADMIN_PASSWORD add an admin. Use an address that's yours, since its mail can reset the password. If no admin can sign in, a new address adds another.
- SMTP is the mail relay's HOST:PORT, and SMTP_LOGIN is user:password@HOST if it needs a login. MAIL_FROM is the sender's address, and SITE_URL is where a mail's links lead.
