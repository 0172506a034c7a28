# Left in the Same Tray

An airport checkpoint's lost property desk. Things that are found together stay linked, so one distinctive object can identify a plain belt or charger.

1. An **officer** logs each abandoned tray: its lane, its time, and each object's kind, color and any detail that only its owner would know.
2. A **traveler** reports everything that's missing in one claim, and says roughly when they passed through. A clerk can also take a claim at the counter.
3. A **clerk** sees whole trays ranked by how many claimed objects they account for, with the companions that the traveler hasn't mentioned. They can write to the traveler, verify one distinctive object, and tick off what's returned.
4. The traveler is mailed when something is ready, and gets a receipt. They never see a tray.

NOTES.md has the rules, and the questions that the brief left open.

## Starting it

    ADMIN_EMAIL=you@example.com ADMIN_PASSWORD=a-long-password stet run --watch

Open http://127.0.0.1:8081 and sign in. Set the time zone under Airport, and invite officers and clerks under People. Anyone else joins as a traveler, with a code that's mailed to them. `stet run` prints the mail. Admins can demote or disable each other.

    stet prove --thorough
    stet test --thorough --scripts    # needs Node 22.15 or later, Python 3 and Chromium
    stet accept                       # after the saved types change

## What's proved
For every mutation, by `State.rules` in src/state.stet, which is also checked on every change:
- Once an object is released, that record is never changed or removed, so it can't go to a second claim or satisfy a second line.
- An object is only released from a tray that's verified for that claim, and never if it's the verified object of another claim.
- When an object is verified, it has a recorded detail, hasn't been released, and is in a tray that wasn't found before the traveler's time range.
- While a verification stands, the claim's wording, the tray's time and the verified object don't change. It can't be undone once something has been released by it.
- Only staff change trays. Only a clerk or an admin verifies or releases, and never for a claim that their own account filed.

For any lines and trays, in src/pairing.stet and src/ranking.stet:
- A suggestion uses each object for at most one line, and each line for at most one object. No line goes without an exact match while an object of its kind and color does too.
- A tray that was found before the time range is never suggested, and no other tray is left out if it has a missing thing's kind and color.
- A tray is never ranked below one that accounts for fewer lines.

Choosing which saved trays and lines go into that ranking, dropping the trays that a clerk has already verified or ruled out, and drawing the answer are only tested.

For secrecy, the compiler checks that only src/access.stet, the rules and the indexes look inside a saved tray or claim. It's proved that logging or correcting a tray doesn't change what a traveler is sent when they open a claim.

## What's only tested
- That no other route tells a traveler about a tray, or shows them someone else's claim.
- That a line gets only one released object, and an object is verified for only one claim. The store's unique indexes also refuse both.
- That the right calls succeed, the order of ties, the stages of a claim, messages and mail.
- Every screen, with out-of-date pages, people acting at once, lost replies and crashes.
- Size: test/busy_airport.py checks rankings among 6,000 trays and 500 open claims. There the clerks' queue took about 80 ms, and it grows with both numbers.

Nothing stops a member of staff from passing a detail to a friend, or to a second account. Each verification and release records who made it.

## Finding your way
- share/ has what both sides know: the kinds, the colors and a claim's report.
- src/ is the server. Start with state.stet, then access.stet, ranking.stet, verifying.stet and handover.stet.
- site/src/ is the page, with a file for each screen. src/showcase.tests sets up a realistic morning for screenshots.
- The page uses Stet's look, data_table, tabs, dialog, toasts, avatar and icons. It leaves out combobox and its MultiSelect, since a claim may name one kind twice, and a grid of pictures is quicker at a lane than typing.

## Putting it online
Stet's pages are experimental, and `stet doc KNOWN.pages` lists their known bugs.

For a hosting service, run `stet release --verify --target x86_64-linux-gnu` and then `stet deploy docker`, which adds a Dockerfile and out/backup. Ship everything in out/, and give it these settings. `stet doc DEPLOY BACKUPS` has the rest.
- HOST=0.0.0.0 serves other machines, and PORT is 8080 by default. HOSTS lists the names that people call it by, separated by commas, such as notes.example.com or a router's nas.lan or nas.fritz.box. The server refuses any other, apart from an address or a local name such as localhost.
- STET_BEHIND_PROXY=https says that a proxy in front of it handles TLS. With no proxy, as on a local network, set it to `none`. Passwords and cookies then travel unencrypted.
- DATA is the folder that it saves in, which has to be on a disk that lasts. After the first start, set DATA_THERE=1, so that it won't start empty if that disk is missing. Back it up with `out/backup --from FOLDER --to NEW_FOLDER`, and never with cp.
- ADMIN_EMAIL and ADMIN_PASSWORD add an admin. Use an address that's yours, since its mail can reset the password. If no admin can sign in, a new address adds another.
- SMTP is the mail relay's HOST:PORT, and SMTP_LOGIN is user:password@HOST if it needs a login. MAIL_FROM is the sender's address, and SITE_URL is where a mail's links lead.
