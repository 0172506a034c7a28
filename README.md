# Left in the Same Tray

This is a web app for an airport checkpoint's lost property desk. Things that are found together stay linked, so one distinctive object can identify a plain belt or charger.

An **officer** logs each abandoned tray. A **traveler** reports everything that's missing in one claim, and never sees a tray. A **clerk** is shown whole trays, ranked by how much of the claim they account for. The clerk verifies one distinctive object, and records what goes back. A clerk can also take a claim at the desk, for someone who has no account.

Trays that have been kept long enough are listed under To clear. Their things then go to the police, are donated or are destroyed, unless an open claim *wants* the tray. It does if the tray is verified for it, or is suggested for it and was found at most an hour after its time range.

NOTES.md has the rules.

## Try it
Ann has left a laptop, a belt and a charger at security. In this example you play both her and the admin, who can do all that an officer or a clerk can.

Start the server from this folder. It saves in data/, so it's empty if that isn't there yet. It prints its mail in place of sending it.

    ADMIN_EMAIL=you@example.com ADMIN_PASSWORD=a-long-password stet run

1. **Set up the airport.** Open http://127.0.0.1:8080, and sign in as `you@example.com` with `a-long-password`. Go to Airport, choose the time zone UTC, and press Save.
2. **Log the tray.** Go to Log a tray, and type `3` as the lane. Tick "It was found earlier, not just now", and enter January 5, 2026, at 10:00 AM. Press Laptop, pick silver, and type `Fox sticker on the lid` below the colors. Add a black belt and a white charger, with no details, and press Log tray. The page says "Logged. Keep its things together, and write Tray 1 on the tag."
3. **Join as Ann.** Open the same address in a private window, and press Create an account. Enter `ann@example.com`, `Ann` and `another-password`, and press Join. The terminal prints "Your code to join", with a code on the next line. Type that code, and press Join again.
4. **File her claim.** Press Report missing things, and enter January 5, 2026, no earlier than 9:50 AM and no later than 10:10 AM. Add a silver laptop with the detail `It has a fox on it`, and a black belt. She has forgotten the charger. Press Send claim, and claim 1001 appears, with "We're looking".
5. **Verify the laptop.** In the admin's window, go to Claims and press Ann. Tray 1 is suggested with "2 of 2", and its charger is marked "Not mentioned". Press Verify beside the laptop, choose "They described its detail", and press It's theirs. The terminal prints the mail "Claim 1001: We have something of yours", and Ann's page lists the laptop and the belt under "Waiting for you".
6. **Return her things.** In the admin's window, the laptop and the belt are already ticked. Tick the charger too, press Return 3 things, and then press Record as returned. The claim is now "All returned". Ann's page says "Everything is back with you", and has a receipt headed "3 things returned".

At a real desk, the admin invites officers and clerks under People. Admins can demote or disable each other.

## Its limits
Matching and returning:
- Details aren't compared, so the clerk has to read them. Things of one kind and color are paired in the order they were entered, with a verified object first. "Counts as" changes that at the handover.
- A match that the clerk unticked is ticked again after a return from its tray.
- The queue doesn't count a thing that's added to a tray after a return from it.
- "Waiting for you" stays as it was at the verification. A thing stays listed even if it's corrected out of the tray, or goes to someone who shared the tray. A tray that was verified before the list existed lists nothing.
- A ruling ("Not theirs") that an earlier release saved can hide an object that the clerk wasn't shown. It goes only by what the tray then accounted for, and the oldest ones stand until the tray is restored.
- In the hour that repeats when the clocks go back, a tray can look as if it was found before its owner passed through, and it's then not suggested. Staff can correct its time under Trays.

Disposing, and trusting staff:
- A tray that was found over an hour after a claim's time range can be disposed of though it's that claim's best suggestion, and "No longer here" doesn't show it.
- Staff can delete or backdate a wanted tray that isn't verified, and no screen shows who did.
- Nothing stops staff from passing a detail to a friend or a second account. One clerk can take a claim at the desk, even for themselves, and see it through. Each verification, return and disposal records who made it.

Forms and mail:
- A half-filled form loses its objects at a reload.
- A desk claim's name and phone number can't be corrected.
- After a crash, a mail may go twice running.

Size:
- An account can file 30 claims in all, and none while it has 3 open, though a clerk may reopen one beyond that. It can save about 7 MB. That leaves out the replies that are kept for a day for retries, which one account can grow to half of the server's memory.
- Nothing expires, so trays and claims stay until someone deals with them. The clerks' queue took about 120 ms with 6,000 trays and 500 open claims, 1 s with four times as many of each, and 8 s with twelve times as many. At 10 s it fails.
- A request can be 2 MB, which holds 100 full trays. With a larger page of To clear, a clerk may have to tick fewer at a time.

## What's proved
The proofs are about what the server saves and replies, and not about the screens or the mail. They take the store's word for how its tables work, and say nothing of a call that panics.

**Every change to the saved data obeys the rules in src/state.stet.** Those don't cover what another release saved. The main ones are these:
- No object goes to two claims, or is both returned and disposed of, and neither record is ever changed. One object satisfies only one line of a claim, and one line takes only one object.
- Things are only returned from a tray that's verified for that claim, never ahead of the verified object, and never if they're verified as someone else's.
- A verified object has a recorded detail, is verified for only one claim, and wasn't found before that claim's time range. While the verification stands, the object, the tray's time and the claim's wording don't change.
- Nothing is verified for, or returned to, a claim that's closed or withdrawn.
- Nothing is disposed of while an open claim wants its tray. An ID or passport only goes to the police, and so does anything that isn't due by the date in the disposal's record.
- Only staff change trays. Only a clerk or an admin disposes of things. Only they verify, return or rule out, and never for a claim that they filed as a traveler.

**What a clerk is sent agrees with plain counting,** as it's done in src/expected.stet.
- A tray that was found before the time range is never suggested. Every other tray that accounts for something on an open claim is, unless it's verified or ruled out for that claim, or the list is already full of trays that are as good.
- No tray is suggested twice, or below one that accounts for less. Each count is right, and so is the claim's count in the queue.
- A suggested or verified tray has every object that's still here and isn't verified for another claim, so no companion is left out.
- A new ruling hides its tray, and never hides a matching object that wasn't there and free when it was made.
- Each row of To clear has just the claims that want its tray.

**A traveler's calls tell them nothing about the trays, or about other people's claims.** They learn only the number of claims that have been filed and, of a tray that's verified for them, what it then accounted for and what they were given. "Waiting for you" has just those of their missing things, and a receipt has only what they were given. The proof, in src/secrecy.stet, covers listing, opening, filing, correcting and withdrawing a claim, writing to the desk, and asking about themselves or the airport. It leaves out signing in and how long a reply takes, and doesn't count their verified tray's number as a secret.

## What's only tested
- The right calls succeed, and leave a claim at the right stage. src/model.tests compares the server with a plain model, over random orders of the desk's work.
- Each role is refused the routes that aren't for it, so a traveler can't ask for the tray list.
- The rest of each reply is right. That includes the order of ties, which look-alike gets a line, trays with only other colors, searches, statuses, which rows each list has, "No longer here", and that a receipt leaves nothing out.
- A disposal has the airport's date, and takes all that was ticked or nothing.
- A claim's mails describe nothing and go in order, even if the relay fails or the server crashes.
- The screens work, also with out-of-date pages, people acting at once and lost replies. A return or a ruling saves just what the screen showed, and a clerk's view of a claim fits widths from 320 to 1,920. src/readme.tests follows the example above.
- The built server copes with 6,000 trays and 500 claims, with 500 trays waiting for one claim, and with a traveler who saves all that they can. Those scripts are in test/.

To run the proofs and the tests, use these commands. The tests need Node 22.15 or later, Python 3 and Chromium.

    stet prove --thorough
    stet test --thorough --scripts

## Finding your way
- share/ has what both sides know, such as the kinds, the colors and a claim's report.
- src/ is the server. Start with state.stet, and then read access.stet, ranking.stet, verifying.stet, rulings.stet, handover.stet and disposing.stet.
- site/src/ is the page, with a file for each screen. It uses Stet's look, data_table, tabs, dialog, toasts, avatar and icons. It leaves out combobox and its MultiSelect, since a claim may name one kind twice, and a grid of pictures is quicker at a lane than typing. To clear has its own checkboxes, since data_table's selection silently drops a ticked tray that leaves the page.

## Putting it online
Stet's pages are experimental, and `stet doc KNOWN.pages` lists their known bugs.

For a hosting service, run `stet release --verify --target x86_64-linux-gnu` and then `stet deploy docker`, which adds a Dockerfile and out/backup. Ship everything in out/, and give it these settings. `stet doc DEPLOY BACKUPS` has the rest.
- HOST=0.0.0.0 serves other machines, and PORT is 8080 by default. HOSTS lists the names that people call it by, separated by commas, such as notes.example.com or a router's nas.lan or nas.fritz.box. The server refuses any other, apart from an address or a local name such as localhost.
- STET_BEHIND_PROXY=https says that a proxy in front of it handles TLS. With no proxy, as on a local network, set it to `none`. Passwords and cookies then travel unencrypted.
- DATA is the folder that it saves in, which has to be on a disk that lasts. After the first start, set DATA_THERE=1, so that it won't start empty if that disk is missing. Back it up with `out/backup --from FOLDER --to NEW_FOLDER`, and never with cp. Take one before you upgrade, since an older release may refuse what a newer one has saved.
- ADMIN_EMAIL and ADMIN_PASSWORD add an admin. Use an address that's yours, since its mail can reset the password. If no admin can sign in, a new address adds another.
- SMTP is the mail relay's HOST:PORT, and SMTP_LOGIN is user:password@HOST if it needs a login. MAIL_FROM is the sender's address, and SITE_URL is where a mail's links lead.
