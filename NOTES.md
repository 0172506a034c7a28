# Notes

## Rules that must always hold
Who may see and do what:
- A **traveler** files claims, and sees, corrects and withdraws only their own. Anyone can join as one.
- An **officer** logs, sees and corrects trays, and sees only the number of a claim that an object went to.
- A **clerk** does what an officer does, sees every claim, verifies objects, and records what was returned or disposed of.
- An **admin** does what a clerk does, gives out roles and sets up the airport.

Whoever is asking:
1. Travelers never see the tray list, and can tell nothing when a tray is logged, corrected, ruled out, brought back or disposed of. A receipt has only what they were given.
2. One found object satisfies only one line of a claim, and one line is satisfied by only one object.
3. A tray found before the traveler's time range is never suggested, and can't be verified for that claim.
4. A tray that accounts for more of a claim is never ranked below one that accounts for less.
5. An object leaves the desk only once, so none is released to two claims, and what's been disposed of is never offered, verified or returned. The record of a release or a disposal is never changed or removed.
6. Nothing is returned from a tray until a clerk has verified one distinctive object in it for that claim, and nothing is returned ahead of that object.
7. An object that's verified as one traveler's isn't verified for another, released to them or disposed of.
8. Nobody verifies or releases anything, or rules a tray out, for a claim that they filed as a traveler.
9. While a verification stands, its claim isn't reworded. An object that's verified, returned or disposed of doesn't change, nor does its tray's time, and the tray can't be deleted.
10. Nothing more is verified for, or released to, a claim that's closed or withdrawn.
11. No tray is logged until the airport's time zone has been chosen.
12. A ruling that this release saves never hides a match that the tray didn't then have, or a matching object that the clerk wasn't shown.
13. A clerk is shown every free companion in a verified tray, also when travelers shared it.
14. Nothing is disposed of while an open claim wants its tray. An ID or passport only goes to the police, and so does anything that isn't due.
15. "Waiting for you" has only things that the traveler reported and is still missing, each at most once, with no recorded detail, tray number or shelf. It reserves nothing, so it changes no ranking, and nothing about what can be verified, returned or disposed of.
16. A return records just what the form showed.
17. A claim's mails never go out of order, even across a restart.

## Other rules

### Times
- Every time is what the airport's clock showed, wherever the person is now. Changing the time zone doesn't change saved times.
- No time zone is chosen in advance, and choosing UTC counts. Until an admin has saved one, Log a tray has no form, and claims and disposals go by UTC. An airport that an earlier release saved has one if anything in its set-up was changed.
- A tray that's logged as found just now gets the time when it's saved. It can't be given a time in the future.
- A claim's time range is within one day, includes its first minute, and can't begin in the future.

### Claims and mail
- A tray or a claim has up to 20 objects, and each side can write 50 messages on a claim.
- Staff can't file or reword their own claims, since they can read the trays. A clerk takes one for them.
- A clerk can reword only a claim that was taken at the desk. Such a claim has no messages or mail.
- A claim is finished when every line is returned and no verified tray is waiting. A companion can still be returned after that.
- Closing or withdrawing a claim undoes each verification that nothing was returned by. A clerk can reopen either.
- A traveler is mailed when a tray is verified, when that's undone, when the desk writes, and when it closes the claim. The mail describes nothing.
- A mail waits only for the one before it about the same claim. One that's refused for good, or has been failing for three days, is given up and logged, and the next then goes.

### Suggestions and searches
- A tray accounts for a missing line only if a free object has the same kind and color. An object is free unless it's returned, disposed of or verified as someone's. The same kind in another color is pointed out, and the clerk may count it as that line when returning it.
- A tray is late if it was found over an hour after the time range. One with only other colors is suggested last, and not at all if it's late. There's no limit on how late any other may be.
- Ties go to the tray that isn't late, then to more matches in other colors, then to the traveler's lane, then to the earlier tray.
- Only clerks are told of companions. Beside an object, a clerk is shown what the traveler wrote of every missing thing of its kind.
- In a search of trays, each typed word matches only where no digit or Latin letter comes just before it, so the start of a word is enough. In a search of claims, it matches anywhere.

### Rulings
- "Not theirs" hides a tray from a claim, and replaces any earlier ruling. It saves what the tray accounts for, and each free object of a missing thing's kind and color. If either changes as the clerk presses, nothing is saved, and they can press again. Restore removes the ruling, and is offered only while the tray is hidden.
- The tray is back while it accounts for anything more (another kind and color, or one more of the same), or has such an object that the ruling didn't save. An object whose kind or color has been corrected counts as a new one, but fewer matches or a reworded detail bring nothing back. A tray that's back is suggested, counted, wanted and verifiable as usual, and is marked "Ruled out earlier".

### Verifying and returning
- An object is distinctive if the staff recorded a detail for it that only its owner would know. If nothing in a tray is, a clerk inspects it and records a detail first.
- A clerk may verify any distinctive object in a suggested tray, even a companion. A shared tray can be verified for several claims, each by a different object.
- A verification can be undone until something is returned by it. If its object can't go back with the first things from the tray, the clerk undoes it and verifies another.
- "Waiting for you" shows the kind and color of each missing thing that the claim's verified trays accounted for when they were verified, in the claim's order, and isn't shown if it's empty. One object lists one thing, though in a shared tray it may be on two travelers' lists, and where there are too few, the first are listed. A tray stops counting once anything is returned from it to that claim, or its verification is undone.
- The handover form starts with the verified object and the exact matches ticked. It leaves out a match while a verified object of the same kind is waiting in any tray, since that may be the one that's claimed.
- Any ticked object, even the verified one, has "Counts as" whenever a thing of its kind is missing, and can be returned as "Something that isn't on the claim", which uses up no line. A choice of a line lapses once that's been returned, and the object then counts as whatever the form shows.
- A return can't be undone, so the clerk has to confirm each one. If a chosen line is returned meanwhile, nothing is saved, and they can press again.
- The handover form fits its card at every width from 320, with its warnings and all of the traveler's words readable, whatever was typed.

### Disposing
- An admin sets the holding period, from 1 to 365 days. It starts at 30, a change applies to every tray, and travelers may know it. A tray is due once that many whole days have passed after the day it was found, which changes nothing by itself.
- An open claim wants a tray that's suggested for it and isn't late, even with only other colors. It also wants one that's verified for it, even after a return, since the traveler may come back for a companion.
- A disposal is to Police, Donated or Destroyed, with a reference of up to 100 characters or none. It has to be confirmed, and either all that's ticked goes or none does. All staff see its record on the tray's page.
- If an object has changed since it was ticked, or on To clear what's left in a ticked tray has, nothing is saved. The refusal names each, and the clerk can look and press again.
- In Trays, what's been disposed of is struck out, and a search still finds it. A tray with nothing left and something disposed of is "Cleared". Its other statuses go by returns alone.
- To clear lists the due trays that still hold something, even a verified object, earliest found first and then by number. Turning its page drops the ticks, and "Tick all unwanted" ticks each tray on the page that no claim wants.
- "No longer here" shows clerks, on an open claim, each disposed object of the same kind as a missing line, whose tray was found neither before the time range nor late. The earliest found is first. Colors and rulings don't affect it, and it counts toward no ranking.
