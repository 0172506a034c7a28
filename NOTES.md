# Notes

## Rules that must always hold
Who may see and do what:
- A **traveler** files claims, and sees, corrects and withdraws only their own. Anyone can join as one.
- An **officer** logs, sees and corrects trays, and sees only the number of a claim that an object went to.
- A **clerk** does what an officer does, sees every claim, verifies objects, and records what was returned or disposed of.
- An **admin** does what a clerk does, gives out roles and sets up the airport.

Whoever is asking:
1. Travelers never see the tray list. Logging or correcting a tray changes nothing that they can see, and a receipt has only what they were given.
2. One found object satisfies only one line of a claim, and one line is satisfied by only one object.
3. A tray found before the traveler's time range is never suggested, and can't be verified for that claim.
4. A tray that accounts for more of a claim is never ranked below one that accounts for less.
5. No object is released to two claims. The record of a release is never changed or removed.
6. Nothing is returned from a tray until a clerk has verified one distinctive object in it for that claim, and nothing is returned ahead of that object.
7. An object that's verified as one traveler's isn't verified for another, or released to them.
8. Nobody verifies or releases anything, or rules a tray out, for a claim that they filed as a traveler.
9. What a verification rested on doesn't change while it stands: the claim, the tray's time and the object.
10. Nothing more is verified for, or released to, a claim that's closed or withdrawn.
11. No tray is logged until the airport's time zone has been chosen.
12. A ruling never hides a match that the tray didn't have when the ruling was made, or a matching object that the clerk wasn't shown. One that an earlier release saved works as it did.
13. Travelers can tell nothing of a ruling, or of a tray's coming back.
14. A clerk is shown every free companion in a verified tray, also when travelers shared it.
15. An object leaves the desk only once. What's been disposed of is never offered, verified, returned or disposed of again, and its record never changes. Nor do the object and its tray's time, and the tray can't be deleted.
16. Nothing is disposed of while an open claim wants its tray, or before it's due except to the police.
17. An ID or passport is only disposed of to the police, and a verified object isn't disposed of at all.
18. Travelers can tell nothing of a disposal.
19. "Waiting for you" has only things that the traveler reported and is still missing, each at most once. It has no recorded detail, tray number or shelf.
20. Being listed there reserves nothing. It changes no ranking, and nothing about what can be verified, returned or disposed of.
21. A return records just what the form showed.
22. A claim's mails never go out of order, even across a restart.

## Other rules
- Every time is what the airport's clock showed, wherever the person is now. That goes for the hour that repeats when the clocks go back, too.
- No time zone is chosen in advance, and choosing UTC counts. Until an admin has saved one, Log a tray has no form, and claims and disposals go by UTC. An airport that an earlier release saved has one if anything in its set-up was changed.
- A tray can't be found in the future, and a claim's time range can't begin in the future.
- An object is distinctive if the staff recorded a detail for it that only its owner would know. If nothing in a tray is, a clerk inspects it and records a detail first.
- A tray that's logged as found just now gets the time when it's saved. Changing the airport's time zone doesn't change saved times.
- A time range is within one day, and includes its first minute.
- A tray accounts for a line only if an object has the same kind and color. The same kind in another color is pointed out, and the clerk may count it as that line when returning it.
- Look-alikes are paired in the order they were entered, with a verified object first. Details aren't compared, so the clerk has to read them.
- A tray is late if it was found over an hour after the time range. One with only other colors is suggested last, and not at all if it's late. There's no limit on how late any other may be.
- Ties go to the tray that isn't late, then to more matches in other colors, then to the traveler's lane, then to the earlier tray.
- Ranking counts only the lines that are still missing, and the objects that are not returned, disposed of or verified as someone's.
- Only clerks are told of companions.
- Beside an object, a clerk is shown what the traveler wrote of every missing thing of its kind.
- A clerk may verify any distinctive object in a suggested tray, even a companion. A shared tray can be verified for several claims, each by a different object.
- The handover form starts with the verified object and the exact matches ticked. It leaves out a match while a verified object of the same kind is waiting in any tray, since that may be the one that's claimed.
- Any ticked object, even the verified one, can be returned as "Something that isn't on the claim", which uses up no line. It has "Counts as" whenever a thing of its kind is missing.
- Once a line has been returned, a choice of it lapses, and the object counts as whatever the form then shows. If that happens while the clerk is confirming, nothing is saved, and they can press again.
- The handover form fits its card at every width from 320, with its warnings and all of the traveler's words readable, whatever was typed.
- Ruling a tray out for a claim covers what the tray then accounts for. It comes back while it accounts for anything beyond that (another kind and color, or one more of the same). It's then suggested, counted, wanted and verifiable as usual, and marked "Ruled out earlier". Fewer matches or a reworded detail bring nothing back.
- It also comes back while it has a free object, of a missing thing's kind and color, that wasn't there or wasn't free at the ruling, even if it accounts for no more. An object whose kind or color has been corrected since counts as a new one.
- If what a tray accounts for changes as a clerk rules it out, or its free objects of a missing thing's kind and color do, nothing is saved, and they can press again.
- Ruling a tray out again replaces the old ruling, and restoring it removes the ruling. Restore is offered only while the ruling holds. A ruling that an earlier release saved without its objects goes only by what it covers, and one that was saved without that too holds until it's restored.
- "Waiting for you" shows a traveler the kind and color of each missing thing that their waiting trays account for, in the claim's order. One object lists one thing, and where there are too few, the first are listed. With nothing to list, it isn't shown.
- That list stays as it was at the verification, even if an object is then corrected away or goes to someone who shared the tray. A tray that was verified before the list existed needs none, and lists nothing.
- For that list, a tray counts the verified object, and those that weren't then returned, disposed of or verified as someone else's. It stops counting once anything has been returned from it to that claim, or its verification is undone. In a shared tray, one object may be on two travelers' lists.
- The verified object goes back with the first things from its tray. If it can't, the clerk undoes the verification and verifies another object.
- A verification can be undone until something is returned by it. A verified tray can't be deleted.
- A return can't be undone, so the clerk has to confirm each one.
- A claim is finished when every line is returned and no verified tray is waiting. A companion can still be returned after that.
- Closing or withdrawing a claim undoes each verification that nothing was returned by. A clerk can reopen either.
- Staff can't file or reword their own claims, since they can read the trays. A clerk takes one for them.
- One clerk may take a claim at the desk and see it through.
- A clerk can reword only a claim that was taken at the desk. Such a claim has no messages or mail.
- A traveler is mailed when a tray is verified, when that's undone, when the desk writes, and when it closes the claim. The mail describes nothing.
- A mail waits for the one before it about the same claim, and for no other claim's. One that's refused for good, or has been failing for three days, is given up and logged, and the next then goes.
- A tray or a claim has up to 20 objects. An account can have 3 open claims and 30 in all, and each side can write 50 messages on one.
- The limit of 3 open claims is on filing. A clerk may reopen one beyond it.
- In a search of trays, each typed word matches only where no digit or Latin letter comes just before it, so the start of a word is enough. In a search of claims, it matches anywhere.
- An admin sets the holding period, from 1 to 365 days. It starts at 30, a change applies to every tray, and travelers may know it. A tray is due once that many whole days have passed after the day it was found.
- Nothing expires, and being due changes nothing by itself. Trays and claims stay until someone deals with them.
- An open claim wants a tray that's suggested for it and isn't late, even with only other colors. It also wants one that's verified for it, even after a return, since the traveler may come back for a companion.
- A disposal is to Police, Donated or Destroyed, with a reference of up to 100 characters or none. It has to be confirmed, and either all that's ticked goes or none does. All staff see its record on the tray's page.
- If an object has changed since it was ticked, or on To clear what's left in a ticked tray has, nothing is saved. The refusal names each, and the clerk can look and press again.
- In Trays, what's been disposed of is struck out, and a search still finds it. A tray with nothing left and something disposed of is "Cleared". Its other statuses go by returns alone.
- To clear lists the due trays that still hold something, even a verified object, earliest found first and then by number. Turning its page drops the ticks, and "Tick all unwanted" ticks each tray on the page that no claim wants.
- "No longer here" shows clerks, on an open claim, each disposed object of the same kind as a missing line, whose tray was found neither before the time range nor late. The earliest found is first. Colors and rulings don't affect it, and it counts toward no ranking.
