# Notes

## Open questions
- **What if nothing in a tray is distinctive?** The brief has a clerk verify one distinctive object first, so a tray with only a plain belt can't be returned as it stands. A clerk can inspect the belt and add a detail to the tray's record, and then verify that.
- **How long after the traveler's time may a tray have been found?** The brief only rules out earlier trays, so there's no limit. A later tray loses ties, and the clerk is told how late it is.
- **Who is told about companions?** Only the clerk. Telling the traveler would show them part of the tray list.
- **How long are things kept?** The brief doesn't say, so trays and claims stay until someone deals with them.

## Rules that must always hold
Who may see and do what:
- A **traveler** files claims, and sees, corrects and withdraws only their own. Anyone can join as one.
- An **officer** logs, sees and corrects trays, and sees no claims.
- A **clerk** does what an officer does, sees every claim, verifies objects and records what was returned.
- An **admin** does what a clerk does, gives out roles and sets up the airport.

Whoever is asking:
1. Travelers never see the tray list. Logging or correcting a tray changes nothing that they can see.
2. One found object satisfies only one line of a claim, and one line is satisfied by only one object.
3. A tray found before the traveler's time range is never suggested, and can't be verified for that claim.
4. A tray that accounts for more of a claim is never ranked below one that accounts for less.
5. No object is released to two claims. The record of a release is never changed or removed.
6. Nothing leaves a tray until a clerk has verified one distinctive object in it for that claim.
7. An object that's verified as one traveler's isn't verified for another, or released to them.
8. Nobody verifies or releases anything for their own claim.
9. What a verification rested on doesn't change afterward: the claim, the tray's time and the object.

## Other rules
- Every time is what the airport's clock showed, wherever the person is now.
- A tray can't be found in the future, and a claim's time range can't begin in the future.
- An object is distinctive if the staff recorded a detail for it that only its owner would know.
