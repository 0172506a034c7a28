# Reviews
The three bugs below have since been fixed, and so have the first review's case 4 and the second's case 1. The owner made the first review's cases 1, 2 and 5 rules, which are in NOTES.md.

## 2027-01-09, of f87a1af
Two small bugs. I found no way to release an object twice, to be suggested a tray that's too early, or for a traveler to see a tray.

**Tried on the built server:** strangers and travelers on staff routes; 60 races for one belt; a kill with mail waiting; clashing corrections; odd ids, dates, text and page numbers; inviting or joining with an address that's taken; the last release's data; and 6,000 trays with 1,650 full claims from strangers, where the queue took 1 s.

**Tried on the pages, in scenes:** double presses, slow and lost replies, forms left open overnight, going between claims that share a tray, Back after signing out, a browser in another time zone, random presses, and pictures at phone and desktop widths.

Below, claims give 9:50 to 10:10 and trays were found at 10:00, unless it says otherwise.

### Bugs
1. **A traveler's last mail can say "We have something of yours" after that's been undone.**
   - Input: a clerk verifies a tray, and the mail relay answers that one mail with `451 try later`. The clerk then undoes the verification, and the relay takes all mail from there on.
   - Right: the last mail is "Please check your claim before you come", since it's there to take the first one back, and to save a journey for nothing.
   - Got: "Please check your claim before you come" came first, and "We have something of yours" five minutes later, with nothing after it. The claim's page rightly had nothing waiting.
2. **The handover form can refuse a return over a choice that it no longer shows.**
   - Input: tray 1 has a silver laptop and a brown belt, and tray 2 a gold watch and a black belt. A claim has the laptop, the watch and a black belt, and both trays are verified for it. In tray 1, tick the brown belt, and set "Counts as" to "Something that isn't on the claim" and back to "Black belt". Return tray 2's watch and belt. Then return tray 1's two things.
   - Right: both go back, the belt as a companion. The form marks it "Not mentioned", and NOTES.md lets a companion be returned.
   - Got: "Only one object can count as their line “Black belt”." There's no "Counts as" left to change, and ticking the belt again doesn't help. It works after a reload. Nothing wrong was saved.

### For the owner to decide
I saw each of these. They may be deliberate, but each could hurt someone.
1. **"Waiting for you" can list what has gone.** A tray has a laptop, a watch and a belt. Ann claims all three, and is verified by the laptop. Bo is verified by the watch, and is given it and the belt. Ann's page still lists all three, so she may fly back for them. A belt that's corrected out of the tray stays listed too. The clerk's screen doesn't show her list. This is the first question in NOTES.md.
2. **A list can leave out the thing that's worth coming for.** The last release verified a laptop. This one then verified a second tray, with a watch and a belt. The list had just the watch and the belt, and looked complete. This is the second question in NOTES.md.
3. **An open claim's best suggestion can be destroyed.** A tray found at 11:11 has both the laptop, with its sticker, and the belt that a claim reports. It's suggested as 2 of 2, but it's a minute late, so the claim doesn't want it. Once it was due, a clerk could destroy both, and "No longer here" then showed nothing.
4. **A lone match has to count as the claimed thing.** Ann claims a laptop and a black phone with "Fox sticker". Her verified tray has the laptop and her other black phone, with "Cat sticker". The form has no "Counts as" for it, so returning it finishes the claim. The tray with the Fox phone is no longer suggested, and the claim can't be reopened.
5. **Of two things that look alike, the form starts with the first.** Ann claims black phones with "Fox on it" and "Cat on it", and the Cat phone is verified. Unless the clerk changes "Counts as", the Fox line is marked as returned, for good. The Fox phone is then shown beside "Cat on it", and looks like someone else's.
6. **The hour when the clocks go back hides a tray.** In New York on 2027-11-07, a traveler passed between 1:40 and 1:55. A tray logged ten minutes later was saved as 1:05, and wasn't suggested. README.md says that staff can correct the time, but nothing tells them to.
7. **One clerk can give themselves anything.** An admin took a claim at the desk in their own name, verified a phone by the detail that they could read, and returned it. README.md names this, and the record says who did it.

## 2027-01-09, second review, of c21e8c1
One small bug, in the layout. The code is the same as in the review above, so its bugs and cases still stand. This one looked where that didn't, and its claims and trays have the same times.

**Tried in real Chromium, on the built server:** double clicks on buttons that move, holding Enter at a confirmation, a slow save, reloading a half-filled form, two-digit years, two people correcting one tray, being demoted or disabled with a page open, a tray that changes during a disposal, emptying the last page of To clear, joining while invited, four browser languages, dark mode, and long names and details at widths from 320 to 1,920.

**Tried by calls:** searches with accents, curly quotes and other scripts; deleting an invitation that's been accepted; restarts with another ADMIN_EMAIL or SITE_URL; and four accounts that filled a 256 MB server with saved replies. They were cut off, and others could still sign in, file claims and log trays.

### Bugs
1. **A traveler's description pushes the handover form off the screen.**
   - Input: a tray has a brown wallet with "Library card". A claim has a black wallet with "Leather, with my library card and a photo of two kids". A clerk verifies the wallet, and opens the claim at a width of 390.
   - Right: the row fits its card, as on the other screens. It has the warning "They said black" and the traveler's words, which the clerk should read before a return that can't be undone.
   - Got: the page is 582 wide. The warning and the words are almost wholly off the right edge, while "Return 1 thing" is in view. It happens on a desktop too: a description of 133 characters overflows a width of 1,280 by 212, and one of 200 overflows 1,920. Scrolling sideways shows the rest, and nothing wrong was saved.

### For the owner to decide
I saw each of these. They may be deliberate, but each could hurt someone.
1. **"Not theirs" can hide an object that the clerk wasn't shown.** A tray has black phones with "Fox sticker" and "Cat sticker", and the Fox phone is verified for Bo by mistake. Ann claims a black phone with "Fox sticker". Her suggestion has only the Cat phone, so the clerk rules it out. Bo's verification is then undone, and his claim closed. The tray stays hidden from Ann's claim, since it still accounts for one black phone. To clear showed no claim beside it, and a clerk could destroy her phone.
2. **Deleting or correcting a tray gets around the rules for disposals, and no screen shows who did it.** An officer deleted a tray whose laptop was an open claim's full match, with no warning that it was wanted. Another such laptop, found the day before, couldn't be donated. The clerk moved its date back two months, and then could. That tray's page gave the false date beside "Logged by" and the officer's name. Neither laptop was under "No longer here".
3. **A match that the clerk has turned down is ticked again.** Bo claims a watch and a purple phone with "Fox sticker". His verified tray has the watch, and a purple phone with "Cat sticker". The clerk unticks the phone and returns the watch. The form at once has the phone ticked, with "Return 1 thing", and nothing says that it isn't his.
4. **Nobody is told of a thing that's added to a tray after a return from it.** In that same case, Bo has also claimed a red tablet, which an officer then adds to the tray. The queue says "None yet", and Bo's page says "We're still looking for the rest."
5. **A half-filled claim or tray loses its objects at a reload.** A tray does after a link and Back, too. A notice quotes the typed text, but the kinds and colors are gone, and a plain belt leaves no trace.
6. **A desk claim's name and phone number can't be corrected.** "Change" has neither, and that traveler gets no mail, so one wrong digit leaves no way to reach them.
