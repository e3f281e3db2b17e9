# Reviews

## 2027-01-08, of af39755
Three bugs, all small. None loses data, lets a creature take a safety signal's gesture, or shows anyone what they shouldn't see.

### Bugs, worst first
Each begins with the starter set approved.

1. **An invisible character gets a taken name through, even a safety signal's.**
   - Input: propose a creature called "Stop" followed by U+2800 (the blank Braille pattern), or by U+FFFC (the placeholder that pasted text can have where a picture was). Then propose one whose whole name is either character.
   - Right answer: each is refused, as "Stop" followed by U+200B is. NOTES.md says that no two signals share a name whatever its invisible characters, and that those alone are no name.
   - What it did: all were accepted, and the three that I went on to approve went into use. In Chromium the book then showed three signals called "Stop", with nothing to tell the names apart: the safety signal, and two creatures with another gesture. "Stop" followed by U+FFF9 or U+1D159 was accepted too. So was "Somethingʻs wrong" with U+02BB, which passes for an apostrophe.
2. **A name that's refused as taken can't be found by searching for it.**
   - Input: type "Blue spotted ray" in the book's search, in a briefing's "Creatures to look for", and as a new signal's name. "Lion fish" does the same, and in the book so do "Ears wont clear" and "Somethings wrong", which are safety signals.
   - Right answer: both searches find "Blue-spotted ray". By NOTES.md that's the same name, since spacing and punctuation don't set names apart.
   - What it did: the book said "No signal in use is like that.", and the briefing's editor "No other creature in the book has that name." The signal's editor said "A signal called “Blue spotted ray” is already in use, proposed or retired. Edit that one instead." That gives the name as it was typed, so it doesn't lead to the signal either.
3. **A briefing is refused for one of its creatures, with no way to see which.**
   - Input: a guide starts a briefing with "Turtle", "Octopus" and "Giant moray". The head guide marks "Octopus" for safety, and the guide then presses "Save the sheet". It's the same for a creature that has just been added to a saved briefing.
   - Right answer: the guide can tell which one to take off, as they can if it was retired. Saving it, with "Octopus" among the safety signals, would do too.
   - What it did: it said "One of those is no longer a creature signal in use. Take it off the list." All three still had their plain name and their drawing, so the guide has to guess among up to 30.

### For the owner to decide
I tried each of these. README.md or NOTES.md allows or names most of them, but they could hurt someone.
- **A guide can pass for the head guide.** Gus renamed himself "Head guide". The review card and the history then gave that as the author of his proposal, and his briefing bore it too.
- **Unmarking gets round an old gesture's reservation.** I made "Out of air" a creature signal and retired it. A new "Barracuda" with its gesture was then approved, with nothing to free.
- **A sheet doesn't say that a safety signal has gone,** unless it was one of the chosen creatures. After "Low on air" was retired, the sheet had no notice.
- **"Approve all" puts two identical safety signals into use.** "Cramp", with the gesture of "Low on air", went in after the usual general warning.
- **A guide can erase a colleague's proposal once it's sent back.** Mona sent Gus's new signal in again unchanged, and withdrew it. The signal and its history were gone, with no record.
- **A replaced tip can't be read again.** The history shows a night tip, but not the day's. After a new tip for "Turtle" was approved, its page had the old one nowhere.
- **The list of retired creatures can lead to a gesture that was never in use.** In the ticket's case 4, "Octopus" opens a page headed "Reef octopus" and "Retired", with the proposed drawing. It's an open question in NOTES.md.
- **A stranger can join, and read the dives' sites and dates.**
- **"Stop" with a Cyrillic o is accepted** beside the safety signal.
- **A guide's account can make the review screen unusable,** since nothing limits how many proposals it adds. With random gestures, the screen took 1 s to open with 100 waiting, 3 s with 200 and 52 s with 1,000. With 3,000, which README.md says "Approve all" can take, it hadn't opened after five minutes, and the tab grew to 10 GB. I don't count this as a bug, since a boat wouldn't have so many waiting.

### What I tried that held
- The built server in Chromium, with 419 signals in use and about a third of them with night forms. The numbers of look-alikes by day, at night and on a full night sheet agreed with a separate count. That sheet printed legibly from dark mode.
- A visitor's calls, five spellings of one name sent at once, three decisions on one signal at once, a double click on Approve, and kill -9 followed by a restart.
- An open sheet through ten minutes offline and through a server outage. Open screens whose guide is demoted or disabled. A guide who invites or withdraws someone above them.
- Two people editing one signal or one briefing, a proposal that changes under "Approve all" or "Send back", lost replies in both editors, and unsent work after a reload or on the next day.
- Dates from the year 0 to 9999, an overlong night tip that's then switched off, and a curly apostrophe in a search.

## 2027-01-08, a second review, of d86db74
Four more bugs. None loses data, or lets a creature take a safety signal's gesture. The code hasn't changed since the review above, so its three still stand.

### Bugs, worst first
Each begins with the starter set approved.

1. **A tab that's left open through the upgrade to night forms approves one unseen, and teaches the wrong gesture.**
   - Input: run the release before night forms (cc931a8). The head guide has Review open, and a diver has a night sheet with "Turtle". Start today's release on the same data. Gus loads the page afresh, and proposes a night form for "Turtle": flat hand, side to side, at the mouth. The head guide presses Approve in the tab that was open.
   - Right answer: both tabs show the night form, or say that they're out of date, as an old editor does when it's sent. By NOTES.md nobody approves a version that they haven't been shown (rule 7), and a sheet draws each signal's approved form for its light (rule 14).
   - What it did: the proposal arrived on the review screen with no night form and no change listed. Its only look-alike was "Turn around", whereas Gus's screen said that at night only the place sets it apart from "Out of air". Approve answered "Approved, and now in use". Over a minute later the diver's sheet still gave "Thumb and pinkie, circles, in front.", with no notice, and following the link to the book didn't bring the night form either. A sheet that was loaded afresh was right.
2. **On a small phone held sideways, the signal editor's drawings cover its four lists.**
   - Input: open "Propose a signal" in a window of 740 by 280, which is about what a 360 by 740 phone has under its browser's bar. Scroll down to choose a hand shape.
   - Right answer: the choices can be seen and pressed, since there's no other way to describe a signal.
   - What it did: the drawings stayed pinned under the header, and reached almost to the bottom bar. At any scroll position, at most 2 pixels of each of the 37 choices could be pressed. At 667 by 320 less than half a row showed. Upright, at 390 by 664, it works by touch, but Shift+Tab put the focus on choices that were wholly behind the drawings.
3. **A direction mark gets a second "Out of air" into the book.**
   - Input: propose a creature called U+202E followed by "ria fo tuO", and approve it. It takes a guide who means to.
   - Right answer: it's refused, or shown as its letters are ordered. NOTES.md says that no two signals share a name whatever its invisible characters.
   - What it did: the book showed a creature called "Out of air", with "Claw, taps, out to the side.", as well as the safety signal. Unlike in bug 1 above, the name differs even once the invisible character is left out. Full-width "Ｓｔｏｐ" was accepted as a proposal too.
4. **In high-contrast mode, the editor's lists don't show what's chosen.**
   - Input: edit "Turtle" with forced colors on, as Windows' contrast themes have them.
   - Right answer: "Thumb and pinkie" and "Circles" stand out from the other choices, as they do otherwise.
   - What it did: every choice had the same border and background, and no radio button showed. Only the drawing tells what's chosen.

### For the owner to decide
I tried each of these.
- **Disabling a head guide leaves their invitations working.** Kim invited a second address as a head guide, and was then disabled. That link still worked, and the new account disabled the first head guide. People does list the invitation, but not who sent it.
- **A retired signal can come back changed, with no change listed.** Gus proposed the retired "Turtle" with a hooked finger. The card drew that, but said only "This would bring a retired signal back.", whereas an edit to a signal in use lists what differs.
- **An edit from before rule 11 can still change a safety signal.** In release 2527588, Gus's edit of "Octopus" was waiting when it was marked for safety. After the upgrade it was still waiting, and one press approved it. NOTES.md allows this.
- **A briefing doesn't say that someone else changed it.** A head guide added "Max depth 40 m" to Gus's notes, and the sheet still said only "with gus".

### What I tried that held
All of it was on the built server, in Chromium. Phones, touch and forced colors were emulated.
- Upgrades from three earlier releases. An old editor that would have dropped a night form was refused.
- A data file that's cut short or emptied, a second server on the same folder, and DATA_THERE with no data, which each stop it with a clear message. A data folder behind a link works.
- An invitation made while the mail relay was down, which arrived after a restart. Joining with an address that's invited, disabled or taken, and inviting a member in other capitals. Two head guides who demote each other at once, of whom one was left.
- A password changed on another device, a diver signing in over a guide's ended session, Back after signing out, and signing out offline.
- Reordering creatures by mouse and by touch, picking one by keyboard, "Keep mine" and "Use theirs", a night form removed while its tip is being edited, and Discard in both editors.
- Time zones from UTC−11 to UTC+14, a five-digit year, odd addresses and filters, and names with markup, NUL or 40 wide letters.
- By eye, the drawings of every place with every second hand, and of every hand shape at four places at night.

I couldn't try the Dockerfile or out/backup, since `stet deploy` needs a tool that this toolchain lacks. `stet release` passed, but couldn't verify for the same reason.
