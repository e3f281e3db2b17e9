# Reviews

## 2027-01-08, of af39755
Three bugs, all small. None loses data, lets a creature take a safety signal's gesture, or shows anyone what they shouldn't see.

### Bugs, worst first
Each begins with the starter set approved.

1. **An invisible character gets a taken name through, even a safety signal's.**
   - Input: propose a creature called "Stop" followed by U+2800 (the blank Braille pattern), or by U+FFFC (the placeholder that pasted text can have where a picture was). Then propose one whose whole name is either character.
   - Right answer: each is refused, as "Stop" followed by U+200B is. NOTES.md says that no two signals share a name whatever its invisible characters, and that those alone are no name.
   - What it did: all were accepted, and the three that I went on to approve went into use. In Chromium the book then showed three signals called "Stop", with nothing to tell the names apart: the safety signal, and two creatures with another gesture. "Stop" followed by U+FFF9 or U+1D159 was accepted too. So was "Somethingʻs wrong" with U+02BB, which passes for an apostrophe.
2. **A name that's refused as taken can't be found by searching for it.**
   - Input: type "Blue spotted ray" in the book's search, in a briefing's "Creatures to look for", and as a new signal's name. "Lion fish" does the same, and in the book so do "Ears wont clear" and "Somethings wrong", which are safety signals.
   - Right answer: both searches find "Blue-spotted ray". By NOTES.md that's the same name, since spacing and punctuation don't set names apart.
   - What it did: the book said "No signal in use is like that.", and the briefing's editor "No other creature in the book has that name." The signal's editor said "A signal called “Blue spotted ray” is already in use, proposed or retired. Edit that one instead." That gives the name as it was typed, so it doesn't lead to the signal either.
3. **A briefing is refused for one of its creatures, with no way to see which.**
   - Input: a guide starts a briefing with "Turtle", "Octopus" and "Giant moray". The head guide marks "Octopus" for safety, and the guide then presses "Save the sheet". It's the same for a creature that has just been added to a saved briefing.
   - Right answer: the guide can tell which one to take off, as they can if it was retired. Saving it, with "Octopus" among the safety signals, would do too.
   - What it did: it said "One of those is no longer a creature signal in use. Take it off the list." All three still had their plain name and their drawing, so the guide has to guess among up to 30.

### For the owner to decide
I tried each of these. README.md or NOTES.md allows or names most of them, but they could hurt someone.
- **A guide can pass for the head guide.** Gus renamed himself "Head guide". The review card and the history then gave that as the author of his proposal, and his briefing bore it too.
- **Unmarking gets round an old gesture's reservation.** I made "Out of air" a creature signal and retired it. A new "Barracuda" with its gesture was then approved, with nothing to free.
- **A sheet doesn't say that a safety signal has gone,** unless it was one of the chosen creatures. After "Low on air" was retired, the sheet had no notice.
- **"Approve all" puts two identical safety signals into use.** "Cramp", with the gesture of "Low on air", went in after the usual general warning.
- **A guide can erase a colleague's proposal once it's sent back.** Mona sent Gus's new signal in again unchanged, and withdrew it. The signal and its history were gone, with no record.
- **A replaced tip can't be read again.** The history shows a night tip, but not the day's. After a new tip for "Turtle" was approved, its page had the old one nowhere.
- **The list of retired creatures can lead to a gesture that was never in use.** In the ticket's case 4, "Octopus" opens a page headed "Reef octopus" and "Retired", with the proposed drawing. It's an open question in NOTES.md.
- **A stranger can join, and read the dives' sites and dates.**
- **"Stop" with a Cyrillic o is accepted** beside the safety signal.
- **A guide's account can make the review screen unusable,** since nothing limits how many proposals it adds. With random gestures, the screen took 1 s to open with 100 waiting, 3 s with 200 and 52 s with 1,000. With 3,000, which README.md says "Approve all" can take, it hadn't opened after five minutes, and the tab grew to 10 GB. I don't count this as a bug, since a boat wouldn't have so many waiting.

### What I tried that held
- The built server in Chromium, with 419 signals in use and about a third of them with night forms. The numbers of look-alikes by day, at night and on a full night sheet agreed with a separate count. That sheet printed legibly from dark mode.
- A visitor's calls, five spellings of one name sent at once, three decisions on one signal at once, a double click on Approve, and kill -9 followed by a restart.
- An open sheet through ten minutes offline and through a server outage. Open screens whose guide is demoted or disabled. A guide who invites or withdraws someone above them.
- Two people editing one signal or one briefing, a proposal that changes under "Approve all" or "Send back", lost replies in both editors, and unsent work after a reload or on the next day.
- Dates from the year 0 to 9999, an overlong night tip that's then switched off, and a curly apostrophe in a search.
