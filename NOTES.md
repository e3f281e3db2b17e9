# Notes
README.md says what a form, a match, a look-alike and an old gesture are.

## Rules that always hold
src/rules.stet goes through these by number, and says where each one is checked.

1. People do only what their role allows, and someone who isn't signed in sees nothing.

   | | Diver | Guide | Head guide |
   |-|-|-|-|
   | Read the signals in use, their look-alikes and the briefings | yes | yes | yes |
   | See proposals, retired signals, old gestures and a signal's history | | yes | yes |
   | Propose a creature signal, or an edit to one | | yes | yes |
   | Rework a waiting proposal, or withdraw a proposal | | their own | any |
   | Write a briefing | | yes | yes |
   | Edit or delete a briefing | | their own | any |
   | Put a signal into use or take it out of use, or send a proposal back | | | yes |
   | Add or change a safety signal or its proposal, or mark or unmark one | | | yes |
   | Free an old gesture | | | yes |
   | See everyone's email address | | yes | yes |
   | Invite and disable people | | divers | anyone else, and gives roles |
   | Enable someone who is disabled, or withdraw their invitation | | | yes |

2. Nobody proposes from someone else's account, and no guide overwrites another's waiting proposal.
3. An edit, even of a name, a tip or a night form, and even the head guide's own, waits for approval while the old version stays in use. What goes into use is exactly what was waiting.
4. When a signal in use is marked for safety or retired, its waiting edit is sent back, whoever wrote it. That edit never goes into use unless it's proposed again.
5. A signal only leaves use by being retired, and one that has ever been approved is never deleted. A sheet's list, a briefing's editor and the top of its own page give a retired signal as it was last in use, and never as it was only proposed.
6. Nobody approves, sends back, withdraws, marks or retires a version that their screen hasn't shown them, with all of its parts.
7. Neither form of a creature signal in use matches a safety signal in use or an old gesture, even one that it left itself. Nor does a creature signal go into use, by approval or by unmarking, while either form matches a safety signal that's waiting.
8. When a safety signal in use is retired, or an edit to its hand shape, movement or place is approved, it leaves an old gesture. Nothing else leaves one, not even unmarking. Each stays reserved until the head guide frees it, even if a safety signal takes it meanwhile.
9. No safety signal has a night form, in use or waiting.
10. A signal's history has every change to it, with the account that made it and when, and is never rewritten.
11. A diver never sees a signal that isn't in use, and no printed sheet gives one, whoever prints it.
12. A sheet draws each signal's approved form for that dive's light, and its warnings are about exactly the forms that it draws.
13. Each creature chosen for a briefing is either drawn on its sheet or counted as left out, and never both.
14. If a name is refused because a signal in use has it, searching the book for that name finds that signal. A name that's only proposed or retired is on Review instead.

## Other rules that you'd notice

### Names
- No two signals share a name, whatever its capitals, spacing, punctuation or invisible characters, and those alone are no name. That includes proposed names and retired signals. The refusal gives the other signal's name as it's saved, which is the one in use if its proposed name fits too.
- Accents, digits, emoji and symbols such as + set names apart, except for the few that pass for an apostrophe or a hyphen, such as `, ´ and U+02BB. The blanks U+2800, U+FFF9 to U+FFFC and U+1D159 count as invisible, and a full-width letter or digit counts as its plain one.
- A name is saved with its punctuation, with one plain space between its words, and without the marks that set the direction of text. An edit may keep a name that its signal was saved with, even if that would be refused or tidied today.
- The searches in the book and in a briefing's editor find any part of a name in use. They ignore whatever doesn't set names apart, and accents too. A search with nothing else in it counts as empty.

### Look-alikes and suggestions
- A proposal is compared with the signals in use and with the other proposals that are waiting. Two safety signals may match, and so may two creature signals. They're shown as look-alikes, and the head guide decides.
- The editor, the review and a signal's page name the look-alikes of both lights, and say which light. Each is listed once, and drawn in the light where it's harder to tell apart, or at night if that's a tie. A pair that's drawn at night says "Worse at night" if it differs in fewer features then than by day.
- The editor suggests up to six changes for each form that has a look-alike, or is a creature's and matches an old gesture. A suggestion changes one feature, which may be the second hand. It leaves that form with no look-alike in any light that it's used in, and on no old gesture.

### Proposals and decisions
- A proposal that rule 7 holds up can still be sent. The editor, the review and a refusal name what's in its way, an old gesture by the name that its signal then had, and say so if a night form is the cause. If it's a safety signal that's held up, the head guide is told which creature signal to change or retire first.
- "Approve all" leaves out what can't be approved. It approves every proposal that it counted, or none if one has changed.
- A signal has one proposal at a time. Sending it back takes a reason. Unless it's for a safety signal, any guide may then rework it, which makes it theirs.
- Withdrawing a signal that was never approved deletes it, with its history.
- Marking or unmarking a safety signal takes effect at once.
- Rule 4 gives the reason "Marked for safety." or "Retired." An edit that was already sent back keeps its reason. A proposal for a signal that isn't in use stays waiting, and unmarking sends nothing back.
- A retired signal comes back by being proposed and approved again. That proposal is beneath the version last in use on its page. There and on Review it lists what differs from that version, and editing starts from it.
- Review lists the old gestures, each with its drawing, its old name and since when. They're on no sheet, and among no look-alikes. The head guide frees one at a time, after confirming. A gesture that was left twice, by one signal or by two, is listed twice, and both must be freed.

### Night forms
- A night form is a hand shape, a movement, a place and an optional tip of up to 200 characters. It may repeat the day's gesture, which is what the editor starts it from.
- Wherever a signal is shown at night, its night form and that form's tip replace the day's, marked "Night form". If it has no tip, none is shown. Looking a signal up goes by the form for the chosen light, and a signal's page gives both.
- The review and the history show a night form with its tip. Once a signal's history has one, its other entries say "No night form".
- Marking a signal is refused while its version in use has a night form, or, if none is in use, while its waiting version has. One in a retired or sent-back version doesn't stop it. Guides still see that version as it was, but a safety signal's editor offers no night form, and drops any that it had.

### Briefings
- A briefing has up to 30 creatures, and may have a date in the past. Its sheet always shows the signals that are in use now.
- A chosen creature that has been marked for safety is drawn among the safety signals.
- A sheet says how many of its chosen creatures have been retired. Under that, a guide's screen lists them in the briefing's order, and follows the book without a reload. Each has its name, as a link to its page, and its gesture in the words of a card in that dive's light, marked "Night form" if it's one. They have no drawing or tip, and take no part in the warnings or in "Same as".
- A briefing's editor calls a retired creature by its name and "(retired)". It may stay on a briefing that was saved with it, or be taken off, and isn't offered as a choice.
- On a sheet, each card that's identical to others in that dive's light says "Same as" and names them, on screen and in print. That goes for safety signals too.
- The editor of a night briefing names the chosen creatures that use a second hand and have no night form. It can still be saved, and their cards on the sheet say "Two-handed by day". A safety signal's card never does.

### Screens
- In a narrow window the editor's drawings stay pinned above its lists if it's at least 448 pixels high, or 560 while a refusal is showing. Otherwise they scroll with the page. Every choice can be scrolled wholly into sight, and is in sight when it has the focus.
- A signal or a briefing that hasn't been sent is kept on that device, for that account, until it's sent, canceled or discarded. Signing out doesn't erase it, and nor does an upgrade.
- A page that's left open through an upgrade that changes what a signal can have says "This page is out of date. Please reload it." in place of its screen, and takes no decision on a signal or an old gesture.
