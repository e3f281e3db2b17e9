# Notes

## Open questions
There are none.

## Rules that always hold
| | Diver | Guide | Head guide |
|-|-|-|-|
| Read the signals in use, their look-alikes and the briefings | yes | yes | yes |
| See proposals, retired signals, old gestures and a signal's history | | yes | yes |
| Propose a creature signal, or an edit to one | | yes | yes |
| Rework a waiting proposal, or withdraw a proposal | | their own | any |
| Write a briefing | | yes | yes |
| Edit or delete a briefing | | their own | any |
| Approve, send back or retire a signal | | | yes |
| Add or change a safety signal, or mark or unmark one | | | yes |
| Free an old gesture | | | yes |
| See everyone's email address | | yes | yes |
| Invite and disable people | | divers | anyone else, and gives roles |
| Enable someone who is disabled | | | yes |

Someone who isn't signed in sees nothing.

1. Neither form of a creature signal in use matches a safety signal in use once the second hand is ignored.
2. Only the head guide puts a signal into use, or takes one out of use.
3. Only the head guide adds or changes a safety signal, or says which signals are for safety.
4. An edit, even of a name, a tip or a night form, waits for approval while the old version stays in use. What goes into use is exactly what was waiting.
5. A signal that has ever been approved is never deleted.
6. Nobody proposes from someone else's account, and no guide overwrites another's waiting proposal.
7. Nobody approves, sends back, withdraws, marks or retires a version that their screen hasn't shown them, with all of its parts.
8. A diver never sees a signal that isn't in use.
9. Only its author or the head guide changes a briefing.
10. A signal's history has every change to it, with the account that made it and when, and is never rewritten.
11. An edit that was waiting when its signal in use was marked for safety or retired never goes into use, unless it's proposed again.
12. Neither form of a creature signal in use matches a safety signal's old gesture, with the second hand ignored, until the head guide has freed it.
13. No safety signal has a night form, in use or waiting.
14. A sheet draws each signal's approved form for that dive's light, and its warnings are about exactly the forms that it draws.
15. Each creature chosen for a briefing is either drawn on its sheet or counted as left out, and never both.
16. A sheet's list, a briefing's editor and the top of its own page give a retired signal as it was last in use, and never as it was only proposed.
17. A printed sheet gives no signal that isn't in use, whoever prints it.
18. If a name is refused because a signal in use has it, searching the book for that name finds that signal. A name that's only proposed or retired is on Review instead.

## Other rules that you'd notice
- Two signals are look-alikes if they differ in one feature or in none. By day the day gestures are compared, in four features. At night a signal counts by its night form if it has one, and three features count, since the second hand holds the torch.
- The editor, the review and a signal's page name the look-alikes of both lights, and say which light. Each is listed once, and drawn in the light where it's harder to tell apart, or at night if that's a tie.
- "Worse at night" marks a pair that's drawn at night, if it differs in fewer features then than by day.
- The editor suggests changes for each form that has a look-alike. A suggestion changes one feature, which may be the second hand, and leaves that form with no look-alike in any light that it's used in.
- No two signals share a name, whatever its capitals, spacing, punctuation or invisible characters, and those alone are no name. That includes proposed names and retired signals. A name is saved with its punctuation, with one plain space between its words, and without the marks that set the direction of text.
- Accents, digits, emoji and symbols such as + set names apart, except for the few that pass for an apostrophe or a hyphen, such as `, ´ and U+02BB. The blanks U+2800, U+FFF9 to U+FFFC and U+1D159 count as invisible, and a full-width letter or digit counts as its plain one. Other alphabets stay different.
- The refusal of a taken name gives the other signal's name as it's saved. If both its name in use and its proposed one match, that's the one in use.
- The searches in the book and in a briefing's editor find any part of a name in use. They ignore whatever doesn't set names apart, and accents too. A search with nothing else in it counts as empty.
- An edit may keep a name that its signal was saved with, even if that now reads like another's, has a direction mark, or is no name.
- A proposal is compared with the signals in use and with the other proposals that are waiting. One that matches a safety signal can be sent, but not approved.
- A safety signal is reserved before it's approved. A creature signal can't be approved if either of its forms matches the version in use or the one that's waiting.
- A safety signal can't go into use while it matches either form of a creature signal in use. The head guide is told which creature signal to change or retire first. Nothing leaves the book by itself.
- Two safety signals may match, and so may two creature signals. They're shown as look-alikes, and the head guide decides.
- The head guide approves their own edits, as a separate step. A boat may have more than one head guide, so that the job can be handed over.
- "Approve all" leaves out what can't be approved. It approves every proposal that it counted, or none if one has changed.
- A signal has one proposal at a time. Once it has been sent back, which takes a reason, any guide may rework it, unless it's for a safety signal. That makes it theirs, so they may then withdraw it.
- Withdrawing a signal that was never approved deletes it, with its history.
- A retired signal comes back by being proposed and approved again. Its page has the heading, drawings, features, tips and look-alikes of the version last in use, with any proposal beneath. There and on Review, the proposal lists what differs from that version. Editing starts from the proposal.
- Marking or unmarking a safety signal takes effect at once. Once a signal is marked, its proposal is the head guide's to deal with.
- Marking a signal that's in use sends back its waiting edit, whoever wrote it, with the reason "Marked for safety." Retiring does so with "Retired." An edit that was already sent back keeps its reason. A proposal for a signal that isn't in use stays waiting, and unmarking sends nothing back.
- A briefing has up to 30 creatures, and may have a date in the past.
- A briefing sheet has every safety signal, and its creatures in the order that the guide chose. It always shows the signals in use now, even for a dive that has passed, and says how many of its creatures' signals have been retired.
- Under that sentence, a guide's screen lists those creatures in the briefing's order, and follows the book without a reload. Each has its name, as a link to its page, and its gesture in the words of a card in that dive's light, marked "Night form" if it's one. They have no drawing or tip, and take no part in the warnings or in "Same as". Divers and printouts get only the sentence.
- A chosen creature that has been marked for safety is drawn among the safety signals, and is only listed if it's then retired. One that's approved again leaves the list, and gets its card back.
- A briefing's editor calls a retired creature by its name and "(retired)". It may stay on a briefing that was saved with it, or be taken off, and isn't offered as a choice.
- On a sheet, each card that's identical to others in that dive's light says "Same as" and names them, on screen and in print. That goes for safety signals too.
- In a narrow window the editor's drawings stay pinned above its lists if it's at least 448 pixels high, or 560 while a refusal is showing. Otherwise they scroll with the page. Every choice can be scrolled wholly into sight, and is in sight when it has the focus.
- A signal or a briefing that hasn't been sent is kept on that device, for that account, until it's sent, canceled or discarded. Signing out doesn't erase it.
- A page that's left open through an upgrade that changes what a signal can have says "This page is out of date. Please reload it." in place of its screen, and takes no decision on a signal or an old gesture. Unsent work is back after the reload.
- Anyone who can reach the app may join as a diver, and so can read the briefings, with their sites and dates.
- A guide can't withdraw the invitation of someone who is disabled. That would free the address, so the person could be let in again without the head guide.
- Two people may go by the same name. A guide can rename themselves as a colleague, and their proposals, briefings and past history then show that name.

### Night forms
- A creature signal may have one night form: a hand shape, a movement, a place and an optional tip of up to 200 characters. It has no second hand, and may repeat the day's gesture, which is what the editor starts it from.
- Wherever a signal is shown at night, its night form and that form's tip replace the day's, marked "Night form". If it has no tip, none is shown. Looking a signal up goes by the form for the chosen light, and a signal's page gives both.
- The review and the history show a night form with its tip. Once a signal's history has one, its other entries say "No night form".
- Whatever keeps a day gesture out of use keeps a night form out too, and both must be clear. A refusal names the other signal, and says so if a night form is the cause.
- No night form is offered or accepted for a safety signal. Marking a signal is refused while its version in use has one, or, if none is in use, while its waiting version has.
- A signal may be marked for safety if only its retired or sent-back version has a night form. Guides still see that version as it was, but the editor drops its night form, so that can't come into use.
- The editor of a night briefing names the chosen creatures that use a second hand and have no night form. It can still be saved, and their cards on the sheet say "Two-handed by day". A safety signal's card never does, since it can't be given a night form.
- Books and unsent work from before night forms open with none, and the starter set has none.

### Old gestures
- When a safety signal in use is retired, or an edit to its hand shape, movement or place is approved, the old shape, movement and place stay reserved. They add up if it changes again. Unmarking reserves nothing.
- No creature signal goes into use with one as either of its forms, by approval or by unmarking, even the signal that left it. It can still be proposed. The editor and the review say why it can't be approved, and name the safety signal as it was then called.
- No suggestion lands on one, and a gesture that's reserved gets suggestions even if it has no look-alike.
- A safety signal may take one, which doesn't free it.
- The review screen lists them, each with its drawing, its old name and since when. They're drawn on no sheet, and are among no look-alikes.
- The head guide frees one at a time, after confirming, and the signal's history records it. Nothing else frees one. If two signals left the same gesture behind, or one left it twice, it's listed twice, each with its own name and date, and both must be freed.
- A book that was saved before these rules opens with no old gesture reserved, and its waiting edits as they were.
