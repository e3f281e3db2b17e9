# Notes

## Open questions
The brief leaves these open. Each says what the app does until the owner decides otherwise. Settle the first before a release, since it lets a signal mislead a diver.

- **May a creature take a gesture that was a safety signal's until just now?** Yes, as soon as that signal is changed, retired or unmarked, and with no warning, though divers and printed sheets may still give it the old meaning. The gesture could stay reserved until the head guide frees it.
- **What if a safety signal would match a creature signal that's already in use?** The brief only forbids the other order, but the danger is the same. The head guide is refused, and told which creature signal to change or retire first. Nothing leaves the book by itself.
- **Is a safety signal reserved before it's approved?** Yes. A creature signal can't be approved if it matches either the version in use or the one that's waiting.
- **May two safety signals match, or two creature signals?** Yes. They're shown as look-alikes, and the head guide decides.
- **Who approves the head guide's own edits?** The head guide does, as a separate step. A boat may have more than one head guide, so that the job can be handed over.
- **May guests read the book?** Yes. Anyone who can reach the app may join as a diver, and so can read the briefings, with their sites and dates. To admit only those who are invited, change share/joining.stet.
- **May two people go by the same name?** Yes. A guide can rename themselves as a colleague, or as "Head guide", and their proposals, briefings and past history then show that name. Names could be unique among guides, or be set by the head guide.
- **May a guide take over a colleague's sent-back signal, and then withdraw it?** Yes. Reworking makes it theirs, so if it was never approved they can delete it, with its history and the head guide's reason. Deleting could be left to its first author and the head guide.
- **May a guide enable a diver whom the head guide has disabled?** Yes. Enabling could be left to the head guide.
- **Should one account be limited?** Nothing limits how fast anyone saves, or how many signals and briefings a guide adds. The list of briefings is sent whole, which is 9 MB for 5,000 full ones. src/routes.stet could set a rate, and old briefings could be archived.

## Rules that always hold
| | Diver | Guide | Head guide |
|-|-|-|-|
| Read the signals in use, their look-alikes and the briefings | yes | yes | yes |
| See proposals, retired signals and a signal's history | | yes | yes |
| Propose a creature signal, or an edit to one | | yes | yes |
| Rework a waiting proposal, or withdraw a proposal | | their own | any |
| Write a briefing | | yes | yes |
| Edit or delete a briefing | | their own | any |
| Approve, send back or retire a signal | | | yes |
| Add or change a safety signal, or mark or unmark one | | | yes |
| See everyone's email address | | yes | yes |
| Invite, disable and enable people | | divers | anyone else, and gives roles |

Someone who isn't signed in sees nothing.

1. No creature signal in use matches a safety signal in use once the second hand is ignored.
2. Only the head guide puts a signal into use, or takes one out of use.
3. Only the head guide adds or changes a safety signal, or says which signals are for safety.
4. An edit, even of a name or a tip, waits for approval while the old version stays in use. What goes into use is exactly what was waiting.
5. A signal that has ever been approved is never deleted.
6. Nobody proposes from someone else's account, and no guide overwrites another's waiting proposal.
7. Nobody approves, sends back, withdraws, marks or retires a version that they haven't been shown.
8. A diver never sees a signal that isn't in use.
9. Only its author or the head guide changes a briefing.
10. A signal's history has every change to it, with the account that made it and when, and is never rewritten.
11. An edit that was waiting when its signal in use was marked for safety or retired never goes into use, unless it's proposed again.

## Other rules that you'd notice
- Two signals are look-alikes if they differ in one feature or in none. By day four features count, and at night three, since the second hand holds the torch.
- No two signals share a name, whatever its capitals, spacing, punctuation or invisible characters, and those alone are no name. That includes proposed names and retired signals. A name is saved with its punctuation, and with one plain space between its words.
- Accents, digits, emoji and symbols such as + set names apart, except for the few that pass for an apostrophe or a hyphen, such as ` and ´.
- An edit may keep a name that its signal was saved with, even if that now reads like another's or is only punctuation.
- A proposal is compared with the signals in use and with the other proposals that are waiting. One that matches a safety signal can be sent, but not approved.
- "Approve all" approves every proposal that it counted, or none if one has changed.
- A signal has one proposal at a time. Once it has been sent back, which takes a reason, any guide may rework it.
- Withdrawing a signal that was never approved deletes it, with its history.
- A retired signal comes back by being proposed and approved again.
- Marking or unmarking a safety signal takes effect at once. Once a signal is marked, its proposal is the head guide's to deal with.
- Marking a signal that's in use sends back its waiting edit, whoever wrote it, with the reason "Marked for safety." Retiring does so with "Retired." An edit that was already sent back keeps its reason. A proposal for a signal that isn't in use stays waiting, and unmarking sends nothing back.
- A briefing has up to 30 creatures, and may have a date in the past.
- A briefing sheet has every safety signal, and its creatures in the order that the guide chose. It always shows the signals in use now, even for a dive that has passed, and says how many of its creatures' signals have been retired.
- A signal or a briefing that hasn't been sent is kept on that device, for that account, until it's sent, canceled or discarded. Signing out doesn't erase it.
