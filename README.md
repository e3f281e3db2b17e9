# The Dive Signal Book

A dive boat's dictionary of hand signals. It finds the ones that divers could confuse, especially at night, when one hand holds a torch.

- **Guides** build a signal from four lists, and may give a creature a one-handed night form. The app draws it by day and at night, names its look-alikes as they choose, and suggests a change that would set it apart. They also write briefings, each with a sheet to print, and are told which of its creatures have been retired.
- **The head guide** approves proposals or sends them back, reserves signals for safety, and retires old ones. A safety signal's old gesture stays reserved until they free it.
- **Divers** read the book and the briefings, and can look a signal up by what they saw.

A few words have a fixed meaning, here and in [NOTES.md](NOTES.md), which has the rules.
- A *gesture* has four features: a hand shape, a movement, a place on the body, and what the second hand does.
- A signal's *forms* are its day gesture and, if it's a creature that has one, its one-handed *night form*. At night a signal goes by its night form if it has one, and the second hand doesn't count.
- Two signals are *look-alikes* in a light if they then differ in one feature or in none.
- Two gestures *match* if they have the same hand shape, movement and place, whatever the second hand does.
- An *old gesture* is one that a safety signal had until it was changed or retired. Divers may still use it, so it stays reserved until the head guide frees it.

## Starting it
It's written in Stet, and needs Node 22.15 or later.

    ADMIN_EMAIL=you@example.com ADMIN_PASSWORD=a-long-password stet run --watch

Open http://127.0.0.1:8081 and sign in with those details, as the head guide. The empty book offers a starter set of 24 signals. Check them against what your boat teaches before you approve them. Invite your guides at People. Until mail is set up, each invitation is printed instead of sent.

    stet prove --thorough
    stet test --thorough --scripts    # needs Chromium too
    stet accept                       # after changing a saved type

## What's proved
For every change that the server can make (src/rules.stet):
- No form of a creature signal in use matches a safety signal in use. Nor does a creature signal go into use while it matches a safety signal that's waiting for approval.
- No safety signal has a night form, in use or waiting.
- When a safety signal in use is retired, or its hand shape, movement or place changes, its old gesture is reserved, with the time. No form of a creature signal in use matches that until a head guide frees it, which they do one gesture at a time. Nothing else reserves an old gesture, so unmarking a safety signal doesn't.
- Marking a signal in use for safety, or retiring it, sends back its waiting edit, with the right reason and an entry of its own in the history. An edit that was already sent back keeps its reason, and only waits again if it's proposed again.
- Only a head guide changes what's in use, or adds, changes, marks or unmarks a safety signal. A diver changes no signal.
- What goes into use is exactly what was waiting. A signal only leaves use by being retired, and one that has been approved is never deleted.
- A retired signal keeps the version that it last had in use, whatever is proposed for it.
- A proposal is saved under the account that made it. While it's waiting, only its author or a head guide can touch it. That stops once it's sent back.
- Adding or changing a signal adds an entry to its history, with the account that did it, the time, what was really done, and to which version.
- An entry is never changed, nor removed while its signal exists. This doesn't keep the history of a signal that's withdrawn without ever being approved, since that deletes the signal.
- Only guides write briefings, and only its author or a head guide changes or deletes one.

For the requests that the server takes today, so a new one needs its own claims:
- Approving, sending back, withdrawing, marking, unmarking and retiring succeed just when the person may do it, the signal hasn't changed since they saw it, their page had all of its latest version, there's something to act on, and no other signal or old gesture is in the way. Marking also needs the version in use, or if there's none the waiting one, to have no night form. Each then does what was asked, and touches no other signal.
- What an approval puts into use, alone or in a batch, is exactly the version that the head guide's page sent with it.
- A page can only learn who is signed in if it was built for signals as they are now (share/edition.stet). That each screen asks, and that a new part of a signal makes a new edition, is only tested.
- Freeing succeeds just when a head guide names an old gesture that's still reserved, with all of its version, and it frees only that one.
- If "Approve all" succeeds, each proposal that it named was unchanged, and is now in use. It touches no other signal.
- An edit, even the head guide's, changes neither what's in use nor what's for safety. If it's accepted, it's waiting for approval.
- The book has each version in use once, and nothing else.
- The list of retired signals has them all, each as it was last in use, and nothing else. Every guide can get it, and no diver can. Sheets and briefing editors take their retired creatures from it.
- A signal's page leads with the version that is or was last in use, and only with a proposal if there has been none.
- What a diver is sent for a signal's page, even a refusal, depends only on what's in use for that signal (src/privacy.stet).
- A proposal is compared with every signal in use, every form that's waiting and every old gesture that's reserved, and with nothing else.
- Only a head guide can use "Enable" on someone who is disabled. That there's no other way back into that account is only tested.

For the functions that the screens call (share/ and site/src/drawing/):
- A signal's gesture and tip at night are its night form's, if it has one, and otherwise they're the day's.
- The look-alikes of a book or a sheet are all the pairs whose forms for that light differ in one feature or none, and no others. At night the second hand is ignored. One signal's look-alikes are those of either light. Each pair says rightly which feature differs, if any does. A book's and a signal's are listed once each, with the worst first.
- A pair counts as worse at night just when it's shown at night, and differs in fewer features then than by day.
- A sheet has every safety signal in use. Its creatures are just the chosen ones that have a creature signal in use, in the guide's order. Each chosen creature either has a card, as a creature or as a safety signal, or is left out, and never both.
- A sheet's list of retired creatures has just the retired signals that it leaves out, in the guide's order.
- A card on a sheet is "Same as" just those other cards that have its gesture in that light. It's "Two-handed by day" just when it's a creature on a night sheet that uses a second hand and has no night form.
- A suggestion changes one feature of one form. In every light that the form is used in, it's then at least two features from each signal that it was compared with. It never matches a safety signal or an old gesture among those.
- A search finds a name if it reads like that name, or is a part of it apart from capitals and accents. One with nothing to read finds every name. What it leaves out, and how a name is read, are only tested.
- No hand is posed with a thumb up or a thumb down turned on its side.

Where the proofs stop:
- **At the screens.** It's only tested that each screen gets the right signals and the right light, that it shows the right words and drawings, and that a decision is sent with the version that was on the screen.
- **At accounts.** The proofs go by a person's account and its role. That only a head guide gives roles is only tested. The screens show an account's current name, which its owner can change to anyone else's.
- **At Stet's own parts.** They trust its store and its sign-in, and say nothing of a call that panics.
- **At older data.** What an earlier release saved is taken as it is, apart from the checks below.

## What's checked as it runs
- On every change, that only a guide sets someone else's name.
- On every change and at a start, that no two signals have the same name, apart from capitals and plain spaces.
- When a new release starts, that neither form of a saved creature signal in use matches a safety signal in use or an old gesture that's reserved, and that no safety signal has a night form in use or waiting.

## What's only tested
- That a fair proposal, edit, batch or briefing is accepted and saved as it was sent. src/model.tests compares proposals, decisions, the review queue, the old gestures and the order of a history with a plain model.
- That a change is saved once through lost replies, races and crashes, and that an edit from an outdated form is refused.
- That no other route tells a diver of a proposal, a reason for sending one back, a reserved gesture, or a change to a retired signal. That leaves out how long a reply takes.
- That no other kind of space, no punctuation, no invisible character and no full-width letter or digit sets two names apart, and that no new name is saved with a direction mark.
- That a name is only refused as taken if it reads like the other, so that a search finds it, and that a deleted signal's history goes with it.
- That the calls of a page from before night forms are told to reload. Real tabs that were left open through an upgrade were tried by hand, in Chromium.
- That a guide's printout of a sheet is the same as a diver's, and that each of the editor's choices is in sight in a small window.
- That no helpful suggestion is missed, which forms get suggestions, the order of the book, and what a refusal says.
- That an editor keeps unsent work through a reload, another screen or a closed tab, and opens work that was left before night forms.
- Accounts, and everything on the screens. Whether a drawing looks like its gesture was judged by eye.

## What it doesn't stop
- Letters of different alphabets stay different, even where they look the same. So "Stop" with a Cyrillic o can be proposed beside "Stop". So can a look-alike that NOTES.md doesn't list, such as a mathematical bold letter, a capital I for an l, or U+02B9 for an apostrophe. The head guide has to notice those.
- A name that an earlier release saved stays as it is, even if it passes for another or has a direction mark, until someone renames the signal.
- Nothing limits an account: neither how fast it saves, nor how many signals and briefings a guide adds. The list of briefings is sent whole, which is 9 MB for 5,000 full ones.
- Anyone who can reach the app may join as a diver, unless you change share/joining.stet. They can then read the briefings, with their sites and dates.
- Two people may go by the same name. A guide can rename themselves as a colleague, and their proposals, briefings and past history then show that name.
- "Approve all" can take about 3,000 proposals, in a book with little else. We measured 0.4 s for 1,000, 2 s for 2,000 and 5 s for 3,000. It takes about twice as long if each has a night form and two full tips. From about 3,700, or fewer with long tips, in a larger book or on a slower machine, it can reach a request's limit of 10 s of CPU time. It then approves nothing, and they can still be approved one by one. Those times are the server's alone. The review screen, which has the button, is much slower: it took 3 s to open with 200 waiting and 52 s with 1,000, and with 3,000 it hadn't opened after five minutes.

## Where things are
- share/ has the four lists, and the comparisons that both sides use. Start at gesture.stet and likeness.stet.
- src/ is the server. state.stet has what's saved, and access.stet says who may do what. The .tests files open the real page as several people.
- site/ is the page, and site/src/drawing/ draws the divers.

The page uses Stet's look, data table, sortable list, multi-select, dialogs, autosave, menus, toasts and icons. It leaves out the tabs, since day and night redraw one list and aren't separate panels, and the diff view, since an edit changes a few short fields and not a document.

## Putting it online
Stet's pages are experimental, and `stet doc KNOWN.pages` lists their known bugs.

For a hosting service, run `stet release --verify --target x86_64-linux-gnu` and then `stet deploy docker`, which adds a Dockerfile and out/backup. Ship everything in out/, and give it these settings. `stet doc DEPLOY BACKUPS` has the rest.
- HOST=0.0.0.0 serves other machines, and PORT is 8080 by default. HOSTS lists the names that people call it by, separated by commas, such as notes.example.com or a router's nas.lan or nas.fritz.box. The server refuses any other, apart from an address or a local name such as localhost.
- STET_BEHIND_PROXY=https says that a proxy in front of it handles TLS. With no proxy, as on a local network, set it to `none`. Passwords and cookies then travel unencrypted.
- DATA is the folder that it saves in, which has to be on a disk that lasts. After the first start, set DATA_THERE=1, so that it won't start empty if that disk is missing. Back it up with `out/backup --from FOLDER --to NEW_FOLDER`, and never with cp.
- ADMIN_EMAIL and ADMIN_PASSWORD add the head guide. Use an address that's yours, since its mail can reset the password. If no head guide can sign in, a new address adds another. A boat may have several, so that the job can be handed over, and any of them can demote or disable the others.
- SMTP is the mail relay's HOST:PORT, and SMTP_LOGIN is user:password@HOST if it needs a login. MAIL_FROM is the sender's address, and SITE_URL is where a mail's links lead.
