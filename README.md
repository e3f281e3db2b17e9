# The Dive Signal Book

A dive boat's dictionary of hand signals. It finds the ones that divers could confuse, especially at night, when one hand holds a torch.

- **Guides** build a signal from four lists, and may give a creature a one-handed night form. The app draws it by day and at night, names its look-alikes as they choose, and suggests a change that would set it apart. They also write briefings, each with a sheet to print, and are told which of its creatures have been retired.
- **The head guide** approves proposals or sends them back, reserves signals for safety, and retires old ones. A safety signal's old gesture stays reserved until they free it.
- **Divers** read the book and the briefings, and can look a signal up by what they saw.

[NOTES.md](NOTES.md) has the rules, and the questions that are still open.

## Starting it
It's written in Stet, and needs Node 22.15 or later.

    ADMIN_EMAIL=you@example.com ADMIN_PASSWORD=a-long-password stet run --watch

Open http://127.0.0.1:8081 and sign in with those details, as the head guide. The empty book offers a starter set of 24 signals. Check them against what your boat teaches before you approve them. Invite your guides at People. Until mail is set up, each invitation is printed instead of sent.

    stet prove --thorough
    stet test --thorough --scripts    # needs Chromium too
    stet accept                       # after changing a saved type

## What's proved
For every change that the server can make (src/rules.stet):
- Neither form of a creature signal in use has the same hand shape, movement and place as a safety signal in use. Nor does one go into use while either form matches a safety signal that's waiting.
- No safety signal has a night form, in use or waiting.
- When a safety signal in use is retired, or its hand shape, movement or place changes, the old version is reserved, with the time. Nothing else is. It stays so until a head guide frees it, which they do one at a time, and meanwhile neither form of a creature signal in use has its shape, movement and place.
- Marking or retiring a signal in use sends back its waiting edit, with the right reason and an entry of its own in the history. An edit that was already sent back keeps its reason, and only waits again by being proposed again.
- Only a head guide changes what's in use, or adds, changes, marks or unmarks a safety signal. A diver changes no signal.
- What goes into use is exactly what was waiting. A signal only leaves use by being retired, and one that has been approved is never deleted.
- A retired signal keeps the version that it last had in use, whatever is proposed for it.
- A proposal is saved under the account that made it, and only a head guide touches someone else's waiting proposal. The screens show an account's current name, which needn't be unique.
- A signal's revision rises whenever it changes.
- Adding or changing a signal adds an entry to its history. Every new entry has the account that made the change, its time, what was really done, and to which version.
- An entry is never changed, nor removed while its signal exists. Deleting a signal that was never approved leaves no record.
- Only guides write briefings, and only its author or a head guide changes one.

For today's mutations and queries, so a new one needs its own claims:
- Approving, sending back, withdrawing, marking and retiring each succeed just when the person may do it, they name the signal's current revision, there's something to act on, and no other signal or old gesture is in the way. Marking also needs the version in use, or if there's none the waiting one, to have no night form. Each then does what was asked. Freeing succeeds just when a head guide names an old gesture that's still reserved, and frees that one. If "Approve all" succeeds, each version that it named was current, and is now in use. None of these touches a signal that it didn't name.
- An edit, even the head guide's, changes neither what's in use nor what's for safety. If it's accepted, the version that it returns is waiting.
- What's built to show a guide has the revision and the proposal of one and the same row. That the queries pass it on is only tested.
- The book has each version in use once, and nothing else.
- The query that a sheet's list and a briefing's editor name retired creatures from has every retired signal, as it was last in use, and nothing else. It answers every guide, and no diver.
- What a diver is sent for a signal's page, even a refusal, depends only on what's in use for that signal (src/privacy.stet). A diver never passes the test that the guides' queries make.
- The list that a proposal is compared with has every signal in use, every day gesture and night form that's waiting, and every old gesture that's reserved, and nothing else. That its query passes it on to the editor is only tested.
- The mutation that disables people only enables someone for a head guide. That there's no other way back in is only tested.

For the functions that the screens call (share/ and site/src/drawing/):
- A signal's gesture and tip at night are its night form's, if it has one, and otherwise they're the day's.
- The look-alikes of a book or a sheet are all the pairs whose forms for that light differ in one feature or none, and no others. One signal's are those of either light. Each pair has the right verdict, and at night the second hand is ignored. A book's and a signal's are listed once each, with the worst first.
- A pair counts as worse at night just when it's given for the night, and differs in fewer features then than by day.
- A sheet's safety section has just the safety signals that it's given. Its creatures are just the chosen ones that have a creature signal in use, in the guide's order, and those that have no signal are left out. Each chosen creature either has a card, in one section or the other, or is left out, and never both.
- A sheet's list has just the creatures that it leaves out, in the guide's order, if they're among the retired signals that it's given, and as it's given them. Their words, the sentence that counts them and the editor's "(retired)" are only tested.
- A card on a sheet is the same as just those others on it that have its gesture in that light. It's two-handed by day just when it's a creature on a night sheet that uses a second hand and has no night form.
- A suggestion changes one feature of one form, and leaves that form at least two features from each signal that it was compared with, in every light that it's used in. It never lands on a safety signal or an old gesture that it was given.
- No pose in a drawing turns a thumb up or a thumb down on its side.

The proofs take the word of Stet's store and its sign-in for what those do, and say nothing of a call that panics. They stop at the screens: which lists and which light a screen passes to these functions, what it draws, and which revision it sends back are only tested. Rows that an earlier release saved are taken as they are, apart from the checks below.

## What's checked as it runs
- On every change, that only a guide sets someone else's name.
- On every change and at a start, that no two signals have the same name, apart from capitals and plain spaces.
- When a new release starts, that neither form of a saved creature signal in use matches a safety signal in use or an old gesture that's reserved, and that no safety signal has a night form in use or waiting.

## What's only tested
- That a fair proposal, edit, batch or briefing is accepted and saved as it was sent. src/model.tests compares proposals, decisions, the review queue, the old gestures and the order of a history with a plain model.
- That a change is saved once through lost replies, races and crashes, and that an edit from an outdated form is refused.
- That no other route tells a diver of a proposal, a reason for sending one back, a reserved gesture, or a change to a retired signal. That leaves out how long a reply takes.
- That no other kind of space, no punctuation and no invisible character sets two names apart, and that a deleted signal's history goes with it.
- That no helpful suggestion is missed, which forms get suggestions, the order of the book, and what a refusal says.
- That an editor keeps unsent work through a reload, another screen or a closed tab, and opens work that was left before night forms.
- Accounts, and everything on the screens. Whether a drawing looks like its gesture was judged by eye.

## What it doesn't stop
- Letters of different alphabets stay different, even where they look the same. So "Stop" with a Cyrillic o can be proposed beside "Stop".
- Nothing limits an account: neither how fast it saves, nor how many signals and briefings a guide adds. The list of briefings is sent whole, which is 9 MB for 5,000 full ones. Anyone who can reach the app may join as a diver, unless you change share/joining.stet.
- "Approve all" can take about 3,000 proposals, in a book with little else. We measured 0.4 s for 1,000, 2 s for 2,000 and 5 s for 3,000. It takes about twice as long if each has a night form and two full tips. From about 3,700, or fewer with long tips, in a larger book or on a slower machine, it can reach a request's limit of 10 s of CPU time. It then approves nothing, and they can still be approved one by one.

## Where things are
- share/ has the four lists, and the comparisons that both sides use. Start at gesture.stet and likeness.stet.
- src/ is the server. state.stet has what's saved, and access.stet says who may do what. The .tests files open the real page as several people.
- site/ is the page, and site/src/drawing/ draws the divers.

The page uses Stet's look, data table, sortable list, multi-select, dialogs, autosave, menus, toasts and icons. It leaves out the tabs, since day and night redraw one list and aren't separate panels, and the diff view, since an edit changes a few short fields and not a document.

## Putting it online
Stet's pages are experimental, and `stet doc KNOWN.pages` lists their known bugs.

For a hosting service, run `stet release --verify --target x86_64-linux-gnu` and then `stet deploy docker`, which adds a Dockerfile and out/backup. Ship everything in out/, and give it these settings. `stet doc DEPLOY BACKUPS` has the rest.
- HOST=0.0.0.0 serves other machines, and PORT is 8080 by default. HOSTS lists the names that people call it by, separated by commas, such as notes.example.com or a router's nas.lan or nas.fritz.box. The server refuses any other, apart from an address or a local name such as localhost.
- STET_BEHIND_PROXY=https says that a proxy in front of it handles TLS. With no proxy, as on a local network, set it to `none`. Passwords and cookies then travel unencrypted.
- DATA is the folder that it saves in, which has to be on a disk that lasts. After the first start, set DATA_THERE=1, so that it won't start empty if that disk is missing. Back it up with `out/backup --from FOLDER --to NEW_FOLDER`, and never with cp.
- ADMIN_EMAIL and ADMIN_PASSWORD add the head guide. Use an address that's yours, since its mail can reset the password. If no head guide can sign in, a new address adds another. Any head guide can demote or disable the others.
- SMTP is the mail relay's HOST:PORT, and SMTP_LOGIN is user:password@HOST if it needs a login. MAIL_FROM is the sender's address, and SITE_URL is where a mail's links lead.
