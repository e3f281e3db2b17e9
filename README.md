# The Dive Signal Book

A dive boat's dictionary of hand signals. It finds the ones that divers could confuse, especially at night, when one hand holds a torch.

- **Guides** build a signal from four lists. The app draws it by day and at night, names its look-alikes as they choose, and suggests a change that would set it apart. They also write briefings, each with a sheet to print.
- **The head guide** approves proposals or sends them back, reserves signals for safety, and retires old ones.
- **Divers** read the book and the briefings, and can look a signal up by what they saw.

[NOTES.md](NOTES.md) has the rules, and the questions that the brief leaves open.

## Starting it
It's written in Stet, and needs Node 22.15 or later.

    ADMIN_EMAIL=you@example.com ADMIN_PASSWORD=a-long-password stet run --watch

Open http://127.0.0.1:8081 and sign in with those details, as the head guide. The empty book offers a starter set of 24 signals. Check them against what your boat teaches before you approve them. Invite your guides at People. Until mail is set up, each invitation is printed instead of sent.

    stet prove --thorough
    stet test --thorough --scripts    # needs Chromium too
    stet accept                       # after changing a saved type

## What's proved
For every change that the server can make (src/rules.stet):
- No creature signal in use has the same hand shape, movement and place as a safety signal in use.
- Only a head guide changes what's in use, or adds, changes, marks or unmarks a safety signal. A diver changes no signal.
- What goes into use is exactly what was waiting. A signal only leaves use by being retired, and one that has been approved is never deleted.
- Nobody proposes in another's name, and only a head guide touches someone else's waiting proposal.
- An entry in a signal's history is never changed, nor removed while the signal exists.
- Only guides write briefings, and only its author or a head guide changes one.

For the functions that the screens rely on:
- The book is built from just the versions that are in use.
- The search of a book or a sheet finds every pair that differs in one feature or none, and no others. At night it ignores the second hand.
- A sheet has every safety signal that it's given, and no creature that wasn't chosen.
- A suggested change leaves a signal at least two features from each one that it was compared with.

The proofs take the word of Stet's store and its sign-in for what those do.

## What's only tested
- That what's allowed succeeds, is recorded in the history, and is saved once through lost replies, races and crashes.
- That a diver can't see proposals, and that a decision from an outdated screen is refused.
- That a safety signal is reserved while it's still waiting, and that names are unique.
- That the pairs that were found are all listed, once each and worst first, and that one signal's own list of look-alikes is complete.
- That a sheet has all of its creatures, in order, with their look-alikes.
- Accounts, and everything on the screens. Whether a drawing looks like its gesture was judged by eye.

## Where things are
- share/ has the four lists, and the comparisons that both sides use. Start at gesture.stet and likeness.stet.
- src/ is the server. state.stet has what's saved, and access.stet says who may do what. The .tests files open the real page as several people.
- site/ is the page, and site/src/drawing/ draws the divers.

The page uses Stet's look, data table, sortable list, multi-select, dialogs, menus, toasts and icons. It leaves out the tabs, since day and night redraw one list and aren't separate panels, and the diff view, since an edit changes a few short fields and not a document.

## Putting it online
Stet's pages are experimental, and `stet doc KNOWN.pages` lists their known bugs.

For a hosting service, run `stet release --verify --target x86_64-linux-gnu` and then `stet deploy docker`, which adds a Dockerfile and out/backup. Ship everything in out/, and give it these settings. `stet doc DEPLOY BACKUPS` has the rest.
- HOST=0.0.0.0 serves other machines, and PORT is 8080 by default. HOSTS lists the names that people call it by, separated by commas, such as notes.example.com or a router's nas.lan or nas.fritz.box. The server refuses any other, apart from an address or a local name such as localhost.
- STET_BEHIND_PROXY=https says that a proxy in front of it handles TLS. With no proxy, as on a local network, set it to `none`. Passwords and cookies then travel unencrypted.
- DATA is the folder that it saves in, which has to be on a disk that lasts. After the first start, set DATA_THERE=1, so that it won't start empty if that disk is missing. Back it up with `out/backup --from FOLDER --to NEW_FOLDER`, and never with cp.
- ADMIN_EMAIL and ADMIN_PASSWORD add the head guide. Use an address that's yours, since its mail can reset the password. If no head guide can sign in, a new address adds another. Any head guide can demote or disable the others.
- SMTP is the mail relay's HOST:PORT, and SMTP_LOGIN is user:password@HOST if it needs a login. MAIL_FROM is the sender's address, and SITE_URL is where a mail's links lead.
