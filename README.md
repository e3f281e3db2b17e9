# The Dive Signal Book

This web app keeps a dive boat's dictionary of hand signals, and finds the ones that divers could confuse. That matters most at night. One hand then holds a torch, so a creature's signal that's clear by day may look just like "Low on air".

Guides propose signals for the creatures that they point out, and the app draws each one and names its look-alikes. The head guide approves signals, marks those that are for safety, and retires old ones. Before a dive, a guide chooses creatures for a briefing, and the app builds a sheet to print. Divers read the book and the sheets, and can look a signal up by what they saw.

## From an empty book to a night briefing
The app is written in Stet, and needs Node 22.15 or later. Start it from this folder:

    ADMIN_EMAIL=you@example.com ADMIN_PASSWORD=a-long-password stet run --watch

1. Once it says so, open http://127.0.0.1:8081, and sign in with that address and password. You're the head guide.
2. Press **Review the starter set**, which proposes 10 safety signals and 14 Red Sea creatures. On a real boat, check each one against what you teach. Then press **Approve all 24 that can be**, and **Approve them**.
3. Open **Look-alikes**. It counts 4 pairs by day and 11 at night, of which 1 is identical. That pair is under "Between creatures": Crocodilefish and Giant moray differ only in the second hand, which now holds the torch.
4. Open **Briefings**, and press **New briefing**. Type "Abu Dabbab" as the dive site, and set the light to **Night dive**. Under "Creatures to look for", choose Giant moray, Crocodilefish and Octopus. Press **Save the sheet**.

The sheet draws those three creatures and all 10 safety signals, as they look at night. The card for Crocodilefish says "Same as Giant moray" and "Two-handed by day". Under "Don't mix these up" are these warnings, and **Print** puts it all on paper:

    Danger that way / Low on air    Place: out to the side / on the chest
    OK / Stop                       Hand shape: finger ring / flat hand
    Giant moray / Crocodilefish     These are identical on this dive.

To set that pair apart, edit Crocodilefish and give it a night form. To bring in your guides, invite them at **People**. Until mail is set up, each invitation is printed in the terminal instead of sent. The book is saved in data/, so the example starts afresh only if that folder is gone.

## Words
A few words have a fixed meaning, here and in [NOTES.md](NOTES.md), which has the rules.
- A *gesture* has four features: a hand shape, a movement, a place on the body, and what the second hand does.
- A signal's *forms* are its day gesture and, if it's a creature that has one, its one-handed *night form*. At night a signal goes by its night form if it has one, and the second hand doesn't count.
- Two signals are *look-alikes* in a light if they then differ in one feature or in none.
- Two gestures *match* if they have the same hand shape, movement and place, whatever the second hand does.
- An *old gesture* is one that a safety signal had until it was changed or retired. Divers may still use it, so it stays reserved until the head guide frees it.

## What's proved, and what's only tested
Stet proves some rules for every possible input. The rest are tested, mostly by opening the real page as several people. These commands run both:

    stet prove --thorough
    stet test --thorough --scripts    # needs Chromium too

### Proved
**A creature can't take a safety signal.** No change that the server can make leaves a creature's form in use that matches a safety signal in use or an old gesture. Nor can a creature go into use while it matches a safety signal that's waiting. Only the head guide frees an old gesture, one at a time, and no safety signal gets a night form.

**Divers are taught only what the head guide approved.** Nobody else can change what's in use or touch a safety signal. An edit waits beside the version in use, and approving it puts into use exactly the version that the head guide's page sent. Marking or retiring a signal in use sends its waiting edit back. A decision on one signal goes through just when the person may take it, their page was up to date, there's something to act on, and nothing is in its way. It touches no other signal.

**Work can't be forged, and the record is kept.** A guide can't propose from another's account, overwrite another's waiting proposal, or change another's briefing. A signal that has been approved is never deleted, and a retired one is kept and listed as it was last in use. Each change adds a true entry to its signal's history, which is never rewritten. That doesn't keep the history of a signal that's withdrawn without ever being approved, since that deletes the signal.

**No look-alike is missed or made up.** That holds for the book, a sheet and a single signal, in either light, and each pair says rightly what tells it apart. A proposal is compared with all that's in use, waiting or reserved. A suggestion changes one feature, and leaves that form with no look-alike among the signals that it was compared with.

**A sheet is complete.** It has every safety signal in use, and the chosen creatures in the guide's order. A chosen creature either has a card or is counted as retired, and never both. "Same as" and "Two-handed by day" are on just the cards that they're true of.

**Some smaller things are proved too.** A signal's page tells a diver nothing but what's in use. A page that's too old to show all of a signal is refused when it asks who is signed in. A search finds any name that reads like what was typed. Only a head guide can press "Enable" for someone who is disabled.

The claims themselves have the exact words. Start at src/rules.stet, which goes through the rules in NOTES.md.

### Where the proofs stop
- **At the screens.** It's only tested that each screen gets the right signals and the right light, that it shows the right words and drawings, and that a decision is sent with the version that was on the screen.
- **At accounts.** The proofs go by a person's account and its role. That only a head guide gives roles is only tested, and so is that a disabled person has no other way back in.
- **At Stet's own parts.** They trust its store and its sign-in, and say nothing of a call that panics.
- **At new requests.** The rules in src/rules.stet cover any change that's added later. What a request answers, and when it succeeds, is proved for one request at a time, so a new one needs its own claims.
- **At older data.** What an earlier release saved is taken as it is, apart from the checks below.

### Checked as it runs
On every change, the server checks that only a guide sets someone else's name. It also checks, then and at a start, that no two signals have the same name apart from capitals and plain spaces. A new release won't start if a saved creature in use matches a safety signal in use or an old gesture, or if a safety signal has a night form in use or waiting.

### Only tested
- A fair proposal, edit, batch or briefing is accepted, and saved as it was sent. src/model.tests compares the server with a plain model of the book.
- A change is saved once through lost replies, races and crashes, and an edit from an outdated form is refused.
- No other request tells a diver of a proposal, a reason for sending one back, an old gesture, or a change to a retired signal. That leaves out how long a reply takes. A guide's printout of a sheet is the same as a diver's.
- Names are read, saved and refused as NOTES.md says, and a search leaves out the names that don't fit.
- A new part of a signal makes open pages out of date, every screen asks, and the recorded calls of older pages are told to reload. Real tabs that were left open through an upgrade were only tried by hand, in Chromium.
- An editor keeps unsent work through a reload, another screen or a closed tab, and each of its choices is in sight in a small window.
- The right forms get suggestions, no helpful one is missed, the book is in order, and a refusal has the right words. A deleted signal's history is removed.
- Accounts work, and so does everything else on the screens, including the example above. Whether a drawing looks like its gesture was judged by eye.

## Limits
- Letters of different alphabets stay different, even where they look the same. So "Stop" with a Cyrillic o can be proposed beside "Stop". So can a look-alike that NOTES.md doesn't list, such as a mathematical bold letter, a capital I for an l, or U+02B9 for an apostrophe. The head guide has to notice those.
- A name that an earlier release saved stays as it is, even if it passes for another or has a direction mark, until someone renames the signal.
- A briefing that's refused because a newly chosen creature has just been marked for safety doesn't say which one.
- With forced colors, as in Windows' contrast themes, the editor's lists don't show what's chosen.
- Disabling a head guide leaves their invitations working. People lists them, and they can be withdrawn.
- Nothing limits an account: neither how fast it saves, nor how many signals and briefings a guide adds. The list of briefings is sent whole, which is 9 MB for 5,000 full ones.
- Anyone who can reach the app may join as a diver, unless you change share/joining.stet. They can then read the briefings, with their sites and dates.
- Two people may go by the same name. A guide can rename themselves as a colleague, and their proposals, briefings and past history then show that name.
- "Approve all" can take about 3,000 proposals, in a book with little else. We measured 0.4 s for 1,000, 2 s for 2,000 and 5 s for 3,000. It takes about twice as long if each has a night form and two full tips. From about 3,700, or fewer with long tips, in a larger book or on a slower machine, it can reach a request's limit of 10 s of CPU time. It then approves nothing, and they can still be approved one by one. Those times are the server's alone. The review screen, which has the button, is much slower: it took 3 s to open with 200 waiting and 52 s with 1,000, and with 3,000 it hadn't opened after five minutes.

## Where things are
- share/ has the four lists, and the comparisons that both sides use. Start at gesture.stet, signal.stet and likeness.stet.
- src/ is the server. state.stet has what's saved, access.stet says who may do what, and rules.stet checks every change. Run `stet accept` after changing a saved type.
- site/ is the page, and site/src/drawing/ draws the divers.

The page uses Stet's look, data table, sortable list, multi-select, dialogs, autosave, menus, toasts and icons. It leaves out the tabs, since day and night redraw one list and aren't separate panels, and the diff view, since an edit changes a few short fields and not a document.

## Putting it online
Stet's pages are experimental, and `stet doc KNOWN.pages` lists their known bugs.

For a hosting service, run `stet release --verify --target x86_64-linux-gnu` and then `stet deploy docker`, which adds a Dockerfile and out/backup. Ship everything in out/, and give it these settings. `stet doc DEPLOY BACKUPS` has the rest.
- HOST=0.0.0.0 serves other machines, and PORT is 8080 by default. HOSTS lists the names that people call it by, separated by commas, such as notes.example.com or a router's nas.lan or nas.fritz.box. The server refuses any other, apart from an address or a local name such as localhost.
- STET_BEHIND_PROXY=https says that a proxy in front of it handles TLS. With no proxy, as on a local network, set it to `none`. Passwords and cookies then travel unencrypted.
- DATA is the folder that it saves in, which has to be on a disk that lasts. After the first start, set DATA_THERE=1, so that it won't start empty if that disk is missing. Back it up with `out/backup --from FOLDER --to NEW_FOLDER`, and never with cp.
- ADMIN_EMAIL and ADMIN_PASSWORD add the head guide. Use an address that's yours, since its mail can reset the password. If no head guide can sign in, a new address adds another. A boat may have several, so that the job can be handed over, and any of them can demote or disable the others.
- SMTP is the mail relay's HOST:PORT, and SMTP_LOGIN is user:password@HOST if it needs a login. MAIL_FROM is the sender's address, and SITE_URL is where a mail's links lead.
