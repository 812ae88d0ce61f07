# Radio Site Channel Check

A channel register for shared radio masts. Two transmitters can make a stray signal at twice one's frequency minus the other's, and deafen a receiver beside them. So can three, at two frequencies added, minus the third. This app finds that before anyone climbs the mast.

- **Engineers** list the masts and the permitted channels, and invite installers.
- **Installers** open a mast, where each channel is marked as clean, clashing or in use. Trying one draws it and its stray signals on a frequency line, names the radios behind each clash, and offers the nearest clean channels. Those that the installer already uses on other masts, within 10 MHz, come first and say where. They can then add a radio, or move one of their own. A mast with 60 radios says that it's full, and offers nothing for a new one.
- A **three-way hit** is a warning on a standard mast, where it's marked, listed and drawn but stops nothing. An engineer can make a mast **strict**, and there it's a clash like any other.
- If a register from an older release has a clash, that mast's card and screen say so until it's mended. NOTES.md has the steps.
- The count of stray signals under the line opens a table of those in view, and what makes each.
- Each mast has a history, and each radio can have a private note. If an engineer changes an installer's note, the history says so, to that installer and engineers only.
- Screens follow other people's changes.

[NOTES.md](NOTES.md) says exactly what counts as a clash, and who may do what.

Two radios on a mast also clash if their transmit channels overlap, though they may touch. Frequencies are whole kilohertz, so a 12.5 kHz channel has to be rounded outward: enter 453.0125 MHz as 453.012 MHz and 14 kHz wide. **Neighboring 12.5 kHz channels overlap once they're rounded that way, so they can't share a mast.**

## Starting it

    ADMIN_EMAIL=you@example.com ADMIN_PASSWORD=choose-a-long-one stet run --watch

Open http://127.0.0.1:8081 and sign in. To look around, press **Load a sample register**, open Beacon Hill, and try UHF 8 for a clash, or UHF 16 for a warning. Invite others under People. With no mail settings, `stet run` prints their links, as a built server does with SMTP=log. The server starts without an admin too, but nobody can sign in until there is one. Any admin can demote or disable another.

    stet prove             # proves the claims
    stet test --scripts    # runs the tests, which need Node 22.15 or later, Python 3.9 or later and Chromium
    stet accept            # records the saved types, after they change

Start reading at share/signals.stet, share/clashes.stet and share/three_way.stet, which say what a clash and a hit are, and then src/state.stet, which has the saved data and its rules. src/validity.stet, src/survey_spec.stet, src/promises.stet and src/privacy.stet only state what's proved, and never run. The rest of the server is in src/, and the page is in site/.

## What's proved

The proofs cover the arithmetic, what the server saves and what it replies. They trust Stet's store and sign-in, and don't rule out a panic. What the page shows of a reply is only tested, so a "screen" or a "card" here means the reply for it.

About the arithmetic, for any radios at all (share/):
- A stray signal reaches a receiver just when some point of one transmitter's channel and some point of the other's mix into the receiver's channel. So no kilohertz is missed, and no signal is treated as wider than it is. Points are half a kilohertz apart, since a channel of odd width ends on a half. The same goes for a three-way signal and its three channels. Likewise, a transmitter reaches a receiver just when their channels have a point in common.
- No two transmitters on a clean mast share any part of their channels, and two are only said to overlap if they do share some.
- Every clash is reported once, and nothing else is. Every three-way hit is counted once, and 50 different ones are named, or all if there are fewer.
- The quick check that marks the channels says that a radio would take part in a hit just when it would.
- A clash's or a hit's sentence names the radios that cause it, and the one that's deafened. The place that's worked out for its mark is on both of the bands that meet, to within half a kilohertz.
- The distance that's worked out for a clash or a hit is enough to clear it, and a kilohertz less isn't. The sentence about two overlapping transmitters gives that distance.
- Whether a mast is clean doesn't depend on the order that its radios were added in, and removing one leaves it clean.

About every change that the server can make (src/state.stet and src/validity.stet):
- No change brings a mast a clash, or a strict mast a three-way hit, so a register that has none never gains one. Each addition, move, channel edit and switch to strict checks that on every call. The proof is that those checks are enough: they miss no radio, and no mast that the change affects.
- Installers change only their own radios, and only engineers change masts and channels, which includes making a mast strict or standard.
- A radio stays with whoever added it, on its mast, and is never put on a withdrawn channel.
- No change leaves a radio on a mast or a channel that isn't listed, or takes a mast past 60 radios.
- Every note belongs to its radio's installer and goes when the radio does. Only they or an engineer can change it.
- Whenever someone else changes the note on a radio that stays, that mast's history gains an entry in their name, addressed to the radio's installer. That the installer is then shown it is only tested.
- A history entry is made in the name of whoever made the change, is never edited, and is only removed along with its mast. An installer makes at most 2,000 in a day, and none about a note.
- No new name is saved without passing the test that it can be read. Which names pass is only tested.

About adding, moving, editing or removing a radio (src/radios.stet):
- An accepted addition, move or removal does what was asked. After an edit, the radio has the name that the reply gives.
- No other radio or its note changes, nor any mast or channel.
- An edit only makes a history entry for a new name, or for a change to someone else's note.

An accepted edit to a mast (src/masts.stet) adds the right entry to its history if it switches between strict and standard, and otherwise adds none.

A register that another version saved is checked when the server starts. It's proved that the check lets through no clash, no hit on a strict mast, no unlisted mast or channel, and no note that isn't its radio's installer's. The sample gets the same check each time it's loaded. Whoever runs the server can skip the check, to mend the register, so the proofs below about replies don't rest on it.

About the replies that an installer gets, for a new radio or a move (src/survey_spec.stet and src/promises.stet). Here a three-way hit is a clash on a strict mast, and on no other:
- Every listed mast has a card and a screen. The screen has all of the mast's radios and all of the permitted channels, as they're saved, and no others.
- A channel is marked in use just when a radio on that mast is on it. Any other is marked as clashing just when saving the radio on it would leave the mast with a clash. The rest are marked clean, unless the mast is full. A clean one has a warning just when the radio would take part in a hit there.
- A card counts a clash just when its mast has one.
- The screen has just the clashes and the warnings that the mast already has, and points to the right radios for each. Of over 50 three-way hits it names 50, and its counts are exact.
- A mast is called full just when it has 60 radios or more and the radio is a new one. It then has no clean mark and no suggestion.
- A trial lists just the clashes that the mast would have if it were saved, once each, and points to the right radios for each. Of over 50 three-way hits it names 50, and its count is exact. With no clash, its warnings are the hits that the radio would take part in, in the same way.
- After a clash, the suggestions are chosen from the clean channels. After a warning, they're chosen from the clean ones with no warning. Otherwise there are none.
- Five different channels are suggested, or all of those if there are fewer. The installer's usual ones come first, and then the others, each nearest first. How ties go is only tested.
- A suggestion is called *usual* just when it transmits within 10 MHz of the tried channel, and the installer has a radio on it on another mast. For a move, that's the radio's installer. It comes with the names of just those masts. Which name is first, and the number after it, are only tested.
- An installer with no radio on another mast gets just the nearest, and none is called usual.
- A mast's card has the same numbers of radios, clashes, warnings, channels and clean marks as its screen has for a new radio, and is full just when that is.

About adding or moving a radio after such a reply, **as long as the register hasn't changed meanwhile**:
- A channel that's suggested, marked clean or found clean by a trial is accepted, even if it has a warning. The installer needs changes left that day, and a new radio needs a free, readable name. The radio is saved on the channel that the installer saw.
- A channel that's offered as clean with no warning brings that mast no new hit. If someone else gets in first on a standard mast, it may bring one and still be accepted.

About private notes (src/access.stet, src/history.stet and src/privacy.stet):
- Only one function can open a note, and it gives nothing to anyone but the note's owner and engineers.
- What a note says makes no difference to the reply, or the refusal, that another installer gets from the lists of radios, masts and channels, a mast's screen or history, or an edit to a radio's name and note. That says nothing of timing.
- No page of history that an installer gets has an entry about someone else's note. That the pages' ids and cursors don't give one away is only tested.
- Recording a hidden entry leaves no gap in the ids that everyone sees, such as those of radios and of the other history entries.

## What's only checked as it runs

- That only engineers can set someone else's name, that names are unique, that the plan holds at most 1,000 channels, and that the id which is made for a note's entry is free.

## What's only tested

- That the other changes are accepted when they should be, such as a removal, a harmless channel edit, one that only makes a warning, or making a mast standard. Also that a new mast is strict just when that was asked for. src/model.tests plays generated changes and trials on the server, and on a plain model with its own arithmetic.
- That a channel, or a series of them, is saved with the frequencies and width that the engineer typed. The proofs go by what's saved.
- Who may invite people, give out roles and disable accounts. The proofs go by the role that someone has.
- That changes which race are made one at a time. Other scenes cover lost replies, restarts, stale screens and direct calls by the wrong person.
- That each addition, move, renaming, retuning and removal gets the right entry in the history, and that the entries are in order.
- That a note is saved as it was typed, and that its owner and engineers do see it.
- That the history's pages, cursors and ids don't show that a note was changed, to another installer. src/access.tests and src/note_history.tests play scenes with the change and without it, and compare every reply. src/history_pages.tests compares generated histories, with made-up cursors too.
- That no other call gives away a note, and that installers can't learn an email address.
- That the steps for mending an old register end with no clash. src/mending.tests and test/mend_old_register.py follow them on one that an old release saved.
- Everything on the page, including the drawing, the rest of a clash's wording, and that it shows the marks, warnings and distances as they were worked out. Also that a table leads to all of its rows, and that Add or Move is stopped just when its own channel has changed.
- That sums and sentences keep their order with names that are written from right to left. test/right_to_left.mjs measures them in Chromium.
- The limits. test/full_register.py runs the built server with 1,000 channels and 20 masts of 60 radios, strict and standard, and one with 89,400 warnings. It fails if a trial takes 2 s or the list of masts 5 s. A trial took about 0.1 s, also with all of those radios the installer's own, and the list 0.5 to 1.4 s, since it checks every channel on every mast.

## Limits

- **A clean channel can still deafen someone.** The app knows nothing of power, filters, harmonics or any mix but 2 × A − B and A + B − C, so "clean" means only what NOTES.md says. On a standard mast, a channel with a warning is still clean.
- **The history is kept for good, in memory.** An installer gets 2,000 changes a day, and engineers have no limit, so 40,000 edits to a note take about 10 MB. A script at an installer's limit could fill a 256 MB server in a few months, and a full server can refuse to remove a mast until it's given more memory.
- **One installer may take all 60 places** on a mast. One who has used up the day's changes can't even remove a radio until the next.
- **"No warning" only holds while the register hasn't changed.** On a standard mast, someone who adds a radio just after another person's change can bring warnings. They still get their radio and aren't asked again, and the mast lists the warnings.
- **With very wide channels, the frequency line can open away from a trial's clash,** as it did with three that were 20 MHz wide. The verdict is still right, and the clash's close-up brings it into view.
- **The grid cuts channels' names to about six letters.** The frequency and the tooltip tell them apart.
- **Numbers are read by the browser's language.** In English, a width typed as 12,500 is saved as 12,500 kHz, and not 12.5. In German, both 453.012 and 453,012 are refused as ambiguous until they're given a fourth decimal place.
- **An invitation outlives whoever sent it.** After disabling an admin, look under People for theirs.
- **Nobody is told when the mail relay rejects an invitation.** Only the server's log says so.
- **Names that only look alike are accepted,** such as "UHF 1" with one space and with two. Two people may have the very same name, and a clash or the history then can't tell them apart. A clash does give each radio's number and channel.
- **It's meant for up to about 100 masts.** There's no limit, and the list of masts has no pages. It checks every channel on each mast, again after every change. With 1,000 channels and 60 radios on each, 100 masts took about 5 s. At that size an open list took 9 s to show a change, and the last of eight open lists over 20 s.
- **Timing isn't hidden.** An installer's history is slower for each entry about a note that it has to skip, by about 0.03 s for 88,000. Anyone's is about as much slower where that many such entries come in a row, since it has to number them.

## Stet's parts

The page uses Stet's look, data tables, dialogs, menus, toasts, tooltips and icons. It leaves out four that might seem to fit:
- **zoomable** magnifies a picture both ways. The frequency line has to zoom along one axis, and redraw its scale and labels.
- **range_slider** can't pick out 200 kHz from hundreds of megahertz.
- **combobox** shows a list of options in one column. The channels are a grid, so that a mast's free room shows at a glance.
- **tabs** always has one selected. The band buttons are shortcuts, and after a zoom none of them applies.

## Putting it online
Stet's pages are experimental, and `stet doc KNOWN.pages` lists their known bugs.

For a hosting service, run `stet release --verify --target x86_64-linux-gnu` and then `stet deploy docker`, which adds a Dockerfile and out/backup. Ship everything in out/, and give it these settings. `stet doc DEPLOY BACKUPS` has the rest. Back up before an upgrade: a release from before strict masts, or before the history's entries about notes, may refuse a register that this one has changed.
- HOST=0.0.0.0 serves other machines, and PORT is 8080 by default. HOSTS lists the names that people call it by, separated by commas, such as notes.example.com or a router's nas.lan or nas.fritz.box. The server refuses any other, apart from an address or a local name such as localhost.
- STET_BEHIND_PROXY=https says that a proxy in front of it handles TLS. With no proxy, as on a local network, set it to `none`. Passwords and cookies then travel unencrypted.
- DATA is the folder that it saves in, which has to be on a disk that lasts. After the first start, set DATA_THERE=1, so that it won't start empty if that disk is missing. Back it up with `out/backup --from FOLDER --to NEW_FOLDER`, and never with cp.
- ADMIN_EMAIL and ADMIN_PASSWORD add an admin. Use an address that's yours, since its mail can reset the password. If no admin can sign in, a new address adds another.
- SMTP is the mail relay's HOST:PORT, and SMTP_LOGIN is user:password@HOST if it needs a login. MAIL_FROM is the sender's address, and SITE_URL is where a mail's links lead.
