# Radio Site Channel Check

A channel register for shared radio masts. Two transmitters can make a stray signal at twice one's frequency minus the other's, and deafen a receiver beside them. This app finds that before anyone climbs the mast.

- **Engineers** list the masts and the permitted channels, and invite installers.
- **Installers** open a mast, where each channel is marked as clean, clashing or in use. Trying one draws it and its stray signals on a frequency line, names the radios behind each clash, and offers the nearest clean channels. They can then add a radio, or move one of their own.
- Each mast has a history, each radio can have a private note, and screens follow other people's changes.

[NOTES.md](NOTES.md) says exactly what counts as a clash, and who may do what.

Two radios on a mast also clash if their transmit channels overlap, though they may touch. Frequencies are whole kilohertz, so a 12.5 kHz channel has to be rounded outward: enter 453.0125 MHz as 453.012 MHz and 14 kHz wide. **Neighboring 12.5 kHz channels overlap once they're rounded that way, so they can't share a mast.**

## Starting it

    ADMIN_EMAIL=you@example.com ADMIN_PASSWORD=choose-a-long-one stet run --watch

Open http://127.0.0.1:8081 and sign in. To look around, press **Load a sample register**, open Beacon Hill, and try UHF 8. Invite others under People. With no mail settings, `stet run` prints their links, as a built server does with SMTP=log. The server starts without an admin too, but nobody can sign in until there is one. Any admin can demote or disable another.

    stet prove             # proves the claims
    stet test --scripts    # runs the tests, which need Node 22.15 or later and Python 3.9 or later
    stet accept            # records the saved types, after they change

Start reading at share/signals.stet and share/clashes.stet, which say what a clash is, and then src/state.stet, which has the saved data and its rules. The rest of the server is in src/, and the page is in site/.

## What's proved

About the arithmetic, for any radios at all:
- If any kilohertz of one transmitter's channel mixes with any of another's and lands in a receiver's channel, that's a clash.
- No two transmitters on a clean mast share any part of their channels, and two are only said to overlap if they do share some.
- The search reports every clash that there is, and no others.
- Whether a mast is clean doesn't depend on the order of its radios, and removing one leaves it clean.
- Given a clean mast's radios, each suggested channel is permitted and creates no clash. A clean channel is only left out for five that are at least as near. An unused channel is marked clean on a mast's screen just when it would create no clash. Handing those functions the right radios and channels is only tested, as is the count on a mast's card.

About every change that the server can make, trusting Stet's store:
- No addition, move or channel edit is saved if it leaves a clash on a mast that it affects. Each of them checks that on every call, inside its transaction, and the proof is that none skips the check. Gathering a mast's radios for the check is only tested.
- Installers change only their own radios, and only engineers change masts and channels.
- A radio stays with whoever added it, on its mast, and is never put on a withdrawn channel.
- No change leaves a radio on a mast or a channel that isn't listed.

Only one function can open a private note, and it's proved to give nothing to anyone but the note's owner and engineers.

## What's only tested

- That a stray signal isn't treated as wider than it is. It's compared with a slow model that tries every kilohertz.
- That clean additions are accepted, and that of two which race, just one is. Other scenes cover lost replies, restarts, stale screens and direct calls by the wrong person.
- That a note belongs to its radio's installer, that history isn't rewritten, and that a mast isn't overfilled. These are also checked on every change.
- That no reply to another installer depends on a note.
- Everything on the page, including the drawing and the wording of a clash, and the distance that it says is needed.
- The limits. test/full_register.py runs the built server with 1,000 channels and 20 masts of 60 radios. There a trial took about 0.05 s, and the list of masts 0.6 to 0.8 s, since it checks every channel on every mast.

The app knows nothing of power, filters, harmonics or mixes of three transmitters, so "clean" means only what NOTES.md says.

## Stet's parts

The page uses Stet's look, data tables, dialogs, menus, toasts, tooltips and icons. It leaves out four that might seem to fit:
- **zoomable** magnifies a picture both ways. The frequency line has to zoom along one axis, and redraw its scale and labels.
- **range_slider** can't pick out 200 kHz from hundreds of megahertz.
- **combobox** shows a list of options in one column. The channels are a grid, so that a mast's free room shows at a glance.
- **tabs** always has one selected. The band buttons are shortcuts, and after a zoom none of them applies.

## Putting it online
Stet's pages are experimental, and `stet doc KNOWN.pages` lists their known bugs.

For a hosting service, run `stet release --verify --target x86_64-linux-gnu` and then `stet deploy docker`, which adds a Dockerfile and out/backup. Ship everything in out/, and give it these settings. `stet doc DEPLOY BACKUPS` has the rest.
- HOST=0.0.0.0 serves other machines, and PORT is 8080 by default. HOSTS lists the names that people call it by, separated by commas, such as notes.example.com or a router's nas.lan or nas.fritz.box. The server refuses any other, apart from an address or a local name such as localhost.
- STET_BEHIND_PROXY=https says that a proxy in front of it handles TLS. With no proxy, as on a local network, set it to `none`. Passwords and cookies then travel unencrypted.
- DATA is the folder that it saves in, which has to be on a disk that lasts. After the first start, set DATA_THERE=1, so that it won't start empty if that disk is missing. Back it up with `out/backup --from FOLDER --to NEW_FOLDER`, and never with cp.
- ADMIN_EMAIL and ADMIN_PASSWORD add an admin. Use an address that's yours, since its mail can reset the password. If no admin can sign in, a new address adds another.
- SMTP is the mail relay's HOST:PORT, and SMTP_LOGIN is user:password@HOST if it needs a login. MAIL_FROM is the sender's address, and SITE_URL is where a mail's links lead.
