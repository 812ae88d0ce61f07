# Radio Site Channel Check

This web app is a channel register for shared radio masts. Two transmitters on a mast can make a stray signal, at twice one's frequency minus the other's, which deafens a receiver beside them. The app finds such a **clash** before anyone climbs the mast, names the radios behind it, and suggests clean channels. It's also a clash if a radio transmits into another's receiver, or if two transmit channels overlap.

Engineers list the masts and the permitted channels, and invite installers. An installer tries a channel on a mast, sees it drawn on a frequency line, and then adds a radio or moves one of their own. Each mast has a history, each radio can have a private note, and open screens follow other people's changes.

Three transmitters can deafen a receiver too, at two frequencies added, minus the third. Such a **three-way hit** is only a warning, unless an engineer has made the mast strict, and then it's a clash. [NOTES.md](NOTES.md) has the exact rules.

## Try it

Start the server from this folder. It saves its register in data/.

    ADMIN_EMAIL=you@example.com ADMIN_PASSWORD=choose-a-long-one stet run

1. Open http://127.0.0.1:8080, and sign in with that address and password.
2. Press **Load a sample register**, and open **Beacon Hill**. The screen says "21 of 30 channels clean".
3. Press **UHF 8**. The screen says "UHF 8 would cause 2 clashes", and the first is "Water works and City taxis would mix at 460.000 MHz and deafen New radio."
4. Under "Usual and nearest clean channels", you're offered UHF 3, UHF 24, UHF 9, UHF 6 and UHF 5. The first two say "used on Harbor Light", since the sample's radios there are yours. Press **UHF 9**, and the screen says "UHF 9 is clean".
5. Type Couriers as the radio's name, and press **Add radio on UHF 9**. The screen says "Your radio has been added." and "20 of 30 channels clean".

You can invite others under **People**. With no mail settings, `stet run` prints their links.

## What's proved

`stet prove` shows that the following hold for every input. The proofs cover the arithmetic, what the server saves and what it replies. They trust Stet's store and sign-in, and don't rule out a panic.

- **Clashes are found exactly.** A signal is said to reach a receiver just when some part of it does. Every clash is reported once, every three-way hit is counted once, and nothing else is. A clash's sentence names the right radios, and the distance that it asks for is the least that clears it. A standard mast is clean or not whatever order its radios were added in.
- **No change brings a mast a clash.** Each change is checked as it's made, and the proof is that those checks miss no radio and no mast. Nor does the check of another release's register let a clash through, unless whoever runs the server skips it.
- **People change only what they may.** Installers change only their own radios, and only engineers change masts and channels. A radio keeps its installer and its mast, both its mast and its channel stay listed, and it's never put on a withdrawn channel or past a mast's 60 places. An accepted addition, move or removal does what was asked, and touches no other radio.
- **The replies are true of the saved register,** even one that's being mended. A channel is marked as clashing just when no radio on that mast uses it, and saving the radio on it would leave a clash. A mast's screen has just the clashes and warnings that the mast has, and its card has the same counts. A trial has just the clashes that it would leave or, with none, the warnings that its radio would take part in.
- **Suggestions are safe, and in the right order.** A suggested channel is permitted and never creates a clash. Five are offered if there are that many, with the installer's usual ones first, and then the nearest.
- **A channel that was called clean is accepted,** as long as the register hasn't changed, the radio's name is free and readable, and the installer has changes left that day. One that was offered with no warning brings no new three-way hit.
- **Notes are private.** Only a radio's installer and engineers can change its note. What it says makes no difference to another installer's lists, mast screens, history or edits, and their history has no entry about it.
- **The history can be trusted.** An entry is made in the name of whoever made the change, is never edited, and goes only with its mast. A switch to or from strict makes one, and so does an edit to someone else's note. An installer makes at most 2,000 in a day.

## What's only tested

`stet test --scripts` runs the tests, and needs Node 22.15 or later, Python 3.9 or later and Chromium.

- Everything on the page is only tested, including the drawing, the tables, and the order of names that are written from right to left.
- That other changes are accepted when they should be is tested against a plain model, in src/model.tests. Other tests cover races, lost replies, restarts and the mending of an old register.
- Tests check that channels and notes are saved as they were typed, that the rest of the history is right and in order, and how ties among suggestions go.
- Tests check that a note and its history entry reach their owner, that nothing else gives either away, not even the history's ids and cursors, and that installers can't learn an email address.
- Who may invite people, give out roles and disable accounts is only tested. So is which names count as readable, though it's proved that every new name has to pass.
- Three rules are checked on every call and not proved: names are unique, the plan holds at most 1,000 channels, and only engineers set someone else's name.
- test/full_register.py fills the built server with 1,000 channels and 20 masts of 60 radios. A trial then takes about 0.1 s, and the list of masts about 1 s.

## Limits

- **A clean channel can still deafen someone.** The app knows nothing of power, filters, harmonics or any mix but 2 × A − B and A + B − C. On a standard mast, a channel with a warning is still clean.
- **Neighboring 12.5 kHz channels can't share a mast.** Frequencies are whole kilohertz, so 453.0125 MHz is refused, and never rounded silently. Enter it as 453.012 MHz and 14 kHz wide, which covers all of it, but overlaps its neighbors.
- **The history is kept for good, in memory.** Engineers have no daily limit, and 40,000 edits to a note take about 10 MB. A script at an installer's limit could fill a 256 MB server in a few months, and a full server can refuse to remove a mast until it's given more memory.
- **One installer may take all 60 places** on a mast. One who has used up the day's changes can't even remove a radio until the next.
- **"No warning" only holds while the register hasn't changed.** On a standard mast, someone who adds a radio just after another person's change can bring warnings. They still get their radio and aren't asked again, and the mast lists the warnings.
- **With very wide channels, the frequency line can open away from a trial's clash,** as it did with three that were 20 MHz wide. The verdict is still right, and the clash's close-up brings it into view.
- **The grid cuts channels' names to about six letters.** The frequency and the tooltip tell them apart.
- **Numbers are read by the browser's language.** In English, a width typed as 12,500 is saved as 12,500 kHz, and not 12.5. In German, both 453.012 and 453,012 are refused as ambiguous until they're given a fourth decimal place.
- **An invitation outlives whoever sent it.** After disabling an admin, look under People for theirs.
- **Nobody is told when the mail relay rejects an invitation.** Only the server's log says so.
- **Names that only look alike are accepted,** such as "UHF 1" with one space and with two. Two people may have the very same name, and a clash or the history then can't tell them apart. A clash does give each radio's number and channel.
- **It's meant for up to about 100 masts.** There's no limit, and the list of masts has no pages. It checks every channel on each mast, again after every change. With 1,000 channels and 60 radios on each, 100 masts took about 5 s. At that size an open list took 9 s to show a change, and the last of eight open lists over 20 s.
- **Timing isn't hidden.** The history is slower for each entry about a note that it has to skip or number, by about 0.03 s for 88,000.

## Running a server

### Putting it online

Stet's pages are experimental, and `stet doc KNOWN.pages` lists their known bugs.

For a hosting service, run `stet release --verify --target x86_64-linux-gnu` and then `stet deploy docker`, which adds a Dockerfile and out/backup. Ship everything in out/, and give it these settings. `stet doc DEPLOY BACKUPS` has the rest. Back up before an upgrade, since an older release may refuse a register that this one has changed.
- HOST=0.0.0.0 serves other machines, and PORT is 8080 by default. HOSTS lists the names that people call it by, separated by commas. The server refuses any other, apart from an address or a local name such as localhost.
- STET_BEHIND_PROXY=https says that a proxy in front of it handles TLS. With no proxy, as on a local network, set it to `none`. Passwords and cookies then travel unencrypted.
- DATA is the folder that it saves in, which has to be on a disk that lasts. After the first start, set DATA_THERE=1, so that it won't start empty if that disk is missing. Back it up with `out/backup --from FOLDER --to NEW_FOLDER`, and never with cp.
- ADMIN_EMAIL and ADMIN_PASSWORD add an admin, and nobody can sign in until there is one. Use an address that's yours, since its mail can reset the password. Any admin can demote or disable another, and if none can sign in, a new address adds one.
- SMTP is the mail relay's HOST:PORT, or `log` to print the mail, and SMTP_LOGIN is user:password@HOST if it needs a login. MAIL_FROM is the sender's address, and SITE_URL is where a mail's links lead.

### If it won't start: mending an old register

An early release let transmitters overlap. The server refuses to start on a register that has such a clash, and leaves it as it is. Its log names the rule, "no mast has a clash", and a radio on just one of the masts that have one.

1. Put the log's `skip-invariants:` line, with its code, in DATA/state.through. Start the server, and then delete that file.
2. Sign in as an engineer. Under Masts, open each mast whose card counts a clash, and move or remove a radio in each clash that its screen names. A move is only accepted if it leaves that mast with no clash at all.
3. Go on until no card counts a clash. A restart doesn't check again, so go by the cards.

An upgrade can check again. If you upgrade before you've finished, begin again with the new line from the log.

## Working on it

[AGENTS.md](AGENTS.md) says where things are, and what a change has to do.

The page uses Stet's look, data tables, dialogs, menus, toasts, tooltips and icons. It leaves out four parts that might seem to fit:
- **zoomable** magnifies a picture both ways. The frequency line has to zoom along one axis, and redraw its scale and labels.
- **range_slider** can't pick out 200 kHz from hundreds of megahertz.
- **combobox** shows a list of options in one column. The channels are a grid, so that a mast's free room shows at a glance.
- **tabs** always has one selected. The band buttons are shortcuts, and after a zoom none of them applies.
