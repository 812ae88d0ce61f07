# Notes

## Open questions
There are none.

## Settled questions
The brief left these open, and the owner has confirmed each answer.

1. **Whose "full width" counts?** All three channels'. A stray signal is as wide as twice the doubled transmitter's channel plus the other's, and it clashes if any of it reaches a receiver's channel, even just at the edge. For three 25 kHz channels, that's within 50 kHz of the receive frequency. Counting only the receiver's width would allow more channels, and miss some real interference.
2. **Is a stray signal the only kind of clash?** No. It would be harmful to call a channel clean when it transmits straight into another radio's receiver, or when its transmit channel overlaps another radio's, so those are clashes too. Transmit channels overlap when their frequencies are less than half the sum of their widths apart. Those that only touch are allowed, though a transmitter that touches a receiver's channel clashes. Sharing only a receive frequency is no clash.
3. **What about 12.5 kHz channels?** The brief says whole kilohertz, so 453.0125 MHz is refused and never rounded silently. Enter it as 453.012 MHz and 14 kHz wide, which covers all of it.
4. **Are channels permitted mast by mast?** No. There's one channel plan for every mast.
5. **May an engineer change an installer's radio?** Yes, or a radio would be stuck once its installer had left. The mast's history says who did it.
6. **Who may join?** Only people who are invited, since a stranger could otherwise read the register and use up a mast's channels.
7. **Is a mix of three transmitters a clash?** On a strict mast it is, and on a standard one it's a warning. Any three different radios make a signal at two transmit frequencies added, minus the third, which is as wide as the three channels together. It's a *three-way hit* on each receiver of that mast whose channel it reaches, even just at the edge, and those three radios' own count too. A + B − C and B + A − C are one signal.
8. **Does the history say when an engineer edits an installer's note?** Yes, to that installer and engineers only.
9. **Is 2,000 changes a day right for an installer?** Yes, and the history is kept for good.
10. **Does a full mast say so, and has an installer a share of it?** It says so from the start. There are no shares, and one installer may take all 60 places.
11. **Are names that only look alike refused?** No, and nor are two people with one name. Engineers type all but the radios' names, and a clash gives each radio's number and channel.
12. **How many masts will there be?** Up to about 100. There's no limit, and the list has no pages.
13. **Is a usual channel suggested where it isn't clean?** No. One that clashes, is in use or has been withdrawn is left out, and nothing says why.
14. **After a warning, is a usual channel suggested if it has a warning too?** No. After a clash it is, with both marks.
15. **What if someone else's change brings a warning to a channel that was offered with none?** On a standard mast, whoever loses that race still gets their radio, and the mast lists the warnings.

## Rules that always hold

### Who may see and do what
- A visitor can only sign in or reset a password.
- Everyone who is signed in sees every mast, channel and radio, and can try any permitted channel on any mast.
- Installers add radios in their own name, and change only their own. They can't see email addresses.
- Only engineers change the masts, including whether one is strict, and the channel plan. They can also change any radio, and invite installers. An admin is an engineer who also gives out roles.
- A radio's private note belongs to its installer, and goes when the radio does. It's seen only by them and by engineers.
- Whenever someone else changes an installer's note, the mast's history says who, with none of the note's words. Only that installer and engineers see the entry, also after the radio is removed.
- Nothing that another installer can read shows what a note says, or that it was changed. For them the history reads, and divides into pages, as if it had never been touched. That includes its ids and cursors, and the entries that are already saved.

### Clashes
- No mast is ever left with a clash by an addition, or two at once, by a move to another channel, or by an edit to a channel that's in use.
- No two transmitters on a mast overlap, except in an old register that's still being mended.
- While a mast has a clash, its card and screen say so, and the screen names the radios.
- A strict mast never has a three-way hit, even when changes, or the switch to strict, are made at once. So that switch is refused while the mast has one, and none of the edit is saved.
- On a standard mast, a three-way hit stops nothing, and a mast can always be made standard.
- Clashes are tested in whole kilohertz, across each channel's full width.
- The order that radios were added in makes no difference.
- A channel that's suggested or marked clean never creates a clash of any kind.
- Such a channel is accepted, even in a register that's being mended, unless that has changed since. The installer still needs a free, readable name and changes left that day.
- On any mast, a channel that's offered as clean with no warning never brings a new three-way hit, as long as the register hasn't changed.
- There are never more than five suggestions, and no channel is among them twice.
- An installer with no radio on another mast is suggested just the nearest clean channels.
- Trying a radio saves nothing.

### The register
- Every radio is on a listed mast and a listed channel, so neither can be removed while a radio uses it.
- A radio is only put on a channel that's permitted at the time.
- A radio keeps its installer and its mast.
- A mast's history is never rewritten. It goes only when the mast does.
- An installer adds, moves, renames or removes radios at most 2,000 times in a day, which begins at midnight UTC. Engineers have no limit.
- Every radio can be reached in its table. A table that shows only some of its rows says so, and leads to the rest.
- Every new name shows as something, and has no control character or mark that changes the direction of text.

## Other rules that you'd notice
- A stray signal can deafen any receiver on its mast, including those of the two radios that make it. Masts don't affect each other.
- If twice one frequency minus the other is below zero, the stray signal is that far above zero. So 150 and 460 MHz make one at 160 MHz. A three-way signal is the same, and its close-up then gives the sum as C − (A + B).
- Suggestions are up to five clean, permitted channels: the installer's usual ones, and then the others. Each group begins with the transmit frequency that's nearest to the tried one, and a tie goes to the lower frequency, and then to the older channel. After a clash, any that has a warning is marked so. After a warning, only those with no warning are suggested. A radio that's moving is never suggested the channel that it's on.
- An installer's *usual channels* are those that their own radios are on, on other masts, and that transmit within 10 MHz of the tried channel, or exactly 10. For a new radio the installer is whoever tries it, even an engineer. For a move it's the radio's installer, whoever moves it.
- Suggestions are headed "Usual and nearest clean channels" if any is a usual one, and otherwise "Nearest clean channels". After a warning, "with no warning" follows.
- A usual suggestion says where it's used, to a screen reader too, as in "used on Harbor Light and 1 more". The mast that's named is the first in the list of masts. An open trial follows changes on those masts.
- A mast is standard unless an engineer makes it strict, and its card and screen say when it's strict. A switch is in the history, for everyone. Adding a mast as strict is no switch, and makes no entry.
- A standard mast's screen lists the warnings that it has, and its card gives their number, if any. That list stays as it is during a trial, apart from the trial's own.
- A clean channel is marked "clean, with a warning" if the tried radio would take part in a hit there, as a transmitter or as the one deafened. In a move, its old channel is left out. The channel still counts as clean, and trying it names just those hits and keeps the form. A trial that clashes names no warnings.
- Of over 50 three-way hits, the exact number is given and 50 are named. Other clashes are all named, and come first.
- The frequency line draws each hit that's named, and its signal is in the count and the table of stray signals, once. No other three-way signal is. The line opens on the first clash or warning, though with very wide channels it can miss, and during a trial the mast's own warnings are faded.
- Radios on a withdrawn channel stay where they are, and still count in every check.
- No two masts have the same name, nor two channels, nor two radios on one mast. Capitals and spaces at the ends make no difference.
- Frequencies are from 1 to 100,000 MHz, and widths from 1 to 20,000 kHz. A mast holds up to 60 radios and the plan up to 1,000 channels.
- A full mast's card says "Full", and its gauge is empty. For a new radio, its screen says that it's full, marks and suggests nothing as clean, and shows no form. A channel can still be tried, and one with no clash is marked "no clash, but the mast is full". Its trial names its warnings. A move needs no room, so it has its usual marks and suggestions.
- If a channel is edited while someone is trying it, their next press to add or move a radio there is stopped, and says that it has changed. Choosing another channel ends that, and keeps what they typed.
- Someone who loses a mast's last place to another is told why, and what they typed is back in the form if there's room again.
- Every sum and sentence, in a tooltip too, has its parts from left to right, whatever script the names are in. Each name in it reads in its own direction, which is that of its first letter.
- A register that has an unreadable name still opens, and such a radio can be moved or removed. The name has to be retyped before its form can be saved.
- Changing the note on your own radio makes no entry in the history, and nor does saving a note unchanged. No edit to a note counts toward the day's changes.
- Someone else's edit to both name and note makes the renaming's entry, which everyone sees, and then the note's, which has the new name.
- Who sees a note's entry goes by their role today, so an engineer who becomes an installer no longer sees the ones that they made.
- A series adds up to 200 channels, and adds none if any is refused.
- Editing a channel's frequencies or width changes them for every radio on it.
- A register that was saved with overlapping transmitters is refused at the first start, and left as it is. The log names the rule, "no mast has a clash", and a radio on just one of the masts that have one. To mend it:
  1. Put the log's `skip-invariants:` line in DATA/state.through, start the server, and delete that file.
  2. Sign in as an engineer. Under Masts, open each mast whose card counts a clash, and move or remove a radio in each clash that its screen names.
  3. Go on until no card counts a clash. A restart doesn't check again, so go by the cards.
- A mast that has a clash lists it at the top of its screen, and draws it on the frequency line. No channel is clean there, but for a move that leaves it with no clash at all. A trial says how many clashes it "would leave", which includes those. An edit to a channel that it uses is refused too, unless that ends them all.
- The sample can only be loaded while there are no masts or channels, and its radios belong to whoever loads it.
