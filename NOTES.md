# Notes

## Open questions
There are none.

## Rules that always hold

### Who may see and do what
- Only people who are invited may join, and a visitor can only sign in or reset a password.
- Everyone who is signed in sees every mast, channel and radio, and can try any permitted channel on any mast. Trying saves nothing.
- Installers add radios in their own name, and change only their own. They can't see email addresses.
- Only engineers change the masts, including whether one is strict, and the channel plan. They can also change any radio, and invite installers. An admin is an engineer who also gives out roles.
- A radio's private note belongs to its installer, and goes when the radio does. It's seen only by them and by engineers.
- Whenever someone else changes an installer's note, and only then, the mast's history says who, with none of the note's words. Only that installer and today's engineers see the entry, also after the radio is removed. If the edit renames the radio too, it follows the renaming's entry, which everyone sees, and has the new name.
- Nothing that another installer can read shows what a note says, or that it was changed. For them the history reads, and divides into pages, as if it had never been touched. That includes its ids and cursors, and the entries that are already saved.

### Clashes
- Clashes are tested in whole kilohertz, across the full width of every channel that takes part. The order that radios were added in makes no difference, and masts don't affect each other.
- It's a clash if a stray signal reaches any receiver's channel on the mast, even just at the edge, and even that of a radio which makes it. The signal at 2 × A − B is as wide as twice A's channel plus B's, so for three 25 kHz channels it clashes within 50 kHz.
- It's a clash if a transmit channel so much as touches another radio's receive channel, or overlaps its transmit channel. Transmit channels may touch, and radios may share a receive frequency.
- Any three different radios make one signal at A + B − C, or B + A − C, which is as wide as their channels together. It's a *three-way hit* on each receiver that it reaches in the same way. A hit is a clash on a strict mast, and on a standard one it's a warning, which stops nothing.
- A mix that's below zero counts as that far above zero, so 150 and 460 MHz make a signal at 160 MHz.
- No mast is ever left with a clash by an addition, a move, an edit to a channel that it uses or a switch to strict, even when those are made at once. Such a change is refused, and none of it is saved. A mast can always be made standard.
- Only an old register that's being mended has a clash. That mast's card says so, and its screen names the radios at the top and draws the clash. No channel is clean there, but for a move that leaves no clash at all, and a trial counts all that it "would leave". Any edit to a channel that the mast uses is refused, unless it ends them all.
- A channel that's suggested or marked clean never creates a clash. While the register hasn't changed, it's accepted, given a free, readable name and changes left that day, and one that's offered with no warning brings no new three-way hit.

### The register
- Every radio is on a listed mast and a listed channel, so neither can be removed while a radio uses it.
- A radio keeps its installer and its mast, and is only put on a channel that's permitted at the time. If that's withdrawn later, the radio stays, and still counts in every check.
- A mast's history is never rewritten. It goes only when the mast does.
- An installer adds, moves, renames or removes radios at most 2,000 times in a day, which begins at midnight UTC. Edits to notes don't count, and engineers have no limit.
- Every radio can be reached in its table. A table that shows only some of its rows says so, and leads to the rest.
- Every new name shows as something, and has no control character or mark that changes the direction of text. A register that has such a name still opens, and that radio can be moved or removed, but the name has to be retyped before its form can be saved.

## Other rules that you'd notice

### Suggestions
- There are up to five, and none is there twice. Each is clean and permitted, so a radio that's moving is never offered its own channel. After a clash, any that has a warning is marked so. After a warning, only those with none are offered. Nothing says why a channel was left out.
- The installer's *usual channels* come first. They're those that the installer's own radios are on, on other masts, and that transmit at most 10 MHz from the tried channel. For a new radio the installer is whoever tries it, even an engineer, and for a move it's the radio's. A usual one says where it's used, to a screen reader too, as in "used on Harbor Light and 1 more", which names the first in the list of masts. An open trial follows changes on those masts.
- The usual ones, and then the others, begin with the nearest transmit frequency. A tie goes to the lower frequency, and then to the older channel.
- The heading is "Usual and nearest clean channels" if any is a usual one, and otherwise "Nearest clean channels". After a warning, "with no warning" follows.

### Warnings and strict masts
- A mast's card and screen say when it's strict. A switch is in the history, for everyone, but adding a mast as strict is no switch.
- A standard mast's screen lists the warnings that it has, and its card gives their number, if any. That list stays as it is during a trial, apart from the trial's own.
- A clean channel is marked "clean, with a warning" if the tried radio would take part in a hit there, as a transmitter or as the one deafened. In a move, its old channel is left out. Trying it names just those hits and keeps the form. A trial that clashes names no warnings.
- Of over 50 three-way hits, the exact number is given and 50 are named. Other clashes are all named, and come first.

### The screens
- The frequency line opens on the first clash or warning. It draws each hit that's named, and during a trial the mast's own warnings are faded.
- The count under the line opens a table of the stray signals in view, and what makes each. A three-way signal is counted and listed once if its hit is named, and otherwise not at all. The sum for one that's below zero is given as C − (A + B).
- A mast with 60 radios is full. Its card says "Full", and its gauge is empty. For a new radio, its screen says so, marks and suggests nothing as clean, and shows no form. A channel can still be tried: one with no clash is marked "no clash, but the mast is full", and its trial names its warnings. Whoever loses the last place to another is told why, and what they typed is back in the form if there's room again. A move needs no room.
- If a channel is edited while someone is trying it, their next press to add or move a radio there is stopped, and says that it has changed. Choosing another channel ends that, and keeps what they typed.
- Every sum and sentence, in a tooltip too, has its parts from left to right, whatever script the names are in. Each name in it reads in its own direction, which is that of its first letter.

### The plan and the names
- There's one channel plan for every mast. Editing a channel's frequencies or width changes them for every radio on it.
- Frequencies are from 1 to 100,000 MHz, and widths from 1 to 20,000 kHz.
- A series adds up to 200 channels, and adds none if any is refused.
- No two masts have the same name, nor two channels, nor two radios on one mast. Capitals and spaces at the ends make no difference.
- The sample can only be loaded while there are no masts or channels, and its radios belong to whoever loads it.
