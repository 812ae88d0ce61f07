# Reviews

## 2027-01-08, of commit 3690624

I ran the built server, by direct calls and in Chromium, and found two bugs. Neither lets a clash through.

### Bugs

**1. An installer can tell that other people's notes were changed, and how often.**
- *Input.* Eve, an engineer, loads the sample. On Old Quarry, Ann adds Taxi on UHF 1, and Bo adds Ferry on UHF 2. Eve changes Ferry's note three times, and then Taxi's once. Ann opens Old Quarry, which calls `history/of_mast`.
- *Right answer.* Nothing in Ann's reply depends on the edits to Bo's note. NOTES.md says "Nothing that another installer can read shows what a note says, or that it was changed."
- *What it did.* Ann gets the right three entries, but the id of "changed the note on Taxi" ends in `-0000000000000005`. With no edits to Ferry's note, it ends in `-0000000000000002`. She sees two entries before hers, so she learns of exactly three hidden changes, and here they can only be Bo's. The number is in the reply that her browser gets, and not on the screen. It takes an entry about a note of her own on that mast, and gives away no note's words.

**2. A table of radios can hide some of them, with no sign and no way to the next page.**
- *Input.* Ann has 15 radios, of 32 in all. Under Radios she presses "Everyone's", sets "Rows per page" to 10, and presses "Mine".
- *Right answer.* All 15, or ten and a way to the rest. NOTES.md says "Everyone who is signed in sees every mast, channel and radio."
- *What it did.* It showed ten as if that were all. The count, the page buttons and "Rows per page" were gone.
- *Also on a mast's screen.* Open a mast with 26 radios, set 10 rows per page, and have someone remove one. "Radios on this mast" then shows ten of the 25 in the same way.

### For the owner to decide

- **A channel that was shown with no warning can be added with some.** On the sample's Beacon Hill, Ann is told "UHF 17 is clean", and presses Add just as Bo adds a radio on UHF 2. Both are saved. She's told "Your radio has been added", and the mast now lists three warnings. README.md only promises none if the register hasn't changed, but NOTES.md says "never", with no such condition. Should she be asked again, or told?
- **A browser that's set to German refuses an ordinary frequency.** Both 453.012, which the form's own hint says to enter, and 453,012 get "That could be two numbers". Adding a fourth decimal place, as the message says, works, and nothing wrong is saved.
- **The list of masts is slow to follow changes at its stated size.** With 100 masts of 59 radios and 1,000 channels, it opened in 4 s, but one open list took 9 s to show a change, and the last of eight took over 20 s. Trials stayed under a second meanwhile.

The other gaps that README.md names are as it says, and could still hurt someone:
- A transmitter at 150 MHz and a receiver at its third harmonic, 450 MHz, can share a mast.
- Neighboring 12.5 kHz channels, rounded outward, can't.
- Two people called Ann can put "Taxi" and "Taxi" with a zero-width space on one mast, and its history can't tell them apart.
- One installer can take all 60 places. One who has made 2,000 changes can't even remove a radio that day.
- 40,000 edits to a note took about 10 MB of memory, and made another installer's history take 15 ms in place of 1.5 ms.

### What else I tried, and found right

- 480 trials through the page, for new radios and moves, against a model of my own. The marks, counts, suggestions, ties and "used on" all agreed, on strict and standard masts, and near 1 and 100,000 MHz.
- Odd numbers and names, notes of several lines, a double press, two people editing one radio, and a channel withdrawn or a mast removed during a trial.
- A visitor, and an engineer acting on other people's accounts. Demoting and disabling someone whose screen was open, and then signing in there as someone else.
- Eight callers adding at once while the server was killed, a restart under an open form, and opening a register that was saved before strict masts.
- A trial with 6,962 clashes, an edit to a channel that 100 masts use, and a list of 300 masts.
