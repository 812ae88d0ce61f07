# Reviews

## 2027-01-08, of commit 3690624

I ran the built server, by direct calls and in Chromium, and found two bugs. Neither lets a clash through.

### Bugs

**1. An installer can tell that other people's notes were changed, and how often.**
- *Input.* Eve, an engineer, loads the sample. On Old Quarry, Ann adds Taxi on UHF 1, and Bo adds Ferry on UHF 2. Eve changes Ferry's note three times, and then Taxi's once. Ann opens Old Quarry, which calls `history/of_mast`.
- *Right answer.* Nothing in Ann's reply depends on the edits to Bo's note. NOTES.md says "Nothing that another installer can read shows what a note says, or that it was changed."
- *What it did.* Ann gets the right three entries, but the id of "changed the note on Taxi" ends in `-0000000000000005`. With no edits to Ferry's note, it ends in `-0000000000000002`. She sees two entries before hers, so she learns of exactly three hidden changes, and here they can only be Bo's. The number is in the reply that her browser gets, and not on the screen. It takes an entry about a note of her own on that mast, and gives away no note's words.

**2. A table of radios can hide some of them, with no sign and no way to the next page.**
- *Input.* Ann has 15 radios, of 32 in all. Under Radios she presses "Everyone's", sets "Rows per page" to 10, and presses "Mine".
- *Right answer.* All 15, or ten and a way to the rest. NOTES.md says "Everyone who is signed in sees every mast, channel and radio."
- *What it did.* It showed ten as if that were all. The count, the page buttons and "Rows per page" were gone.
- *Also on a mast's screen.* Open a mast with 26 radios, set 10 rows per page, and have someone remove one. "Radios on this mast" then shows ten of the 25 in the same way.

### For the owner to decide

- **A channel that was shown with no warning can be added with some.** On the sample's Beacon Hill, Ann is told "UHF 17 is clean", and presses Add just as Bo adds a radio on UHF 2. Both are saved. She's told "Your radio has been added", and the mast now lists three warnings. README.md only promises none if the register hasn't changed, but NOTES.md says "never", with no such condition. Should she be asked again, or told?
- **A browser that's set to German refuses an ordinary frequency.** Both 453.012, which the form's own hint says to enter, and 453,012 get "That could be two numbers". Adding a fourth decimal place, as the message says, works, and nothing wrong is saved.
- **The list of masts is slow to follow changes at its stated size.** With 100 masts of 59 radios and 1,000 channels, it opened in 4 s, but one open list took 9 s to show a change, and the last of eight took over 20 s. Trials stayed under a second meanwhile.

The other gaps that README.md names are as it says, and could still hurt someone:
- A transmitter at 150 MHz and a receiver at its third harmonic, 450 MHz, can share a mast.
- Neighboring 12.5 kHz channels, rounded outward, can't.
- Two people called Ann can put "Taxi" and "Taxi" with a zero-width space on one mast, and its history can't tell them apart.
- One installer can take all 60 places. One who has made 2,000 changes can't even remove a radio that day.
- 40,000 edits to a note took about 10 MB of memory, and made another installer's history take 15 ms in place of 1.5 ms.

### What else I tried, and found right

- 480 trials through the page, for new radios and moves, against a model of my own. The marks, counts, suggestions, ties and "used on" all agreed, on strict and standard masts, and near 1 and 100,000 MHz.
- Odd numbers and names, notes of several lines, a double press, two people editing one radio, and a channel withdrawn or a mast removed during a trial.
- A visitor, and an engineer acting on other people's accounts. Demoting and disabling someone whose screen was open, and then signing in there as someone else.
- Eight callers adding at once while the server was killed, a restart under an open form, and opening a register that was saved before strict masts.
- A trial with 6,962 clashes, an edit to a channel that 100 masts use, and a list of 300 masts.

## 2027-01-08, a second review, of commit be4aa09

I looked where the review above didn't: upgrades, damaged data, mail, invitations, the drawing, and forms on a bad network. I ran the built server, by direct calls and in Chromium, and found four more bugs. None lets a new clash be saved. The numbers go on from those above, which I didn't try again.

### Bugs

**3. Mending an old register as NOTES.md says can leave a clash on another mast, where channels are then wrongly called clean.**
- *Input.* With a build of commit 401a4a9, from before overlaps were clashes, load the sample and add two channels, 25 kHz wide. Wide transmits on 453.010 and receives on 470 MHz, and Pier on 453.160 and 471 MHz. Add a radio on Wide at Beacon Hill, and one on Pier at Harbor Light. Today's build refuses that register, and names a radio on Beacon Hill. Follow NOTES.md: put the `skip-invariants:` line in state.through, start, and remove the radio on Wide. Then delete state.through, and restart.
- *Right answer.* Harbor Light's overlap is refused or pointed out too. NOTES.md gives those steps as the way to mend the register, and says "No two transmitters on a mast overlap."
- *What it did.* It started with no word of Harbor Light, whose card says "25 of 32 channels clean". Trying VHF 1 there says "VHF 1 would cause 1 clash", which is the old overlap, and then offers VHF 1 itself under "Nearest clean channels". Adding a radio on it by a direct call is refused. The first refusal's log did say "there may be others", but no start names them.

**4. With radios named in Hebrew, the table of stray signals shows each 2 × A − B with the radios swapped.**
- *Input.* On an empty mast with the sample's plan, add מוניות (Taxis) on UHF 1, and אוטובוס (Bus) on UHF 10. Press the count of stray signals, under the line.
- *Right answer.* The row for 452.325 MHz has "2 ×" beside Taxis, since that's 2 × 453.000 − 453.675. These names are accepted, and README.md says that the table gives what makes each signal.
- *What it did.* From left to right, that row is drawn as 2 × Bus − Taxis, which is 454.350 MHz. The row for 454.350 is drawn as 2 × Taxis − Bus. Read from the right, each ends in "× 2" beside the wrong radio too. The page's text is in the right order, so it only shows in a browser or a picture.

**5. With wide channels, the frequency line can open away from the trial's only clash.**
- *Input.* Add three channels, each 20,000 kHz wide, which transmit and receive on 5000 and 6000, 5032 and 6032, and 5033 and 7000 MHz. Put radios on the first two at Old Quarry, and try the third.
- *Right answer.* The line shows the clash, which is marked at 5032.5 MHz. NOTES.md says "The line opens on the first clash or warning."
- *What it did.* It opened on 4976–5024 MHz, around the one radio that has no part in it. It had no clash mark, and only a sliver of the two clashing channels, with no numbers. The verdict below was right.

**6. A suggested channel is refused as "changed" when it hasn't changed.**
- *Input.* On the sample's Beacon Hill, Ann tries UHF 9 and types a name. Eve edits UHF 9 to transmit on 453.530 and receive on 460.030 MHz. Ann's screen now shows two clashes, so she takes the suggestion UHF 6, and presses "Add radio on UHF 6".
- *Right answer.* It's added. Nothing has changed since UHF 6 was suggested, and README.md says that a suggestion is then accepted.
- *What it did.* It said "That wasn't saved, because this has changed since you opened it." A second press worked. It's the same if Eve only renames the channel that was tried first.

### For the owner to decide

- **Channels' names are cut to about six letters in the grid,** even on a wide screen. A series called "Block 0" shows as rows of "Block …", told apart only by frequency or a tooltip.
- **A width typed as 12,500 is saved as 12,500 kHz,** in an English browser, though someone who writes a decimal comma means 12.5. Both 12,5 and 12.500 are refused.
- **An invitation outlives the admin who sent it.** An admin invited another admin and was then disabled, and that link still worked. Whoever disables an admin has to check People for those.
- **Nobody is told of an invitation that the mail relay rejects.** The call succeeds, and only the server's log says that it gave up.

### What else I tried, and found right

- The drawing, in 120 trials on six masts with channels up to 200 kHz wide. Every transmitter, receiver and stray signal was where the scale says, every tooltip's sum was true, and a trial's clash or warning was in view.
- Upgrading 100 masts of 60 radios, which took 2 s, or 9 s if all were strict. At that size, searches and the tables took under a second. A trial took 0.2 s in the browser, and 1.2 s with its processor slowed fourfold.
- A data file that was cut short, altered or missing, and a second server on the same folder. Each refused to start, and said why.
- Invitations that were repeated, withdrawn, disabled or used twice, and two admins demoting each other at once, 30 times. Mail that a relay deferred arrived five minutes later, though the server was killed meanwhile.
- Six callers renaming one radio and editing its note, before and after a kill. The history was whole and in order, for its installer, an engineer and another installer.
- Two engineers editing one channel or mast, an addition while offline or slow, and a move or a removal that loses a race. No private note showed after signing out and pressing Back, or to the next person who signed in.
