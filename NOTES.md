# Notes

## Open questions
None.

## Settled questions
The brief left these open, and the owner has confirmed each answer.

1. **Whose "full width" counts?** All three channels'. A stray signal is as wide as twice the doubled transmitter's channel plus the other's, and it clashes if any of it reaches a receiver's channel, even just at the edge. For three 25 kHz channels, that's within 50 kHz of the receive frequency. Counting only the receiver's width would allow more channels, and miss some real interference.
2. **Is a stray signal the only kind of clash?** No. It would be harmful to call a channel clean when it transmits straight into another radio's receiver, or when its transmit channel overlaps another radio's, so those are clashes too. Transmit channels overlap when their frequencies are less than half the sum of their widths apart. Those that only touch are allowed, though a transmitter that touches a receiver's channel clashes. Sharing only a receive frequency is no clash.
3. **What about 12.5 kHz channels?** The brief says whole kilohertz, so 453.0125 MHz is refused and never rounded silently. Enter it as 453.012 MHz and 14 kHz wide, which covers all of it.
4. **Are channels permitted mast by mast?** No. There's one channel plan for every mast.
5. **May an engineer change an installer's radio?** Yes, or a radio would be stuck once its installer had left. The mast's history says who did it.
6. **Who may join?** Only people who are invited, since a stranger could otherwise read the register and use up a mast's channels.

## Rules that always hold

### Who may see and do what
- A visitor can only sign in or reset a password.
- Everyone who is signed in sees every mast, channel and radio, and can try any permitted channel on any mast.
- Installers add radios in their own name, and change only their own. They can't see email addresses.
- Only engineers change the masts and the channel plan. They can also change any radio, and invite installers. An admin is an engineer who also gives out roles.
- A radio's private note belongs to its installer, and goes when the radio does. It's seen only by them and by engineers.

### Clashes
- No mast is ever left with a clash, whether by two additions at once, by a move to another channel, or by an edit to a channel that's in use.
- No two transmitters on a mast overlap.
- Clashes are tested in whole kilohertz, across each channel's full width.
- The order that radios were added in makes no difference.
- A channel that's suggested or marked clean never creates a clash of any kind.
- Trying a radio saves nothing.

### The register
- Every radio is on a listed mast and a listed channel, so neither can be removed while a radio uses it.
- A radio is only put on a channel that's permitted at the time.
- A radio keeps its installer and its mast.
- A mast's history is never rewritten. It goes only when the mast does.

## Other rules that you'd notice
- A stray signal can deafen any receiver on its mast, including those of the two radios that make it. Masts don't affect each other.
- If twice one frequency minus the other is below zero, the stray signal is that far above zero. So 150 and 460 MHz make one at 160 MHz.
- Suggestions are the five clean, permitted channels whose transmit frequencies are nearest to the one that was tried.
- Radios on a withdrawn channel stay where they are, and still count in every check.
- No two masts have the same name, nor two channels, nor two radios on one mast. Capitals and spaces at the ends make no difference.
- Frequencies are from 1 to 100,000 MHz, and widths from 1 to 20,000 kHz. A mast holds up to 60 radios and the plan up to 1,000 channels.
- A full mast still marks and suggests clean channels. It's only when a radio is added that it says it can't take any more.
- A series adds up to 200 channels, and adds none if any is refused.
- Editing a channel's frequencies or width changes them for every radio on it.
- A register that was saved with overlapping transmitters on a mast is refused at the start, and left as it is. The log names the rule, "no mast has a clash", and the id of a radio on that mast.
- The sample can only be loaded while there are no masts or channels, and its radios belong to whoever loads it.
