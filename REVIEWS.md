# Reviews

## 2027-01-09, at 2ca0c0b

I played the built page in Chromium, by mouse, finger and keyboard, at widths from 320 to 1,440. I read what a screen reader is given, but used no real one.

- 5,280 random presses over 24 games, on all four levels, agreed with my own model of pins, checks, Undo and reloads.
- I cut all eight cues in 20 studios, and compared 1,920 verdicts with my own pinhole model. All but two agreed. Those were accepted with Pip's rectangle about 1 unit outside a frame of 1,600, which is rounding.
- I also tried double taps, held keys, Caps Lock, keys behind a dialog, odd studio numbers and links, two tabs, the Back button and full storage, and found nothing wrong. An Undo takes 80 ms after 5,000 changes, and 0.9 s after 50,000.

### Bugs, worst first

**1. Undo moves a pin that the README says it leaves.**

- Input: in Matinee 2, pin B on mount 3, and Unpin it. Pin A on mount 4. Select B and press mount 4, which knocks A off. Pin A on mount 7 with Wide, and check, which confirms A. Press Z.
- Right answer: B stays on mount 4. The README's Undo section says "if B knocked A off, and A has since been confirmed elsewhere, Undo leaves B where it is", and that's the rule that the owner was asked to confirm.
- What it did: B went from mount 4 to mount 3, and a second Z lifted it. No Undo brings it back to mount 4. The README's "It goes on to the change before" allows this, so its two rules disagree here.

**2. After the show, a screen reader is told that a camera's true mount or aim is wrong.**

- Input: in Tour 417, pin A to L on mounts 15, 4, 7, 3, 11, 13, 9, 1, 8, 2, 10 and 5, leaving every lens and aim as it starts. Go live, make any eight cuts, and wrap up. Read the descriptions of mounts 24 and 15.
- Right answer: that B was really on mount 24, and that A was really aimed left. The director says "The plan now shows where the cameras really were." It was the player's guesses, mount 4 and Middle, that were wrong.
- What it did: mount 24 reads "Monitor B. Wrong mount. Aimed middle." Mount 15 reads "Monitor A. Right mount, wrong aim. Aimed left.", while monitor A reads "Right mount, wrong aim. Aimed middle." So the true aim and the guess are called wrong in the same words. Matinee 2 does the same with its mounts.

### For the owner to decide

- **After a check, one Undo can lift a pin from a mount that the check found right.** In Matinee 2, pin B on mount 7 and move it to 10. Pin A on 7 with Wide, and check. B reads "Right mount, wrong lens". Z passes over B's move, since A now holds mount 7, and takes back B's first pinning. So B leaves mount 10 for no mount at all, and Undo is disabled. This follows the README's rule. Should Undo leave a pin alone once it has passed over that pin's later change?
- **On a phone, Check can slide under the finger.** At 360 wide in Premiere 5, flash, pin A, drag Pip, and press "1" to put the props back. That button goes, and Check takes its place. A second tap half a second later spent the level's only check, which Undo can't give back. A quick double tap is ignored. At 375 wide it takes a tap at the button's right edge.
- **A capital C or F spends something.** The help says "A to L select a monitor", but Shift+C checks and Shift+F flashes, without asking. The help does list both, and Caps Lock is safe.
- **A screen reader can be told of a Pip that isn't drawn.** In Tour 2, move Pip down five times with the arrow key, and flash. Monitor C shows only floor, and reads "From the left, with heights: Pip at 32%". The README counts a figure as in view by its rectangle.
- **A save that can't be read is dropped without a word.** With a Tour save cut short, the page opened a new Matinee 1 and said nothing. After the next move the old text was kept only under `game.unread`, which the page doesn't offer. Should it tell the player?
