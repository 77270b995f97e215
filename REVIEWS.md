# Reviews

## 2027-01-09, at 2ca0c0b

I played the built page in Chromium, by mouse, finger and keyboard, at widths from 320 to 1,440. I read what a screen reader is given, but used no real one.

- 5,280 random presses over 24 games, on all four levels, agreed with my own model of pins, checks, Undo and reloads.
- I cut all eight cues in 20 studios, and compared 1,920 verdicts with my own pinhole model. All but two agreed. Those were accepted with Pip's rectangle about 1 unit outside a frame of 1,600, which is rounding.
- I also tried double taps, held keys, Caps Lock, keys behind a dialog, odd studio numbers and links, two tabs, the Back button and full storage, and found nothing wrong. An Undo takes 80 ms after 5,000 changes, and 0.9 s after 50,000.

### Bugs, worst first

**1. Undo moves a pin that the README says it leaves.**

- Input: in Matinee 2, pin B on mount 3, and Unpin it. Pin A on mount 4. Select B and press mount 4, which knocks A off. Pin A on mount 7 with Wide, and check, which confirms A. Press Z.
- Right answer: B stays on mount 4. The README's Undo section says "if B knocked A off, and A has since been confirmed elsewhere, Undo leaves B where it is", and that's the rule that the owner was asked to confirm.
- What it did: B went from mount 4 to mount 3, and a second Z lifted it. No Undo brings it back to mount 4. The README's "It goes on to the change before" allows this, so its two rules disagree here.

**2. After the show, a screen reader is told that a camera's true mount or aim is wrong.**

- Input: in Tour 417, pin A to L on mounts 15, 4, 7, 3, 11, 13, 9, 1, 8, 2, 10 and 5, leaving every lens and aim as it starts. Go live, make any eight cuts, and wrap up. Read the descriptions of mounts 24 and 15.
- Right answer: that B was really on mount 24, and that A was really aimed left. The director says "The plan now shows where the cameras really were." It was the player's guesses, mount 4 and Middle, that were wrong.
- What it did: mount 24 reads "Monitor B. Wrong mount. Aimed middle." Mount 15 reads "Monitor A. Right mount, wrong aim. Aimed left.", while monitor A reads "Right mount, wrong aim. Aimed middle." So the true aim and the guess are called wrong in the same words. Matinee 2 does the same with its mounts.

### For the owner to decide

- **After a check, one Undo can lift a pin from a mount that the check found right.** In Matinee 2, pin B on mount 7 and move it to 10. Pin A on 7 with Wide, and check. B reads "Right mount, wrong lens". Z passes over B's move, since A now holds mount 7, and takes back B's first pinning. So B leaves mount 10 for no mount at all, and Undo is disabled. This follows the README's rule. Should Undo leave a pin alone once it has passed over that pin's later change?
- **On a phone, Check can slide under the finger.** At 360 wide in Premiere 5, flash, pin A, drag Pip, and press "1" to put the props back. That button goes, and Check takes its place. A second tap half a second later spent the level's only check, which Undo can't give back. A quick double tap is ignored. At 375 wide it takes a tap at the button's right edge.
- **A capital C or F spends something.** The help says "A to L select a monitor", but Shift+C checks and Shift+F flashes, without asking. The help does list both, and Caps Lock is safe.
- **A screen reader can be told of a Pip that isn't drawn.** In Tour 2, move Pip down five times with the arrow key, and flash. Monitor C shows only floor, and reads "From the left, with heights: Pip at 32%". The README counts a figure as in view by its rectangle.
- **A save that can't be read is dropped without a word.** With a Tour save cut short, the page opened a new Matinee 1 and said nothing. After the next move the old text was kept only under `game.unread`, which the page doesn't offer. Should it tell the player?

## 2027-01-09, a second review, at beaaf98

The code is the same as above, so those findings stand. I looked mostly at the show, the drawings and the browser around them, on the released page in Chromium, with no real phone or screen reader.

- For every camera and cue of all 3,996 studios, my own model compared the reason for a miss with Pip as drawn, and not as a rectangle. I played the worst cases on the page.
- These held: 240 random actions in two tabs, through cuts, replays, reloads and new shows; the replay's length and the copied result; the notes for a check, a clean cut and a miss, and muting; a drag that's interrupted or leaves the window; a double click on the New show dialog's Cancel; Ctrl and Alt with the keys; high contrast; a phone on its side; and serving the site from a folder.

### Bugs, worst first

**1. When the browser's graphics restart, every picture goes blank and stays blank.**

- Input: with accelerated canvases, open Premiere 5 and flash. Restart Chromium's GPU process, as a driver reset would. I used the DevTools command `Browser.crashGpuProcess`, with SwiftShader as the GPU.
- Right answer: the frames come back, since the flash was paid for and they're the only clues. The browser sent `contextrestored` to all 14 canvases.
- What it did: the twelve monitors, the desk's screen and the plan's stage were all empty, with no message, while the director still said to work out where each camera stands. Selecting another monitor and pinning it brought back the desk and the plan, but not the wall. A reload brings back everything, but nothing says so, and the player may spend the last flash instead.

**2. On a narrow phone, a checked label is cut short, on the levels without aims.**

- Input: at 320 wide in Evening 107, flash, pin A on mount 13, and check.
- Right answer: "✓ 13 Medium", all readable, as the ticket asks of Tour's labels. Those fit at this width.
- What it did: "✓ 13 Mediu". It loses 9 pixels at 320, 6 at 344 and 2 at 360, and fits at 375. The page is also 331 wide at 320, so the last column and Go live run off the edge. With the browser's text at 20 pixels, it's 409 wide and the label is cut even at 375. The font was Liberation Sans, so a phone's figures may differ.

### For the owner to decide

- **A miss's reason can plainly disagree with the picture.** Pip's rectangle is as wide as the wings, which a close camera has below its frame. In Matinee 195, cut to J at cue 6. It says "The frame cuts Pip off", but no pixel of Pip appears in three whole steps, and other monitors like it say "No Pip". In Matinee 81, cut to B at cue 7. It says "The scenery is in the way", but the pole stands beside Pip, whom the frame cuts off. By my model, about 580 of the 383,616 verdicts are of the first kind and 26 of the second, and no score changes. You allowed overlaps that are too thin to see, but these two are 19% and 14% of the frame's width. Should they count too?
- **A screen reader gets nothing to choose a cut by.** While a cue is called, the plan reads only "Floor plan", and the desk asks which camera lights the bar yellow. Nothing gives Pip's mark, the scenery or the bar. At cue 6 of Matinee 195 with every pin right, H's bar is all yellow and J's all black, and the words differ only in which is selected. So the eight cuts are guesses.
- **T pressed twice throws a cue away.** After a clean cut to H at that cue, I pressed T twice, a tenth of a second apart. It called cue 7 and cut to H, unseen and for good. That's always a miss, since no camera suits two cues in a row. A double click and a held key count once. Should this?
- **After a stray click, Z leaves the slip's sketch showing.** In Matinee 2, flash, click mount 7 and then mount 3, and press Z without moving the mouse. The desk reads "A is on mount 7" beside "Sketch from mount 3", since the mount under the pointer is previewed.
- **On a phone, a pin made before the first flash moves the plan.** At 375 by 667 in Tour 2, scroll to the bottom and press mount 7. The plan drops 138 pixels under the finger. Later presses moved it by 18 at most.
- **The bottom bar can hide the keyboard's focus.** At 683 by 325, which is a small laptop at 200%, flash in Evening 2 and press Tab through the plan. Mounts 3, 15 and 18 and both poles take the focus while they're wholly behind the bar.
