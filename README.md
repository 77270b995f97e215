# Where Are the Cameras

This is a puzzle about working out where a picture was taken from. Minutes before a live show, you have twelve monitors and no floor plan. You find each camera from what it sees, and then choose the right one for each cue of Pip the duck's dance.

It's a web page, written in Stet. To start it, run the first of these commands.

    stet run --watch    # serves it at http://127.0.0.1:8080
    stet prove          # proves the claims
    stet test           # runs the tests, which need Node 22.15 or later and Chromium
    stet release        # writes the site to site/dist

## How to play

You can use a mouse, a finger or the keyboard. Press `?` for the help, which lists the keys.

1. **Flash.** Drag the props, which are Pip and two striped poles, round the dark stage. Then flash the lights to get one frame from every camera.
2. **Pin.** From the size, overlap and order of the props, work out each camera's mount and lens, and pin it on the plan. A check says which pins are right, and Undo takes back a slip.
3. **Cut.** Go live. Each cue is called in the dark, and you choose a camera that will show all of Pip. Afterward you get a score and a replay.

### An example

Open <http://127.0.0.1:8080/?level=matinee&studio=2>. If it asks about a new show, press Start.

1. Leave the props where they are, and press Flash.
2. Monitor A is selected. It shows Pip's face, so its camera is near the front. The red pole looks a little taller than the blue, so the camera is a little toward the red pole's side. Press mount 7.
3. The sketch beside the monitor shows what your pin would see, and its Pip is too large. Press Wide, and the two pictures match.
4. Pin the other monitors in the same way. Select each one, press its mount, and choose its lens.

   | Lens | Monitors and their mounts |
   |-|-|
   | Wide | B on 10, I on 2, J on 12 |
   | Medium | C on 8, E on 9, G on 5, K on 6 |
   | Tight | D on 1, F on 3, H on 4, L on 11 |

5. Press Check. The director says "That's all twelve confirmed." Press Go live.
6. The first cue is The Strut, and the bar on the plan is Pip's wingspan. Select A, and most of the bar is black, because scenery is in the way. Select I, and all of it is yellow.
7. Press "Cut to I". The desk says "A clean shot!"

## The four levels

Each level has 999 studios. Choose one under New show, or by a link like the one above.

| Level | Mounts | Flashes | Checks | Sketches | Shadows before a cut | Where the cameras point |
|-|-|-|-|-|-|-|
| Matinee | 12 | 5 | 3 | Yes | Yes | At the middle |
| Evening | 24 | 4 | 3 | No | No | At the middle |
| Premiere | 24 | 2 | 1 | No | No | At the middle |
| Tour | 24 | 3 | 2 | Yes | No | Left, middle or right |

The matinee has one ring of mounts. The other levels add an outer ring, from which the next lens up makes Pip just the same size.

Shadows show on the plan what's hidden from a pin. Without them, scenery darkens neither the floor nor the bar until you've cut, so an all-yellow bar can still be "Blocked".

On Tour you have to go looking for the cameras, and work out each one's aim too. The other levels have no aim in their controls, keys, labels or help.

## What is proved, and what is only tested

The proofs are about the game's rules. All that the page shows, says and saves is only tested, and so is that each button, drag and key makes the right move. The proofs say nothing of a call that panics or never ends, and no rule here rests on a check at run time.

To the proofs, each figure in a frame is an upright rectangle. "All of Pip" means all of a rectangle that has room for the whole dance step, which ends in a spin with both wings spread.

### Proved

**Studios and pictures**

- A studio has twelve cameras on twelve different mounts of its plan, and only on Tour can one be turned. No move or save changes a camera's mount, lens or aim.
- The whole stage is in front of every camera. Every figure is placed by the same projection and painted once, from far to near, over the floor and the shadows.
- A figure is in view exactly when some of its rectangle is in the frame with nothing nearer over it.
- A studio has eight cues. For each, some camera sees all of Pip, with no scenery in front.

**Moves and checks**

- A move is refused exactly when one of the eleven reasons in `moves.stet` is true. It's then given a true reason, and changes nothing. Otherwise it makes its own change and no other.
- A flash of a layout that you've already flashed is refused, and so is a check with nothing new in it. Flashes and checks stay within the level's limits.
- The props stay on the stage and out of each other, and the monitors' layout is the chosen flash's.
- A mount holds one pin at most. Before the show, nothing can keep a pin off its right mount.
- A pin's aim starts at Middle, and changes only when you set it on Tour, or undo that. Moving or lifting the pin keeps it.
- A check answers truly for every pin on the plan. It says "Wrong mount", "Confirmed", or "Right mount" with a wrong lens, a wrong aim or both. Only on Tour is an aim ever wrong.
- Answers are remembered, so a pin is "Not checked" exactly when no check had it on that mount. On a mount that was found right, a lens and an aim that no check had there together are "not checked", and are new to the next check.
- A confirmed pin is locked, and never changes again.

**Undo**

- An Undo straight after a change to a pin leaves the game as it was. Until a pin is confirmed, Undo goes back through every change in turn.
- After that, it takes the latest change that it can. It passes over one that would alter a confirmed pin, or would need a mount that another pin now holds, and never comes back to it.
- Once it passes over a change, it also passes over every earlier change to any pin that this one altered, including a pin that it knocked off. Other pins' changes, and later ones, can still be undone.
- A change goes back whole, with any pin that it knocked off, or not at all. So if B knocked A off, and A has since been confirmed elsewhere, Undo leaves B where it is.
- Each pin that an Undo alters goes from just how the change left it to just how it was before. Props, flashes and checks stay as they are, so it costs nothing.
- There's no redo, and no Undo once the show has started.

**The show**

- The show needs all twelve pins, but they needn't be right.
- While a cue is being called, you can cut to any camera. The cut is clean exactly when that camera sees all of Pip, whatever your pins say. It can't be taken back.
- A miss is "No Pip" exactly when none of Pip is in the frame, and "Blocked" exactly when scenery hides some of Pip inside the frame. Any other miss is "Cut off". Each monitor's verdict follows the same rule, live or in the replay, and there's none until the cut is made.
- Pip's bar is worked out from your pin. With shadows, it's black exactly where a camera there would lose some of Pip, so it has no black exactly when that shot is clean.
- The score counts the pins that have the right mount, lens and aim, and the clean cuts. Each other pin or cue is one mistake. No mistake earns three stars, up to four earn two, and up to ten earn one.

**The secret, and saves**

- The cameras are a secret until the show is over. Take two games with different cameras, in which you did the same and every check gave the same answers. They mark your pins alike, put the same things on the plan, have the same change to undo, and refuse the same moves for the same reasons. During the show, the plans match only if the dance and the scenery do.
- A save's text reads back unchanged. Loading it gives the game as the last move left it, with the same changes to undo.

### Only tested

- Making a studio always finishes, and a level and a number always give the same one. The tests make all 3,996, and hold a checksum of them.
- Four cameras have each lens. On Tour four have each aim, and at least four start with no prop in view.
- A studio can be worked out by looking. One well planned flash tells all 72 choices of a mount and a lens apart. On Tour, two show every camera a prop and tell all 216 choices apart.
- The rectangles and the floor are where a real pinhole camera would put them, and the drawings fit the rectangles. Pip stays inside the rectangle in every step, and nearly fills it.
- Each monitor shows its own camera's picture, with the nearer figure's pixels on top. A screen reader is told of just the figures in view.
- A camera that misses does so by enough to see. It loses at least 13 cm of the bar's 140, and the black is painted there.
- Checks and verdicts have the right words and colors, the desk and the copied result show the score, and the replay goes through the cues in order.
- The page gives away nothing more than the rules do. Two matinees are played side by side up to the first cue, and two Tour studios up to the last check.
- If the browser's graphics restart, every picture comes back by itself, and nothing is spent. `stet test --scripts` checks that with Python, and `slow/graphics_crash.sh` with real crashes.

## The other rules

The proofs don't cover these.

### Cameras and the dance

- Every camera is 2 m up. Left and Right are turned 30 degrees from the middle of the stage, as seen from behind the camera. The horizon stays at the same height, and poles stay upright. Aims are dealt apart from the lenses.
- For the show, three columns and the two poles are set out as scenery. One to three cameras suit each cue, and none suits two cues in a row.

### Pinning and undoing

- A press on a taken mount selects the pin that's there. If your monitor is off the plan, the press knocks that pin off instead, unless it's confirmed.
- On Tour, the keys 4, 5 and 6 set a pin's aim, and an arrow on the pin shows it. A monitor's label has the check's mark just before the mount's number, even where the aim takes a second line.
- On Tour, while a flash is left and a pin is unconfirmed, the director says what to do about a monitor that shows only floor. That doesn't depend on what the monitors show.
- Undo or Z works on every level, and takes back a change to a pin's mount, lens or aim. Selecting a monitor isn't a change, and nor is a press that was refused or that altered nothing.
- Undo selects the monitor that the change was made to, and tells a screen reader. With nothing to take back, its button is disabled and Z does nothing.
- That button is in the plan's lower left corner. On a phone it's large, and stands clear of the other buttons' two rows in the bar at the bottom.

### Running the show

- The show asks before it starts on unconfirmed pins, unless there's no flash or check left and no pin is marked wrong. There's no clock.
- For half a second after the show goes live, cuts, calls a cue or wraps up, T does nothing, and nor does Enter or Space on the show's button. That holds even if another tab moved the show on. Selecting any monitor ends the wait, and an ignored press doesn't lengthen it. Clicks and taps don't wait.
- Pip's bar faces the selected pin, square to its aim. It's all black if that pin is too near to show the feet. A corner of the plan has a close-up.
- During the show and the replay, the plan draws the scenery at its true width, which for a pole is 24 cm. The word "red" or "blue" stands beside each pole, under the figures, and where it can, out of the selected camera's way. At other times the poles are props, and are drawn larger.
- Once a cut is made, the wall and the desk say which cameras had the shot. After a miss, the desk also says if your pin for that camera is wrong.
- After the show, a screen reader is told at each camera's mount just which camera was there, with its lens, and on Tour its aim. At each monitor it's told where your pin was, and what that got wrong.

### Saves, links and tabs

- The game is saved in the browser's storage at each move. A save is a level, a number and the moves, which are played again when it's opened. An older save opens as it did, and has its changes to undo too.
- One game is kept. A link to another studio asks before it replaces a game that has any moves, even a finished one.
- Tabs share that game. If a tab has missed another's save, its next move or new show isn't made. It catches up, and says why.

## Limits

- Stet's pages are experimental, and this one has been tried only in Chromium. Nobody has listened to the sound, or to a real screen reader.
- The secret leaves out the monitors' pictures, which are the clues, and what you're told after a cut. The dance is a hint too, since some pin is wrong if no pin suits a cue, or more than three do. Anyone who runs the code can work out a studio from its number.
- A miss's reason goes by Pip's rectangle, and counts any overlap. By estimates that no test checks, about one "Blocked" in 300 is for scenery that's too thin to see, or on Tour, one in 170. About one verdict in 600 plainly disagrees with the picture, as with "Cut off" when no Pip is drawn. No score depends on the reason.
- A pole's word sometimes overlaps a figure, or the other pole's word.
- A save doesn't keep which monitor is selected. If it can't be read, the page starts a new game without saying so. An older one can open differently if it holds an Undo that these rules forbid.
- A screen reader is given nothing to choose a cut by. It can be told of Pip when only an empty edge of the rectangle shows.
- A screen reader that turns Enter into a click skips the half-second wait.
- Shift+C and Shift+F spend a check or a flash without asking, though C and F select monitors.
- After a stray click on a mount, Z leaves that mount's sketch showing until the mouse moves off it.
- On a phone, Check can slide under the finger when a flash's number button goes, so a second tap spends a check. A pin that's made before the first flash moves the plan.
- At 360 pixels wide or less, or with large text, a checked label can be cut short, except on Tour. At 320, the page can be wider than the screen.
- At high zoom, the bottom bar can hide what has the keyboard's focus.

## The code

- `site/src/rules/` is the game, with no vars or views, and has most of the claims. A change to how it makes studios would change saved games and shared links.
- `site/src/drawing/` paints the monitors, the plan and Pip. Every canvas has to be a `Painting`, so that it survives a restart of the graphics.
- `site/src/secret.stet` proves the secret. A new way to read the game needs a line there.
- The rest of `site/src/` is the page. Its state is in `session`, `focus`, `pace` and `broadcast`, and `show` runs the show.
- The page tests share `playing`, `matinee_1`, `plan_ruler` and `pinhole`. The last two take no measurements from the game.

The page uses Stet's look, icons, dialog, toasts and shortcuts. It leaves out extra/sortable, since props are dragged to any point and not into an order, and extra/zoomable, since the plan always fits and a drag on it moves a prop. It has no tooltips, because the director and the help explain the controls on a touch screen too. An Undo has no toast, since on a phone a few would cover the monitor that it has just selected.
