# Where Are the Cameras

A puzzle in a web page. Minutes before a live show, you have twelve monitors and no floor plan.

1. **Flash.** Drag Pip the duck and two striped poles round the dark stage, and flash the lights to get one frame from every camera.
2. **Pin.** From the size, overlap and order of things, work out each camera's mount and lens, and pin it on the plan. A few checks say which pins are right, and Undo takes back a slip.
3. **Cut.** Go live. Each of the dance's eight cues is called in the dark, and you choose a camera that will show all of Pip. On the plan, that's one that lights the whole of Pip's bar yellow. Afterward you get a score and a replay.

There are four levels of 999 studios each, and a link such as `?level=tour&studio=417` opens one. On the last, Tour, most cameras point away from the middle, so you have to go looking for them, and work out each one's aim too. The game is saved in the browser at each move. It works with a mouse, a finger or the keyboard, and `?` shows the help.

    stet run --watch    # serves it at http://127.0.0.1:8080
    stet prove          # proves the claims
    stet test           # runs the tests, which need Node 22.15 or later and Chromium
    stet release        # writes the site to site/dist

It's written in Stet. **Stet's pages are experimental,** and this one has been tried only in Chromium.

## The rules that it keeps

| Rule | Proved | Only tested |
|-|-|-|
| Each camera has its own numbered mount, and stays fixed | A studio has twelve cameras on twelve different mounts of its plan. Except on Tour, they all point at the middle. No move changes a mount, a lens or an aim, and nor does playing back a saved game. | That each monitor shows its own camera's picture, and that four cameras have each lens, and on Tour each aim, in every studio. |
| A Tour studio takes a search, and can be worked out by looking | Nothing. | That in all 999, at least four cameras see no prop at the start. That for all 216 choices of a mount, a lens and an aim, two well planned flashes show a prop, and differ from every other choice by 30 or more of a frame's 1,600. |
| All pictures come from the same geometry, with nearer things hiding farther ones | The whole stage is in front of every camera, whatever its aim. A picture has one shape for each figure, all from one projection. Each is handed to its painter once, from far to near, after the floor and the shadows. A figure counts as in view exactly when some of its rectangle is in the frame with nothing nearer over it. | That the projection is a pinhole camera's, turned by its aim, that the floor is drawn where that camera sees it, that each painter covers its shape, and that a screen reader is told of just the figures in view. Pixels are read wherever two figures overlap, in 24 layouts of the props and at three moments of each step. |
| A cue is included only if some camera shows the whole performer | A studio has eight cues. For each, some camera has every point of the dancer's rectangle in frame, with no nearer scenery over it. | That the searches for a dance and for Tour's aims end. The test makes all 3,996 studios. |
| Any such camera is accepted | While a cue is being called, a cut to any camera goes through. It's clean exactly when that camera sees the whole rectangle, whatever the pins say. A cut can't be taken back. | That the rectangle is true to the drawing. Pip stays inside it and nearly fills it in every step, and a camera that misses does so by enough to see. |
| A miss gets the reason that's true of Pip's rectangle | It's "No Pip" exactly when none of the rectangle is in the frame, and "Blocked" exactly when nearer scenery is over some of it that is. Any other miss is "Cut off". The frame's edge counts as inside, and any overlap counts, so about one "Blocked" in 300 is for scenery that's too thin to see, or on Tour, one in 170. Every cut has that reason, and so has every monitor's tag, live or in the replay. No tag has a verdict until the cue's cut is made. | That the wall and the desk put those words to it, and that the replay goes through the cues in order. |
| With a right pin, the plan agrees with the cut | Given the camera and the scenery, the stretches to blacken all lie on Pip's bar, and cover exactly the parts where the camera misses something. So there are none exactly when the shot is clean. Until the wrap, a cue's plan is given your pin as its camera. It's given the scenery too, though except in the matinee, only after the cut. | That the canvas paints those stretches in the right places, which is compared with a model for 33 cues. A camera that's refused loses at least 13 cm of the bar's 140, in every studio. |
| The cameras are a secret until the show has wrapped | Take two games in which the player did the same, and every check gave the same answers. Wherever their cameras really are, and whatever their lenses and aims, they have the same marks on their pins, the same things to paint on the plan, the same change to undo, and the same refusal for any move. During the show, that's for the same scenery and marks. | That the views add nothing to that. Two matinees are played side by side up to the first cue, and two Tour studios up to the last check. |
| A check says just what it should | It answers for every pin on the plan, with "Wrong mount", "Confirmed", or "Right mount" and a wrong lens, a wrong aim or both, whichever is true. Only on Tour is an aim ever wrong. Later, a pin is "Not checked" exactly when no check had it on that mount, and "Right mount, setting not checked" (on the other levels, "lens not checked") exactly when one found the mount right and none had that mount, lens and aim together. A confirmed pin never changes again, and nor does its aim. | The words and colors for those marks. |
| A legal move goes through, and does what it says | A move is refused exactly when one of the game's eleven reasons is true, gets a reason that is, and then changes nothing. Otherwise it makes its own change and no other. `moves.stet` lists both. A pin's aim starts at Middle, can be set only on Tour, and is changed by no other move but an Undo. Before the show, a pin can always be put on its right mount, unless it's confirmed there already. A press on that mount does so if the pin is off the plan. | That each button, drag and key makes the right move. |
| An Undo puts back just what one change altered | A move is kept as a change exactly when it's a press for a pin that altered something. Undo takes the latest that can go back under the rules below, and is refused if there's none or the show has started. It puts back each mount, lens and aim that the change altered, and leaves the others, the props, the flashes and the checks. The change is then gone for good. A change and then an Undo always leave the game as it was. Until a pin is confirmed, Undo passes over no change, and never does it alter a confirmed pin. | That the button and Z make that move, select its monitor and word it for a screen reader. That the button is large and clear of the others on a phone. |
| The score counts the right things | It counts the pins that have the right mount, lens and aim, and the cuts whose camera saw all of Pip. The stars follow the rule below, and a finished show has three exactly when it has no mistake. | That the desk and the copied result show those numbers. |
| A saved game comes back as it was left | A save reads back from JSON unchanged. Adding a move to it and loading it gives the game as that move left it, with the same changes to undo. | That the page saves each move and loads it again, and what happens with two tabs. That a save from before Tour or Undo opens as it did, and that the older levels' studios are unchanged. |

It's also proved that the props stay on the stage and out of each other, that the layout to show on the monitors is the chosen flash's, that a mount holds one pin at most, that the show has all twelve pins, and that flashes and checks stay within the level's limits.

The secret has limits. The monitors' pictures are the clues, and once a cut is made the wall and the desk say which cameras had the shot. After a miss, the desk also says if your pin for that camera is wrong. The dance is chosen to suit the real cameras, so its marks are a hint: if no pin suits a cue, or more than three do, some pin is wrong. And anyone who runs the code can work out a studio from its number.

The proofs say nothing of a call that panics or never ends, and no rule here rests on a check at run time. Everything else is only tested, including all that the page shows. Without aims, one test finds that a well planned flash tells all 72 pairs of a mount and a lens apart. Nobody has listened to the sound, or to a real screen reader.

## On Tour

- Tour has both rings of mounts, three flashes and two checks. It has the matinee's sketches, and like the evening, no shadows on the plan until a cut is made.
- Each camera has a fixed aim. Middle points at the middle of the stage, and Left and Right are turned 30 degrees from that, as seen from behind the camera. The horizon stays at the same height, and poles stay upright.
- Four cameras have each aim, dealt apart from the lenses. With the props where they start, at least four monitors show only floor. Two well planned flashes show every camera a prop, and tell them all apart.
- A pin's aim starts at Middle, is kept when the pin is moved or lifted, and is locked once it's confirmed. The keys 4, 5 and 6 set it, and an arrow on the pin shows it.
- A check of a right mount says whether the lens, the aim or both are wrong. A setting that no check has had on that mount is "not checked", and is new to the next check.
- A camera is found only if its mount, lens and aim are all right, and a pin is one mistake at most.
- While a flash is left and a pin is unconfirmed, the director says what to do about a monitor that shows only floor. That doesn't depend on what the monitors show, so it gives nothing away.
- A monitor's label has the check's mark just before the mount's number, even where the aim takes a second line.
- The other levels have no aim in their controls, keys, labels or help.

## Undo

- Before the show, on every level, Undo or Z takes back the latest change to a pin: its mount, its lens or its aim. If that change knocked another pin off, both go back. It selects the monitor that the change was made to, and a screen reader is told.
- Each further press takes back the change before, and there's no redo. Selecting a monitor isn't a change, and nor is a press that was refused or that altered nothing.
- It puts back just what that one change altered. It costs nothing, and leaves props, flashes and checks as they are. With nothing to take back, the button is disabled and Z does nothing.
- The button is in the plan's lower left corner. On a phone it's in the bar at the bottom, beside the other buttons' two rows.
- A reload keeps the changes that are still to undo. A game that was saved before Undo has its changes to undo too.
- **A confirmed pin stays locked, even against Undo.** The ticket doesn't say what happens there, so this is for the owner to confirm. Undo passes over a change if taking it back would alter a confirmed pin, would need a mount that another pin now holds, or would alter nothing. It goes on to the change before, and never comes back to the one that it passed.
- A change goes back whole or not at all. So if B knocked A off, and A has since been confirmed elsewhere, Undo leaves B where it is.

## What was decided where the brief is silent

- Every camera is 2 m up, and except on Tour, points at the middle of the stage. Four are wide, four medium and four tight.
- The matinee has one ring of mounts, and sketches what each guess would see. The other levels add an outer ring, from which the next lens up makes Pip just the same size.
- A flash of a layout that you've already flashed is refused, and so is a check with nothing new in it. Neither is spent. A confirmed pin is locked.
- The show needs all twelve pins, but they needn't be right. It asks before it starts on unconfirmed pins, unless there's no flash or check left and no pin is marked wrong. There's no clock.
- The whole performer means through the whole step, which ends in a spin with both wings spread.
- On the plan, Pip's wingspan is a bar that faces the selected pin, square to its aim. It's black where that pin would lose a wing to the frame's side or to scenery, and all black if it's too near for the feet. A corner of the plan has a close-up. Except in the matinee, scenery shades neither the floor nor the bar until the cut is made.
- For the show, three columns and the two poles are set out as scenery. One to three cameras suit each cue, and none suits two cues in a row.
- Each wrong pin or missed cue is a mistake. None earns three stars, up to four earn two, and up to ten earn one.
- A save is a level, a number and the moves. So a change to how studios are made would change saved games and shared links, and a test holds a checksum of them all.
- One game is kept. A link to another studio asks before it replaces a game that has any moves, even a finished one.
- Tabs share one game. If a tab has missed another's save, its next move or new show isn't made. It catches up, and says why.

The owner has settled four questions, all as built. Any overlap counts toward a miss's reason, even one that's too thin to see. The desk says "Your pin for B is wrong" after a miss. The dance may hint at wrong pins, since they're locked by then. The browser's storage is safe enough for the save.

## The code

- `site/src/rules/` is the game, with no vars or views. It has most of the claims.
- `site/src/drawing/` paints the monitors, the plan and Pip.
- `site/src/secret.stet` has the proofs that the cameras stay secret. A new way to read the game needs a line there.
- The rest of `site/src/` is the page. Its state is in `session`, `focus` and `broadcast`.

It uses Stet's look, icons, dialog, toasts and shortcuts. It leaves out extra/sortable, since props are dragged to any point and not into an order, and extra/zoomable, since the plan always fits and a drag on it moves a prop. It has no tooltips, because the director's line and the help explain the controls on a touch screen too. An Undo is told to a screen reader without a toast, since on a phone a few toasts would cover the monitor that it has just selected.
