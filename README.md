# Where Are the Cameras

A puzzle in a web page. Minutes before a live show, you have twelve monitors and no floor plan.

1. **Flash.** Drag Pip the duck and two striped poles round the dark stage, and flash the lights to get one frame from every camera.
2. **Pin.** From the size, overlap and order of things, work out each camera's mount and lens, and pin it on the plan. A few checks say which pins are right, and Undo takes back a slip.
3. **Cut.** Go live. Each of the dance's eight cues is called in the dark, and you choose a camera that will show all of Pip. On the plan, that's one that lights the whole of Pip's bar yellow. Afterward you get a score and a replay.

There are four levels of 999 studios each, and a link such as `?level=tour&studio=417` opens one. On the last, Tour, most cameras point away from the middle, so you have to go looking for them, and work out each one's aim too. The game is saved in the browser at each move. It works with a mouse, a finger or the keyboard, and `?` shows the help.

    stet run --watch    # serves it at http://127.0.0.1:8080
    stet prove          # proves the claims
    stet test           # runs the tests, which need Node 22.15 or later and Chromium
    stet release        # writes the site to site/dist

`stet test --scripts` also checks, with Python, that the pictures survive a restart of the browser's graphics. `slow/graphics_crash.sh` does that with real crashes.

It's written in Stet. **Stet's pages are experimental,** and this one has been tried only in Chromium.

## The rules that it keeps

The proofs are about the game's rules. All that the page shows, says and saves is only tested, and so is that each button, drag and key makes the right move.

To the proofs, each figure in a camera's frame is an upright **rectangle**, which for Pip in the dance has room for both wings. So "sees all of Pip" below means all of that rectangle. It's only tested that the rectangles are where a real pinhole camera would put them, and that the drawings fit them. Pip stays inside the rectangle in every step, and nearly fills it.

| Rule | Proved | Only tested |
|-|-|-|
| Each camera has its own numbered mount, and stays fixed | A studio has twelve cameras on twelve different mounts of its plan. Except on Tour, they all point at the middle. No move or saved game changes a camera's mount, lens or aim. | That each monitor shows its own camera's picture. That in every studio four cameras have each lens, and on Tour each aim. |
| A studio can be worked out by looking, and on Tour it takes a search | Nothing. | That one well planned flash tells all 72 choices of a mount and a lens apart. On Tour, that two show every camera a prop and tell all 216 choices apart, and that in every studio at least four cameras start with no prop in view. |
| All pictures come from the same geometry, with nearer things hiding farther ones | The whole stage is in front of every camera. Every figure is placed by the same projection and painted once, from far to near, over the floor and the shadows. A figure counts as in view exactly when some of its rectangle is in the frame with nothing nearer over it. | That the floor is drawn where the camera sees it, and that the nearer figure's pixels are on top. That every picture comes back after the graphics restart. That a screen reader is told of just the figures in view, which can include Pip when only an empty edge of the rectangle shows. |
| A cue is included only if some camera shows the whole performer | A studio has eight cues. For each, some camera sees all of Pip, with no scenery in front. | That making a studio always finishes. The test makes all 3,996. |
| Any such camera is accepted | While a cue is being called, you can cut to any camera. The cut is clean exactly when that camera sees all of Pip, whatever your pins say. It can't be taken back. | That a camera that misses does so by enough to see. That a key pressed twice takes one step of the show. |
| A miss gets the true reason | It's "No Pip" exactly when none of Pip is in the frame, and "Blocked" exactly when scenery hides some of Pip inside the frame. Any other miss is "Cut off". The verdict under each monitor follows the same rule, live or in the replay, and there's none until the cut is made. | That the wall and the desk use those words, and that the replay goes through the cues in order. |
| With a right pin, the plan agrees with the cut | Pip's bar on the plan is worked out from your pin. Its black parts are exactly where a camera there would lose some of Pip, so it has none exactly when that shot is clean. Except in the matinee, this leaves out the scenery until you've cut, so an all-yellow bar can still be "Blocked". | That the black is painted in those places, and the scenery at its true width. That a camera that misses loses at least 13 cm of the bar's 140, in every studio. |
| The cameras are a secret until the show is over | Take two games with different cameras, in which you did the same and every check gave the same answers. They mark your pins alike, put the same things on the plan, have the same change to undo, and refuse the same moves for the same reasons. During the show, the plans match only if the dance and the scenery do. | That the page gives away nothing more. Two matinees are played side by side up to the first cue, and two Tour studios up to the last check. |
| A check says just what it should | It answers truly for every pin on the plan: "Wrong mount", "Confirmed", or "Right mount" with a wrong lens, a wrong aim or both. Only on Tour is an aim ever wrong. Answers are remembered, so a pin is "Not checked" exactly when no check had it on that mount. On a mount that was found right, its setting is "not checked" until a check has had that lens and aim there. A confirmed pin never changes again. | The words and colors for those answers, and what a screen reader is told after the show. |
| A legal move goes through, and does what it says | A move is refused exactly when one of eleven reasons is true. It's then given a true reason, and changes nothing. Otherwise it makes its own change and no other. `moves.stet` lists the reasons and the changes. A pin's aim starts at Middle, and changes only when you set it on Tour, or undo that. Before the show, nothing can keep a pin off its right mount. | That a press on a taken mount selects the pin that's there. If your monitor is off the plan, it knocks that pin off instead, unless it's confirmed. |
| An Undo puts back just what one change altered | An Undo straight after a change to a pin always leaves the game as it was. Until a pin is confirmed, Undo goes back through every change in turn. After that, it takes the latest change that it can under [the rules below](#undo). Each pin that it alters goes from just how that change left it to just how it was before. It never alters a confirmed pin, a prop, a flash or a check. There's no redo, and no Undo once the show has started. | That it selects the monitor and tells a screen reader. That the button is large and clear of the others on a phone. |
| The score counts the right things | It counts the pins that have the right mount, lens and aim, and the cuts whose camera saw all of Pip. No mistake earns three stars, up to four earn two, and up to ten earn one. | That the desk and the copied result show those numbers. |
| A saved game comes back as it was left | A save's text reads back unchanged. Loading it gives the game as the last move left it, with the same changes to undo. | That the page saves each move and loads it again, and what happens with two tabs. That a save from before Tour or Undo opens as it did, and that a level and a number always give the same studio. |

It's also proved that the props stay on the stage and out of each other, that the monitors' layout is the chosen flash's, that a mount holds one pin at most, that the show has all twelve pins, and that flashes and checks stay within the level's limits.

These rules have limits:

- **The secret** leaves out the monitors' pictures, which are the clues. Once a cut is made, the wall and the desk say which cameras had the shot, and after a miss, whether your pin for that camera is wrong. The dance is chosen to suit the real cameras, so it's a hint too: if no pin suits a cue, or more than three do, some pin is wrong. And anyone who runs the code can work out a studio from its number.
- **A miss's reason** goes by Pip's rectangle, and counts any overlap. By estimates that no test checks, about one "Blocked" in 300 is for scenery that's too thin to see, or on Tour, one in 170. And about one verdict in 600 plainly disagrees with the picture, as with "Cut off" when no Pip is drawn. No score depends on the reason.
- **A save** doesn't keep which monitor is selected. If it can't be read, the page starts a new game without saying so.

A player can also meet these:

- **A screen reader** is given nothing to choose a cut by, and can be told of a Pip that's just outside the picture.
- **A screen reader that turns Enter into a click** skips the half-second wait, since clicks don't wait.
- **A pole's word** sometimes overlaps a figure, or the other pole's word.
- **Shift+C and Shift+F** spend a check or a flash without asking, though C and F select monitors.
- **After a stray click on a mount,** Z leaves that mount's sketch showing until the mouse moves off it.
- **On a phone,** Check can slide under the finger when a flash's number button goes, so a second tap spends a check. A pin that's made before the first flash moves the plan.
- **At 360 wide or less,** or with large text, a checked label can be cut short, except on Tour. At 320, the page can be wider than the screen.
- **At high zoom,** the bottom bar can hide what has the keyboard's focus.

The proofs say nothing of a call that panics or never ends, and no rule here rests on a check at run time. Nobody has listened to the sound, or to a real screen reader.

## On Tour

- Tour has both rings of mounts, three flashes and two checks. It has the matinee's sketches, and like the evening, no shadows on the plan until a cut is made.
- Each camera has a fixed aim. Middle points at the middle of the stage, and Left and Right are turned 30 degrees from that, as seen from behind the camera. The horizon stays at the same height, and poles stay upright.
- Four cameras have each aim, dealt apart from the lenses. With the props where they start, at least four monitors show only floor. Two well planned flashes show every camera a prop, and tell them all apart.
- A pin's aim starts at Middle, is kept when the pin is moved or lifted, and is locked once it's confirmed. The keys 4, 5 and 6 set it, and an arrow on the pin shows it.
- A check of a right mount says whether the lens, the aim or both are wrong. A setting that no check has had on that mount is "not checked", and is new to the next check.
- A camera is found only if its mount, lens and aim are all right, and a pin is one mistake at most.
- While a flash is left and a pin is unconfirmed, the director says what to do about a monitor that shows only floor. That doesn't depend on what the monitors show, so it gives nothing away.
- A monitor's label has the check's mark just before the mount's number, even where the aim takes a second line.
- The other levels have no aim in their controls, keys, labels or help.

## Undo

- Before the show, on every level, Undo or Z takes back the latest change to a pin: its mount, its lens or its aim. If that change knocked another pin off, both go back. It selects the monitor that the change was made to, and a screen reader is told.
- Each further press takes back the change before, and there's no redo. Selecting a monitor isn't a change, and nor is a press that was refused or that altered nothing.
- It puts back just what that one change altered. It costs nothing, and leaves props, flashes and checks as they are. With nothing to take back, the button is disabled and Z does nothing.
- The button is in the plan's lower left corner. On a phone it's in the bar at the bottom, beside the other buttons' two rows.
- A reload keeps the changes that are still to undo. A game that was saved before Undo has its changes to undo too.
- **A confirmed pin stays locked, even against Undo.** Undo passes over a change if taking it back would alter a confirmed pin, or would need a mount that another pin now holds. It never comes back to a change that it has passed over.
- Once it passes over a change, for any reason, it also passes over every earlier change to any pin that this one altered, including a pin that it knocked off. Other pins' changes, and later ones, can still be undone.
- A change goes back whole or not at all. So if B knocked A off, and A has since been confirmed elsewhere, Undo leaves B where it is.
- A save is played again by these rules when it's opened. So an old one that holds an Undo which they rule out can open differently.

## What was decided where the brief is silent

- Every camera is 2 m up, and except on Tour, points at the middle of the stage. Four are wide, four medium and four tight.
- The matinee has one ring of mounts, and sketches what each guess would see. The other levels add an outer ring, from which the next lens up makes Pip just the same size.
- A flash of a layout that you've already flashed is refused, and so is a check with nothing new in it. Neither is spent. A confirmed pin is locked.
- The show needs all twelve pins, but they needn't be right. It asks before it starts on unconfirmed pins, unless there's no flash or check left and no pin is marked wrong. There's no clock.
- For half a second after the show goes live, cuts, calls a cue or wraps up, T does nothing, and nor does Enter or Space on the show's button. That includes a step that another tab took. Selecting any monitor ends the wait, and an ignored press doesn't lengthen it. Clicks and taps don't wait.
- The whole performer means through the whole step, which ends in a spin with both wings spread.
- On the plan, Pip's wingspan is a bar that faces the selected pin, square to its aim. It's black where that pin would lose a wing to the frame's side or to scenery, and all black if it's too near for the feet. A corner of the plan has a close-up. Except in the matinee, scenery shades neither the floor nor the bar until the cut is made.
- During the show and the replay, the plan draws each piece of scenery at its true width, which for a pole is 24 cm. The word "red" or "blue" stands beside each pole, under the figures, and where it can, out of the selected camera's way. Otherwise the poles are props, and are drawn larger.
- For the show, three columns and the two poles are set out as scenery. One to three cameras suit each cue, and none suits two cues in a row.
- After the show, a screen reader is told at each camera's mount just which camera was there, with its lens, and on Tour its aim. At each monitor it's told where your pin was, and what that got wrong.
- Each wrong pin or missed cue is a mistake. None earns three stars, up to four earn two, and up to ten earn one.
- A save is a level, a number and the moves. So a change to how studios are made would change saved games and shared links, and a test holds a checksum of them all.
- One game is kept. A link to another studio asks before it replaces a game that has any moves, even a finished one.
- If the browser's graphics restart, every picture is painted again by itself, and nothing is spent.
- Tabs share one game. If a tab has missed another's save, its next move or new show isn't made. It catches up, and says why.

The owner has settled four questions, all as built. Any overlap counts toward a miss's reason, even one that's too thin to see. The desk says "Your pin for B is wrong" after a miss. The dance may hint at wrong pins, since they're locked by then. The browser's storage is safe enough for the save.

## The code

- `site/src/rules/` is the game, with no vars or views. It has most of the claims.
- `site/src/drawing/` paints the monitors, the plan and Pip. Every canvas is a `Painting`, so that it comes back if the browser wipes it.
- `site/src/secret.stet` has the proofs that the cameras stay secret. A new way to read the game needs a line there.
- The rest of `site/src/` is the page. Its state is in `session`, `focus`, `pace` and `broadcast`.

It uses Stet's look, icons, dialog, toasts and shortcuts. It leaves out extra/sortable, since props are dragged to any point and not into an order, and extra/zoomable, since the plan always fits and a drag on it moves a prop. It has no tooltips, because the director's line and the help explain the controls on a touch screen too. An Undo is told to a screen reader without a toast, since on a phone a few toasts would cover the monitor that it has just selected.
