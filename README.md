# Where Are the Cameras

A puzzle in a web page. Minutes before a live show, you have twelve monitors and no floor plan.

1. **Flash.** Drag Pip the duck and two striped poles round the dark stage, and flash the lights to get one frame from every camera.
2. **Pin.** From the size, overlap and order of things, work out each camera's mount and lens, and pin it on the plan. A few checks say which pins are right.
3. **Cut.** Go live. Each of the dance's eight cues is called in the dark, and you choose a camera that will show all of Pip. On the plan, that's one that lights the whole of Pip's bar yellow. Afterward you get a score and a replay.

There are three levels of 999 studios each, and a link such as `?level=evening&studio=417` opens one. The game is saved in the browser at each move. It works with a mouse, a finger or the keyboard, and `?` shows the help.

    stet run --watch    # serves it at http://127.0.0.1:8080
    stet prove          # proves the claims
    stet test           # runs the tests, which need Node 22.15 or later and Chromium
    stet release        # writes the site to site/dist

It's written in Stet. **Stet's pages are experimental,** and this one has been tried only in Chromium.

## The rules that it keeps

| Rule | Proved | Only tested |
|-|-|-|
| Each camera has its own numbered mount, and stays fixed | A studio has twelve cameras on twelve different mounts of its plan. No move changes them, and nor does playing back a saved game. | That each monitor is wired to its own camera. |
| All pictures come from the same geometry, with nearer things hiding farther ones | A picture has one shape for each figure, all from one projection, in order from far to near. | That the projection is a pinhole camera's, and that the canvas is painted from those shapes. |
| A cue is included only if some camera shows the whole performer | A studio has eight cues. For each, some camera has every point of the dancer's rectangle in frame, with no nearer scenery over it. | That the search for a dance ends. The test makes all 2,997 studios. |
| Any such camera is accepted | While a cue is being called, a cut to any camera goes through. It's clean exactly when that camera sees the whole rectangle, whatever the pins say. A cut can't be taken back. | That the rectangle is true to the drawing. Pip stays inside it and nearly fills it in every step, and a camera that misses does so by enough to see. |
| A miss gets the reason that its monitor shows | It's "No Pip" exactly when none of the rectangle is in the frame, and "Blocked" exactly when nearer scenery is over some of it that is. Any other miss is "Cut off". The frame's edge counts as inside. | That the wall, the desk and the replay put those words to it. |
| With a right pin, the plan agrees with the cut | Given the camera and the scenery, the list of stretches that the plan blackens on Pip's bar is empty exactly when the shot is clean. | That the plan paints those stretches in the right places, from your pin and not the real camera. A camera that's refused loses at least 13 cm of the bar's 140, in every studio. |

It's also proved that the props stay on the stage and out of each other, that a mount holds one pin at most, that flashes and checks stay within the level's limits, that a refused move changes nothing, and that a check never calls a right pin wrong or a wrong one confirmed.

Everything else is only tested, including that legal moves other than cuts go through, the score, saving, and what the page shows. One test finds that a well planned flash tells all 72 pairs of a mount and a lens apart. Nobody has listened to the sound.

## What was decided where the brief is silent

- Every camera is 2 m up and points at the middle of the stage. Four are wide, four medium and four tight.
- The matinee has one ring of mounts, and sketches what each guess would see. The other levels add an outer ring, from which the next lens up makes Pip just the same size.
- A flash of a layout that you've already flashed is refused, and so is a check with nothing new in it. Neither is spent. A confirmed pin is locked.
- The show needs all twelve pins, but they needn't be right. There's no clock.
- The whole performer means through the whole step, which ends in a spin with both wings spread.
- On the plan, Pip's wingspan is a bar that faces the selected pin. It's black where that pin would lose a wing to the frame's side or to scenery, and all black if it's too near for the feet. A corner of the plan has a close-up. In the evening and the premiere, scenery shades neither the floor nor the bar until the cut is made.
- For the show, three columns and the two poles are set out as scenery. One to three cameras suit each cue, and none suits two cues in a row.
- Each wrong pin or missed cue is a mistake. None earns three stars, up to four earn two, and up to ten earn one.
- A save is a level, a number and the moves. So a change to how studios are made would change saved games and shared links, and a test holds a checksum of them all.

## The code

- `site/src/rules/` is the game, with no vars or views. It has all of the claims.
- `site/src/drawing/` paints the monitors, the plan and Pip.
- The rest of `site/src/` is the page. Its state is in `session`, `focus` and `broadcast`.

It uses Stet's look, icons, dialog, toasts and shortcuts. It leaves out extra/sortable, since props are dragged to any point and not into an order, and extra/zoomable, since the plan always fits and a drag on it moves a prop. It has no tooltips, because the director's line and the help explain the controls on a touch screen too.
