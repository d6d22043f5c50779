# Written in Terns

Draw on the sky, and Arctic terns peel off from a flock of 600 to fly along your strokes. It's for
sending someone a greeting.

- **Draw** with a mouse, a pen or a finger, or **type** a few words. The keys are P for the pen, E
  for the eraser, T to type, and Ctrl+Z and Ctrl+Shift+Z to undo and redo.
- **Arrange** (A) selects strokes, to move, resize, copy or delete them.
- **Add a stop** for another drawing. There are eight places from Greenland to the Weddell Sea, each
  with its own sky. Drag stops to reorder them, and use the pin to move or remove one.
- **Play** flies the stops in turn. **Send** gives a link that holds the whole greeting, so there's
  no server. The camera saves a picture.

It's written in Stet, whose pages are experimental. It has only been tried in Chromium.

    stet run --watch    # serves it at http://127.0.0.1:8080
    stet prove          # proves the claims
    stet test           # runs the tests, which need Node 22.15 and Chromium
    stet test --scripts # also times the built site, and resets its graphics
    stet release        # writes the site to site/dist

## Opening with reduced motion

With reduced motion on, the page opens with its drawing already written, and it can be read within a
second. That's a greeting's first stop, or else your own saved drawing.

- Each stroke's birds start evenly spread along it and its way back, facing the way that they fly,
  and the free ones start low over the sea. They fade in, and the view doesn't glide.
- Each stroke has just as many birds as it would have had if they'd gathered.
- It goes by the setting, the window and the address when the sky is first painted, which for a tab
  that's opened in the background is when it's first looked at.
- After that, birds fly to every drawing, as they do with reduced motion off. So a link that's
  opened in a tab whose flock is already flying gathers, whether it's pasted over the page's own
  address or reached by Back or Forward. Fading out and then in elsewhere would be a jump.
- Opening a greeting never changes your own saved migration. If it interrupts a stroke or a drag,
  that's kept, as it is after any other interruption.
- It adds about 5 ms of processor time to opening the page, which takes 130 to 500 on a full sky.

## Arranging

Distances are in sky units, which are about a pixel on a laptop.

| To | Do this | Limits |
|-|-|-|
| Select | Tap a stroke, drag a box from clear sky, or use Select all (Ctrl+A). | A tap takes the nearest stroke within 16 units, and the later on a tie. A box takes those that are wholly inside it. |
| Move | Drag inside the frame, or from a stroke outside it. The arrow keys go 10 units. | At the paper's edge, the selection slides along whole. |
| Resize | Drag a handle, which leaves the opposite corner in place. Smaller (-) and Larger (+ or =) go by 4/5 and 5/4, about the middle. | It keeps its proportions and never flips. It grows until it meets the paper's edge, though Larger first shifts it inward, and shrinks until its longer side is 24 units. |
| Copy | Duplicate puts a copy 20 units right and 20 down. Copy to a new stop leaves it where it was. Both select the copy. | A sky holds 150 strokes, and a migration eight stops. |
| Delete | Use the button, Delete or Backspace. | |

- Each drag, key or button that changes the drawing is one step to undo. Selecting isn't one.
- Escape, Undo, Redo, typing words, playing, a change from another tab, and choosing another tool or
  stop drop the selection. Sending, reordering the stops, changing this one's place, and words that
  are refused or canceled don't.
- Escape or another tab's change abandons a drag. Any other interruption keeps what it has done.
- A press is a tap until it has gone 3 pixels, or 8 for a finger. A box selects when it's let go.
- Rounding never builds up while a selection lasts, even through a copy. Once it's dropped, the
  strokes are just their rounded points.
- Birds fly after a stroke as it's dragged, and when that's undone. They wait for the drop while the
  drawing's length alone would take the whole flock, or if the selection has over 5000 points.
- A frame is at least 44 pixels each way, so that a finger fits between its handles. In a saved
  picture there's no frame, and selected strokes look like the rest of the guide.
- Once a selection has been moved or resized, the view stays just where it is, even if it was
  gliding. That lasts until you reload, go to another stop, play, resize the window or empty the
  sky. It still draws back to show anything that would be out of view. Duplicating, or a key that
  changes nothing, doesn't start this, and changing this stop's place doesn't end it.
- The paper is what's in view, and its edge is the nearest whole unit, as it is for the pen. A
  selection that's partly out of view, as the view glides, can come in but goes no further out.

## The rules, and what's proved

Two gaps are shared by all of these rules:

- The proofs are mostly about the code that decides things. That the page gives that code the right
  drawing, window and settings, and then shows and saves its answer, is only tested.
- A proof doesn't rule out a panic, except in reading a link, in skipping the gathering, and in moving
  the flock and the camera on by a frame.

A stroke's *effort* is the time to fly it, slowing for its bends, plus a little for being a stroke at
all. Its *share* is the number of birds that this earns it.

| Rule | Proved | Only tested |
|-|-|-|
| The number of birds never changes. | A flock always has 600 birds, and its count of the free ones is right. | |
| Each bird follows one stroke or flies free. | Each is either free or assigned to just one stroke, and never to one that has gone. | That it really flies along the whole of that stroke, however short, in the direction drawn, and loops back by the clearer side. That it's painted facing that way. |
| Birds stay with a stroke that's still there. | A stroke that's unchanged, growing under the pen or moved only gives up birds that are beyond its share. Identical strokes count as one there. When strokes are only moved or resized, a bird leaves one only if its share has shrunk, and joins one only if its share has grown, even among identical ones. | Telling which stroke is which after a move. |
| Every stroke has at least one bird. | Every stroke is assigned one, since a stop can't hold more than 150 strokes. The flock takes up a changed drawing within 0.08 seconds of flight. | That an ordinary drawing is flown just where it is, and that a far one keeps its shape when it's brought near. |
| Birds are shared by length and curvature. | Each stroke has just its share, also while it's being drawn, and its effort depends on nothing but the stroke. The share is a bird for each 180 ms of effort, rounded up, unless the whole flock is taken. A stroke of more effort never has fewer birds, and moving a bird wouldn't ease the thinnest stroke without leaving another as thin. | Measuring the effort. That a stroke's birds are spread along all of it five seconds after any change, or fifteen with reduced motion, and stay so. |
| Birds are recruited from nearby. | No bird that's left free is nearer to a recruit's new place than the recruit is. Nor is any bird that stays on the stroke that the recruit left, unless that stroke has an identical twin. | Choosing that place, in a gap between the stroke's birds. |
| Drawing is as smooth on a full sky. | A stroke that's being flown is never measured again, and its way back isn't planned again during a gesture. That pause in planning ends within 0.08 seconds of flight after the gesture, unless another begins. | The time that drawing takes, that the ways back are then just what a fresh plan gives, and that the guide shows the right strokes. |
| No bird jumps or stops in midair. | Birds fly in short ticks. In each, every bird moves at between 18 and 480 units a second of flight, to within 1%, however it's steered. A frame takes no bird further than that speed allows, and changing the drawing moves none. The page never starts the flock afresh once it has flown or painted a bird. | That each frame leaves every bird somewhere new, since its ticks could cancel out. That the page keeps painting frames. |
| Nor does one on the screen. | The camera carries no bird that's on the paper faster than 1.7 widths or heights of the paper a second, and doesn't move while it's held. That leaves out a frame in which the window is resized, and scales far beyond any screen's. | That no bird stands still on the screen, though a glide can make one look slower for a moment. That a gesture holds the camera, and that it gets where it's going. |
| Smaller never makes anything larger on the screen. | While the view is being kept, no frame zooms in or flies the drawing at a larger scale. | That a move or a resize starts keeping it, and what ends that. That it holds still, and draws back for what's out of view. That Smaller shrinks the selection. |
| With reduced motion, the page opens already written. | Whatever is saved, and in any window, each stroke starts with as many birds as it would have if they gathered. Skipping the gathering leaves an empty sky alone, and is only done if the page has read the setting as on. | Reading the setting, and that the gathering is skipped when it's on. That birds start in their places and facing their way, that the view holds still, that it can be read in a second, and the time that opening takes. |
| Opening a greeting never changes your saved migration. | Only a small part: the code that opens a link saves nothing itself, apart from its call to end any stroke or drag that's under way. | The rule itself. That includes that ending a stroke or a drag saves only what that did, that the greeting never takes the place of your own migration, and that nothing is saved while it plays. |
| The flock is back in eight seconds. | | Eight seconds after any drawing has gone, however far off or vast it was, at least half of the flock is in view. With reduced motion it may take longer. |
| Typed words never land on a drawing. | Words that are taken have a level or upright band of at least 10 units between them and the whole drawing. That holds because each layout is checked on every call, and refused if it's too near. | That the layout leaves that room, so that the check doesn't refuse good words. |
| What can be typed on a laptop's empty sky can be typed on any empty sky. | Words that can be set on the paper of a 1280 by 800 window are taken by an empty sky of any shape. They're set to fit the view if they can be, and otherwise just as on that laptop. | Setting the letters, and that the camera then shows them all. |
| A refusal only suggests another sky if that would help. | Words get that advice just when they don't fit beside a drawing and would fit an empty sky, this window's or a laptop's. Any empty stop then takes them. The advice is to add a stop if one can be added, or else to use an empty one, and only if there's none, to clear or erase. Words that are taken never overfill a stop. | The messages, that the pen is given the same advice at 150 strokes, and that a refusal changes nothing. |
| A link holds the whole greeting. | Any migration's link reads back as just the same stops, starting at the first. Leaving out the empty stops keeps all the others, in order. No link makes the reader panic. | That a link that's cut short is refused, and that older links still open. The very largest are too long for a browser to open. |
| A new link with one wrong character never plays another greeting. | With any one byte after the # changed, a newly made link is refused or reads back as just the same stops. Links that were made before they began with `v2` have no checksum, so they can't be checked, and one with a wrong character may still play another drawing. | That the page then says that the link is damaged. Characters that aren't ASCII, or that a browser reads specially, such as %. |
| The eraser takes whole strokes, and only those that it touches. | The strokes that are left are just those that weren't picked, in their order. | Which strokes a sweep touches. |
| Moving and resizing keep shape, direction and order, and change nothing else. | Selecting changes no stroke. Moving and resizing keep the strokes in order, and leave alone those that aren't selected. However often one selection is moved and resized, each point is within half a unit, each way, of an exact moved and scaled copy of what was selected. A new selection starts from the rounded points, so detail that was lost in shrinking stays lost. A handle leaves the opposite corner in place. | Which strokes a tap or a box selects, how much a resize scales by and about which middle, and that shrinking stops when the longer side is 24 units. |
| Nothing is pushed off the paper. | If a drawing is on the paper, so is any selection from it, after any moves, resizes and duplicating. | |
| A move changes no share. | A move takes every selected point equally far, which is as far as was asked unless an edge stops it. A stroke that's shifted like that has the same effort. | The shares themselves. A vast drawing's can change, since it's rounded again to be flown smaller. |
| Duplicating never overfills a sky. | It's refused just when it would pass 150 strokes. Otherwise it adds as many as were selected, and changes none that were there. | Where the copy goes, the message, deleting, and copying to a new stop. |

It's also proved that a migration visits no place twice, that drawing on a stop, erasing from it or
changing its place leaves the other stops alone, and that a gesture leaves just the strokes that it
was showing.

Everything else is only tested: what a gesture or a drag shows, its interruptions, undo, saving, two
tabs at once, playing, and the layout on a phone. Page tests read pixels back to see that birds are
painted where the stroke was drawn, and that a saved picture has them over the scenery, with no
frame or controls. A script crashes Chromium's GPU process, and compares the page and a saved
picture with a run that had no crash. How good the birds and the scenery look has no test.

## What drawing and dragging cost

Drawing is about as smooth on a full sky as on a nearly empty one, apart from a pause at each end of
a stroke. These are milliseconds of processor time beyond that of watching, in Chromium with no GPU.
The pen moves ten times a second, with a frame for each move.

| Drawing beside | Ten seconds of drawing | Of that, the first press | Each lift |
|-|-:|-:|-:|
| 10 wavy lines of 101 points | 350 | 20 | 20 |
| 149 of them | 400 | 50 | 50 |
| 149 scribbles of 1000 points, which is the limit | 550 | 500 | 300 |

A lift saves the drawing and plans every way back. The first press paints the guide, which is the
faint line along each stroke. That's kept for later presses, but is painted again for another stop,
after erasing or undoing, and on each frame in which the view moves while the guide shows.

Dragging costs about the same, measured in the same way, but its pauses are longer at the limit.

| Dragging | Choosing Arrange, and any Select all | Ten seconds of dragging | Of that, the press | The drop |
|-|-:|-:|-:|-:|
| All of 149 short lines | 30 | 300 | 10 | 20 |
| A handle of all 149 wavy lines | 80 | 300 | 10 | 60 |
| One of 149 scribbles, at the limit | 400 | 500 | 400 | 200 |
| All of those | 800 | 100 | 10 | 600 |

Selecting other strokes paints the guide again. A key or a button costs about as much as a drop. With
everything selected at the limit, each step to undo also holds 4 MB, so a full hundred take 400 MB.

## Other things that you might notice

- Birds on a stroke are large and bright. Those that are looping back or passing are small and dim,
  and the free ones keep low over the sea while there's a drawing.
- On a busy sky, the shares decide which strokes give up birds, and each gives its nearest. So a
  recruit can still come from afar if the whole of its old stroke is far off.
- A stroke's birds even out their gaps by flying faster or slower. When a change leaves a hole that's
  too wide for that, a few of them cut across to it from where they're crowded. Birds have a top
  speed, so on a vast drawing the last of them can take over five seconds, as after a reload.
- A stroke gets its share as it grows, but the other strokes' birds keep their ways back until the
  pen or the eraser lifts.
- Birds on a small or fiddly stroke are smaller, so that its detail shows.
- A stroke is flown in at most 1500 steps, so a very long one can lose the tip of a corner, by about
  a 3000th of its length at most.
- Birds slow for the tight bends of a way back, and loop to one side of a dash rather than double back
  over it. A stroke that ends where it began has no way back, unless it turns right round there.
- A tap, a scribble on one spot or a stroke of under 8 units makes a dot, which birds circle.
- A pen that leaves the paper draws along its edge. The eraser goes where the pointer does, and takes
  whole strokes. An empty sky hands back the pen, which then stays in hand.
- Typed words are set in capitals, beside a drawing and never over it. The alphabet is Latin, with
  the common Western European accents, and any other character is refused by name. Invisible ones
  are left out.
- A word is never split. Words that are too wide for a phone's empty sky are set as they would be on
  a laptop, and the view draws back to show them.
- With the keys alone, you can type words, arrange the whole drawing, undo and clear, but not sketch,
  or erase or select a single stroke.
- Undo and Redo go to the stop that they change.
- A stop is played for nine seconds, or for fifteen if reduced motion is on as it starts. After a
  pause, it has that whole time again. Empty stops aren't played or sent.
- A refusal's "Try fewer words" is only something to try. A drawing that fills the view, or has 150
  strokes, leaves no room for any, and then it's the rest of the advice that works.
- A link starts with ten characters that show whether the rest has been altered.
- Your migration is saved in the browser. A greeting that you open never replaces it. A change from
  another tab clears Undo, and a gesture that's under way goes on over what that tab left.
- A drawing from a window of another shape is fitted to yours. The view then stays put while it
  shows everything at four fifths of the best size or more, or at any size once you've arranged it.
  Resizing the window shifts the whole sky with it, which doesn't count as a jump. The sky ends
  25,000 units from its middle, where the pen stops.
- A drawing that's far from the middle is flown near it, and a vast one is flown smaller, with the
  birds of that smaller drawing, so its tally depends on the window. It's in the same place on the
  screen, and is saved and sent as it was drawn. If resizing or erasing changes how it's flown, its
  birds are shared out afresh.
- If the browser's graphics are reset, everything is painted again on the first frame after they're
  restored. The drawing, the selection and Undo are kept.
- A hidden tab has no frames, so the flock waits there. With reduced motion, it flies at 40% of its
  usual pace.

## The code

It's all in site/src, with each file's tests beside it.

| For | Files |
|-|-|
| The flock's rules | sharing, roster, heirs, tags, bird, flock |
| Where birds want to be | tracing, gaps, course, chart, spacing, skein, steering |
| Drawings | stroke, pen, eraser, gesture, migration, places, link, link_format, seal, typing, lettering, clearance, alphabet, notation, example |
| Arranging | area, pose, selection, frame, drag, load |
| Painting | scene, camera, glide, placement, lens, plumage, sprites, guide, highlight, painter, landscapes, scenery, backdrop, resets, stage |
| State and views | studio, show, sky, tools, arranging, route, player, words, post, picture, invitation, app |

The page uses Stet's look, icons, dialog, menus, toasts, tooltips and shortcuts, and extra/sortable
and extra/undo. It leaves out three parts that might seem to fit. widgets/tabs is for switching
between panels, and the stops share one sky and have to be dragged. extra/zoomable is for panning and
zooming by hand, and here a drag draws. extra/gestures tells a tap from a drag, but makes a pinch of
a second finger, which here has to be ignored.
