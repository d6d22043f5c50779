# Written in Terns

This is a web page for sending someone a greeting. You draw or type on an empty sky, and Arctic
terns peel off from a flock of 600 to fly along your strokes. A greeting can have several drawings,
which the flock flies in turn. Its link holds the whole of it, so nothing is uploaded.

The page is written in Stet, whose pages are experimental. It has only been tried in Chromium.

## Write a greeting and send it

You need Stet, and Node 22.15 or later. Serve the page from this folder:

    stet run --watch

1. Open http://127.0.0.1:8080 in a browser.
2. Press T, type `Hi`, and press Enter. Terns gather on the two letters, and the line at the foot of
   the page says "63 terns on 4 strokes, 537 flying free".
3. Press **Send**, and then **Copy link**. You get this link:

       http://127.0.0.1:8080/#v29941e83fAQEABAKkf41_ZOYBAjONf2TmAQKWfwCPAQAC-ACNf2TmAQ

4. Open the link in another tab. The terns write "HI" there, as they would for your friend.

Words are set to suit the window, so those numbers and that link are for a page of 1280 by 800
pixels. A friend can't reach your own machine's address. To send a greeting for real, run
`stet release`, put site/dist at the top of any static web site, and write the greeting there.

You can also draw with a mouse, a pen or a finger. **Arrange** moves and resizes strokes, **Add a
stop** starts another drawing, **Play** flies them all, and the camera button saves a picture.

## What is proved, and what is only tested

Stet proves claims about the code for every input. These are the main things that it proves here:

- The flock keeps its 600 birds and shares them out by the rules, and no bird jumps or stops.
- A link reads back as the greeting that was sent, and one wrong byte never turns a new link into
  another greeting.
- Moving and resizing keep a selection's shape, apart from rounding, and never push it out of view.
- Typed words never land on a drawing, since that's checked on every call.

The rules below say exactly what is proved. In each one, that's what follows the mark **Proved**,
unless it says otherwise. The rest is only tested, including painting, the pointer and the keys,
saving, undo, playing and the layout. How good the birds and the scenery look has no test.

The proofs have two gaps. They're mostly about the code that decides things, so it's only tested
that the page gives that code the right drawing, window and settings, and then shows and saves its
answer. And they don't rule out a panic, except in reading a link, in opening a drawing already
written, and in moving the flock and the view on by a frame.

## Terms

- The **paper** is the part of the window that can be drawn on, between the header and the sea.
- The **view** is the part of the sky that the paper shows. It glides when it changes.
- A **sky unit**, or just a unit, measures drawings. It's about a pixel on a laptop.
- The **guide** is the faint line along each stroke, which shows while you work on the drawing.
- A **way back** is the loop that birds fly from the end of a stroke to its start.
- A **stop** is a drawing at one of eight places, from Greenland to the Weddell Sea, each with its
  own scenery. A **migration** is a row of stops, and a greeting is a migration that has been sent.

## The rules

### Sharing out the flock

A stroke's *effort* is the time to fly it, slowing for its bends, plus a little for being a stroke
at all. Its *share* is the number of birds that this earns it.

- **Proved:** There are always 600 birds, and the count of the free ones is right. Each is free or
  is assigned to just one stroke, and never to one that has gone.
- **Proved:** Every stroke has just its share, even as it's drawn, and that's at least one bird. It
  gets one for each 180 ms of effort, rounded up, unless the whole flock is taken. A stroke of more
  effort never has fewer birds, and moving a bird wouldn't ease the thinnest stroke without leaving
  another as thin. Effort depends only on the stroke, and not on where it is. It's only tested that
  effort is measured well, and that a move then changes no share.
- **Proved:** The flock takes up a changed drawing within 0.08 seconds of flight.
- **Proved:** A stroke that's unchanged, growing or moved only gives up birds beyond its share,
  where identical strokes count as one. When strokes are only moved or resized, a bird leaves one
  only if its share has shrunk, and joins one only if its share has grown, even among identical
  ones. Telling which stroke is which after a move is only tested.
- **Proved:** No bird that's left free is nearer to a recruit's new place than the recruit is. Nor
  is any that stays on the stroke that the recruit left, unless that has an identical twin. Choosing
  the place, in a gap between birds, is only tested. On a busy sky the shares decide which strokes
  give up birds, so a recruit can still come from afar.

### Flying

- **Proved:** Birds fly in short ticks, and in each one every bird moves at 18 to 480 units a second
  of flight, to within 1%. A frame takes no bird further than that allows, changing the drawing
  moves none, and the flock never starts afresh once it has flown or been painted. It's only tested
  that frames keep coming, and that each leaves every bird somewhere new on the screen.
- Birds fly the whole of their stroke, however short, facing the way that it was drawn. A stroke is
  flown in at most 1500 steps, so a corner of a very long one can lose about a 3000th of its length.
- A way back takes the clearer side, is flown slowly at tight bends, and doesn't double back over a
  dash. A stroke that ends where it began has none, unless it turns right round there.
- Birds are spread along all of a stroke five seconds after any change, or fifteen with reduced
  motion, and stay so. They even out their gaps by their speed, and a few cut across to any wide
  hole. On a vast drawing the last of them can take longer, as after a reload.
- At least half of the flock is in view eight seconds after any drawing has gone, though reduced
  motion may take longer.
- **Proved:** A stroke that's being flown is never measured again, and keeps its way back while the
  pointer is down. That pause ends within 0.08 seconds of flight after it lifts, unless it's pressed
  again. It's only tested that the ways back are then just what a fresh plan gives.
- Birds on a stroke are large and bright, though smaller on a fiddly one. The rest are small and
  dim, and the free ones keep low over the sea while there's a drawing.
- The flock waits while its tab is hidden.

### The view

- **Proved:** The view carries no bird on the paper faster than 1.7 of the paper's widths or heights
  a second, and doesn't move while it's held. That leaves out scales far beyond any screen's, and a
  resize of the window, which shifts the whole sky. It's only tested that a press holds the view.
- A drawing from a window of another shape is fitted to yours. The view then stays put while it
  shows everything at four fifths of the best size or more.
- Once a selection has been moved or resized, the view is *kept*. It stops where it is, and only
  draws back for what would be out of sight. That lasts until you reload, go to another stop, play,
  resize the window or empty the sky. Duplicating, or a key that changes nothing, doesn't start it,
  and changing this stop's place doesn't end it. **Proved:** A kept view never zooms in, or flies
  the drawing at a larger scale.
- An ordinary drawing is flown just where it is. A far one is flown near the middle, and a vast one
  is flown smaller, so its shares depend on the window and can change when it's moved. Either keeps
  its shape and its place on the screen, and is saved and sent as it was drawn. If resizing or
  erasing changes how it's flown, its birds are shared out afresh.

### Drawing and erasing

- The keys are P for the pen, E for the eraser, A to arrange, T to type, and Ctrl+Z and Ctrl+Shift+Z
  to undo and redo. Keys alone can't sketch, or erase or select a single stroke.
- A tap, a scribble on one spot or a stroke of under 8 units makes a dot, which birds circle.
- A pen that leaves the paper draws along its edge, and the sky ends 25,000 units from its middle.
- The eraser goes where the pointer does, and takes each stroke that it touches, whole. **Proved:**
  The strokes that it doesn't pick are left, in their order, and lifting the pen or the eraser keeps
  just the strokes that were showing.
- A press that's interrupted keeps what it has done, except that Escape or another tab's change
  abandons a drag. The pen and the eraser go on over what that tab left.
- An empty sky hands back the pen, which then stays in hand.

### Typing

- Words are set in Latin capitals, with the common Western European accents, and are never split.
  Invisible characters are left out, and any others are refused by name. A refusal changes nothing.
- **Proved:** A level or upright band of at least 10 units lies between words and the whole drawing.
  That's checked on every call, and it's only tested that the check doesn't refuse good words.
- **Proved:** Any empty sky takes the words that fit a 1280 by 800 window's. They're set to fit the
  view if they can be, and otherwise as in that window. It's only tested that the view then draws
  back to show them.
- **Proved:** Another sky is suggested just when words don't fit beside a drawing but would fit an
  empty sky, this window's or that one's, and any empty stop then takes them. The advice is to add a
  stop, or else to use an empty one, and only then to clear or erase. The messages are only tested,
  as is the pen's getting the same advice on a full sky. "Try fewer words" is only something to try,
  since a drawing may leave room for none.

### Arranging

| To | Do this | Limits |
|-|-|-|
| Select | Tap a stroke, drag a box from clear sky and let go, or use Select all (Ctrl+A). | A tap takes the nearest stroke within 16 units, and the later on a tie. A box takes those that are wholly inside it. |
| Move | Drag inside the frame, or from a stroke outside it. The arrow keys go 10 units. | At the paper's edge, the selection slides along whole. |
| Resize | Drag a handle. Smaller (-) and Larger (+ or =) go by 4/5 and 5/4, about the middle. | It grows until it meets the paper's edge, though Larger first shifts it inward, and shrinks until its longer side is 24 units. |
| Copy | Duplicate puts a copy 20 units right and 20 down. Copy to a new stop leaves it where it was. | Both select the copy. |
| Delete | Use the button, Delete or Backspace. | |

- **Proved:** Selecting changes no stroke, and moving and resizing keep the order and leave the
  other strokes alone. However often one selection is moved and resized, each point is within half a
  unit, each way, of an exact scaled copy that isn't flipped. A move takes every point as far as was
  asked, unless an edge stops them all, and a handle leaves the opposite corner in place.
- The paper's edge is taken to the nearest unit, as it is for the pen. **Proved:** If a drawing is
  on the paper, so is any selection from it, after any moves, resizes and duplicating. A selection
  that's partly out of view can come in, but goes no further out.
- A press is a tap until it has gone 3 pixels, or 8 for a finger. A frame is at least 44 pixels each
  way, so that a finger fits between its handles.
- Escape, Undo, Redo, typing words, playing, a change from another tab, and choosing another tool or
  stop drop the selection. Sending, reordering the stops, changing this one's place, and words that
  are refused or canceled don't.
- Birds fly after a stroke as it's dragged, and when that's undone. They wait for the drop while the
  drawing's length alone would take the whole flock, or if the selection has over 5000 points.

### Stops, saving and undo

- Drag stops to reorder them, and use the pin to move or remove one. **Proved:** No place is visited
  twice, and drawing on a stop, erasing from it or changing its place leaves the others alone.
- A stop holds 150 strokes. **Proved:** Words never overfill it, and Duplicate is refused just when
  it would. Otherwise that adds as many strokes as were selected, and changes none that were there.
- A stop is played for nine seconds, or for fifteen if reduced motion is on as it starts. After a
  pause, it has that whole time again.
- Your migration is saved in the browser. Each press, key or button that changes it is one step to
  undo, but selecting isn't. Undo and Redo go to the stop that they change, and a change from
  another tab clears them.
- A saved picture has the birds over the scenery, with no frame or controls, and its selected
  strokes look like the rest of the guide.
- If the browser's graphics are reset, everything is painted again on the first frame after they're
  restored. The drawing, the selection and Undo are kept.

### Links

- Empty stops aren't played or sent. **Proved:** All the others are kept, in order, and their link
  reads back as just the same stops, starting at the first.
- A link that's cut short, altered or has no strokes is called damaged. A new one starts with `v2`
  and a checksum, ten characters in all. Older ones still open, but have no checksum, so a wrong
  character may play another drawing. **Proved:** With any one byte after the # changed, a new link
  is refused or reads back the same. Characters that aren't ASCII, or that a browser reads
  specially, are only tested.
- Opening a greeting never changes your own saved migration, beyond keeping a press that it
  interrupts. **Proved:** The code that opens a link saves nothing itself, apart from ending that
  press. The rule as a whole is only tested.

### Reduced motion

- The flock flies at 40% of its usual pace.
- The page opens with its drawing already written, and readable within a second. That's a greeting's
  first stop, or else your own drawing. Birds fade in, evenly spread and facing the way that they
  fly, and the view doesn't glide. **Proved:** Each stroke has as many birds as if they'd gathered.
  An empty sky is left alone, and so is any sky unless the page has read the setting as on.
- That goes by the setting, the window and the address when the sky is first painted, which for a
  background tab is when it's first looked at. After that birds fly to every drawing, even a link
  that is pasted or reached by Back or Forward, since fading in elsewhere would be a jump.

## Known limits

- Words are cut at 40 characters. "¡", "œ" and ";" are among the characters that are refused.
- Undo keeps 100 steps, and each repeat of a held key is one. On the fullest sky with everything
  selected, a step holds 4 MB.
- "Write one back" opens your saved migration, and Send sends all of it.
- A very long line becomes two strokes.
- Shrinking loses detail once the selection is dropped, since strokes are then just their rounded
  points. Until then nothing is lost, even through a copy.
- A double click on "Write it" leaves a dot. A hand that touches first shuts out a stylus.
- Full storage is reported only once. Saved text that can't be read gives an empty sky, with no
  message.
- Punctuation after a link makes it damaged. The very largest links are too long for a browser.
- On a full sky, there's a pause at each end of a press, and when the guide is painted again for
  another stop, selection or drawing. It's also painted on each frame in which the view moves, so
  resizing the window with Arrange in hand slows such a sky for a while.

## Working on it

    stet prove          # proves the claims
    stet test           # runs the tests, which need Chromium
    stet test --scripts # also runs the scripts in test/ on the built site

The timing scripts compare the processor time of pages that run side by side, and print what they
measure. Their fullest sky has 149 scribbles of 1000 points.

| Script | What it checks |
|-|-|
| drawing_time.mjs | Ten seconds of drawing on a full sky cost no more than on a nearly empty one, plus a fifth of what watching that sky costs. The lift isn't counted. |
| dragging_time.mjs | Moving and resizing on a full sky keep to the same allowance. Selecting and the drop aren't counted. |
| opening_time.mjs | Opening already written takes at most a fifth longer than usual, plus a tenth of a second. |
| graphics_reset.mjs | After Chromium's GPU process crashes, the page and a saved picture match a run that had no crash. |
| focus_and_clipboard.mjs | Losing the window's focus ends a press, and Copy link says so if the clipboard is refused. |

The code is all in site/src, with each file's tests beside it.

| For | Files |
|-|-|
| The flock's rules | sharing, roster, heirs, tags, muster, crew_rules, bird, flock |
| Where birds want to be | tracing, gaps, course, chart, spacing, skein, steering |
| Drawings | vector, bounds, stroke, pen, eraser, gesture, press, migration, places, example |
| Words and links | typing, lettering, clearance, alphabet, notation, link, link_format, seal |
| Arranging | area, pose, selection, frame, drag, load |
| Each frame | scene, planner, camera, glide, placement, lens, plumage |
| Painting | stage, projection, layer, linework, guide, highlight, painter, sprites, backdrop, scenery, landscapes, resets |
| State | hand, logbook, studio, framing, show |
| Controls | app, sky, tools, arranging, route, player, words, post, picture, invitation |
| The tests' helpers | visitor, pixels, bitmap, watcher, shapes, windows |

The page uses Stet's look, icons, dialog, menus, toasts, tooltips and shortcuts, and extra/sortable
and extra/undo. It leaves out three parts that might seem to fit. widgets/tabs is for switching
between panels, and the stops share one sky and have to be dragged. extra/zoomable is for panning
and zooming by hand, and here a drag draws. extra/gestures tells a tap from a drag, but makes a
pinch of a second finger, which here has to be ignored.
