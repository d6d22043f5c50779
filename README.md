# Written in Terns

Draw on the sky, and Arctic terns peel off from a flock of 600 to fly along your strokes. It's for
sending someone a greeting.

- **Draw** with a mouse, a pen or a finger, or **type** a few words. The keys are P for the pen, E
  for the eraser, T to type, and Ctrl+Z and Ctrl+Shift+Z to undo and redo.
- **Add a stop** for another drawing. There are eight places from Greenland to the Weddell Sea, each
  with its own sky. Drag stops to reorder them, and use the pin to move or remove one.
- **Play** flies the stops in turn. **Send** gives a link that holds the whole greeting, so there's
  no server. The camera saves a picture.

It's written in Stet, whose pages are experimental. It has only been tried in Chromium.

    stet run --watch    # serves it at http://127.0.0.1:8080
    stet prove          # proves the claims
    stet test           # runs the tests, which need Node 22.15 and Chromium
    stet release        # writes the site to site/dist

## The rules, and what's proved

Distances are in sky units, which are about a pixel on a laptop. A proof is about calls that return,
and doesn't rule out a panic.

| Rule | Proved | Only tested |
|-|-|-|
| The number of birds never changes. | A flock always has 600 birds. | The tally that the page shows. |
| Each bird follows one stroke or flies free. | Each has exactly one duty, and never to a stroke that has gone. | That it really flies along that stroke, in the direction drawn, and loops back by the clearer side. That it stays with a stroke that grows. |
| Every stroke has at least one bird. | For every drawing that the flock is given. A stop can't hold more than 150 strokes, so there are always enough. | That the page gives the flock the drawing on the screen. |
| Birds are shared by length and curvature. | Each stroke has just its share. A stroke of more effort never has fewer birds, and moving a bird wouldn't ease the thinnest stroke without leaving another as thin. A stroke has a bird for each 180 ms of effort, rounded up, unless the whole flock is taken. | Measuring the effort, which is the time to fly the stroke, slowing for its bends, plus a little for being a stroke at all. |
| Birds are recruited from nearby. | An opening is filled by a free bird, and no free bird is nearer to it. | Choosing the openings, and telling the recruiter where the birds are. |
| No bird jumps or stops in midair. | In each tick every bird moves at between 18 and 480 units a second, to within 1%, however it's steered. Changing the drawing moves no bird. | That every frame is flown as ticks, and that the camera glides, so that no bird jumps or stops on the screen either. A glide can make one look slower for a moment. |
| What can be typed on a laptop's empty sky can be typed on any empty sky. | Words that can be set on the paper of a 1280 by 800 window are taken by an empty sky of any shape. They're set to fit the view if they can be, and otherwise just as on that laptop. | Setting the letters, and that the camera then shows them all. |
| A refusal only suggests a new stop if that would help. | That advice is never given on an empty sky. Words that don't fit beside a drawing get it just when they can be set on an empty sky, this window's or a laptop's. Words that are taken never overfill a stop. | The messages, and that a refusal changes nothing. |

It's also proved that a migration visits no place twice, and that drawing on a stop, erasing from it
or changing its place leaves the other stops alone.

Everything else is only tested: gestures and their interruptions, undo, lettering and that it keeps
off a drawing, saving, two tabs at once, links and damaged links, playing, and the layout on a
phone. Page tests read pixels back to see that birds are painted where the stroke was drawn. The
look of the birds and the scenery, which way a painted bird faces, and what's in a saved picture
have no tests.

## Other things that you might notice

- Birds on a stroke are large and bright. Those that are looping back or passing are small and dim,
  and the free ones keep low over the sea while there's a drawing.
- Birds on a small or fiddly stroke are smaller, so that its detail shows.
- A tap makes a dot, which birds circle. The eraser takes whole strokes.
- Typed words are set in capitals, beside a drawing and never over it. The alphabet is Latin, with
  the common Western European accents, and any other character is refused by name.
- A word is never split. Words that are too wide for a phone's empty sky are set as they would be on
  a laptop, and the view draws back to show them.
- A stop is played for nine seconds. Empty stops aren't played or sent.
- Your migration is saved in the browser. A greeting that you open never replaces it. A change from
  another tab clears Undo.
- A drawing from a window of another shape is fitted to yours. Resizing the window shifts the whole
  sky with it. The sky ends 25,000 units from its middle, where the pen stops.
- A hidden tab has no frames, so the flock waits there. With reduced motion, it flies at 40% of its
  usual pace.

## The code

It's all in site/src, with each file's tests beside it.

| For | Files |
|-|-|
| The flock's rules | sharing, roster, bird, flock |
| Where birds want to be | tracing, gaps, course, spacing, skein, steering |
| Drawings | stroke, pen, eraser, gesture, migration, places, link, typing, lettering, alphabet, notation, example |
| Painting | scene, camera, lens, plumage, sprites, painter, landscapes, scenery, backdrop, stage |
| State and views | studio, show, sky, tools, route, player, words, post, picture, invitation, app |

The page uses Stet's look, icons, dialog, menus, toasts, tooltips and shortcuts, and extra/sortable
and extra/undo. It leaves out two parts that might seem to fit. widgets/tabs is for switching between
panels, and the stops share one sky and have to be dragged. extra/zoomable is for panning and zooming
by hand, and here a drag draws.
