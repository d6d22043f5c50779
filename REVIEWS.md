# Reviews

## 2027-01-09, of 74a08ac

I ran the released site in headless Chromium, at 1280 by 800 unless another size is given. I tried
links and saved drawings with reduced motion, far and vast drawings, a phone both ways up, keys in
dialogs and menus, two tabs, Back to a page that another tab had overtaken, full and damaged storage,
and the largest drawings. After each of 990 random steps of drawing, erasing, arranging and changing
stops, 600 birds were painted, none jumped or stood still from one frame to the next, and the tally
matched what was saved. Undoing and redoing each run, and its link, were exact. Nothing panicked.

### Bugs

**1. Part of a long stroke is left with no birds for over half a minute.**

- Input: on an empty sky, draw one stroke to and fro, in 12 rows that run between x = 90 and
  x = 1190 in the window, from y = 85 down, 50 pixels apart. Take about 20 seconds over it. Lift the
  pen, and watch.
- Right answer: birds are along all of it within a few seconds, since the spec has the flock fly
  "whatever you draw", so that "the picture stays readable". There are enough of them: five seconds
  after a reload, none of this stroke is bare.
- What it did: the tally says "600 terns on 1 stroke", but the stroke's end is missing, and then its
  start too. The guide has faded by then, so nothing shows there. This is how much of the stroke had
  no bird within 24 pixels:

  | Seconds after the lift | 5 | 10 | 20 | 30 | 45 | 60 | 90 | 120 |
  |-|-:|-:|-:|-:|-:|-:|-:|-:|
  | Usual motion | 22% | 18% | 11% | 5% | 0 | | | |
  | Reduced motion | 26% | 24% | 22% | 19% | 14% | 10% | 3% | 0 |

- A spiral of 16 turns and radius 290, drawn from its middle, still has a hole there after 30
  seconds.
- Larger does it too. Take the same rows at half the size, which have 445 terns, select them, and
  press Larger three times. After 5 seconds 15% is bare, and some still is after 30.
- I only saw this once the whole flock was taken. Two strokes of half that length were fine.

**2. A link with one wrong character is often played as another drawing, with no warning.** This is
minor, since links are more often cut short, and those are refused.

- Input: a line from (-200, 0) to (200, 0) has the link `#AQEAAQK4fgCQAwA`. Open
  `#AQEAAQK4fgCQawA`.
- Right answer: "This greeting's link is damaged", since README.md said that a damaged one is
  refused.
- What it did: it plays a much longer line, with "168 terns on 1 stroke" in place of 27. Of 54 links
  to "Happy birthday" with one letter's case changed, 30 were played. In one, a P looked like a D.

### For the owner to decide

I saw each of these. They're deliberate, or could fairly be wanted.

1. **With reduced motion, a link that's opened in a tab that already has the page still swarms.**
   This is README.md's open question. "Happy birthday" had hundreds of birds crossing the screen
   after one second, and was half formed after three. The ticket says "whenever a greeting's link is
   opened".
2. **On a phone, Smaller can make a drawing look larger.** At 390 by 800, type "Congratulations",
   select all, and press Smaller five times, three seconds apart. The frame goes from 379 pixels wide
   to 306, 365, 348, 282 and 229, since the view zooms back in.
3. **Words are cut at 40 characters, with no message.** Paste "Happy birthday to the best grandma in
   the world", and the terns write "… GRANDMA IN TH". The cut shows in the field, but neither the
   dialog nor README.md gives the limit.
4. **Shrinking loses detail for good once the selection is dropped.** Select all of "Happy birthday",
   press Smaller until it stops, then Escape, Select all, and Larger until it stops. The letters are
   badly bent. Undo is the only way back, and a reload ends that.
5. **Words beside a long stroke leave a hole in it.** Type "Love, Sam" under the first eight rows of
   bug 1. They take the nearest birds, as was asked, and 5% of the stroke is still bare after ten
   seconds.
6. **Work can be lost quietly once storage is full.** "Your changes couldn't be saved on this device"
   shows, but after it's dismissed, the next stroke isn't saved either and brings no notice. Two
   stops of 149 scribbles of 1000 points are too much to save.
7. **Saved text that can't be read gives an empty sky, with no message.** The page looks new. The
   browser keeps the text as `migration.unread` once something is drawn, but nothing says so.
8. **The largest greetings get a link that can't be opened.** Eight stops of those scribbles make 3.2
   million characters, which Chromium won't go to. The dialog only says that email is safer.
9. **After a resize with Arrange in hand, a full sky is slow for a long time.** On going to 1100 by
   700, 149 of those scribbles fell from 60 frames a second to under 5 for 26 seconds, and 149 wavy
   lines to 27 for about ten.

I also tried the wide swings that README.md mentions for very tight ways back. In eight typed
greetings that opened written, some with accents and punctuation, no bird looked like an arrival.

## 2027-01-09, of df62164

The code is the same as above, so I looked elsewhere, and the numbering goes on from there. I ran the
released site in headless Chromium, at 1280 by 800 unless another size is given. These held up:
shrinking long strokes, rings and zigzags, changing stops, 10 to 500 frames a second, odd text, other
keyboard layouts, keys after the focused button has gone, reordering stops while undoing or while
another tab removes one, swiping and dragging stops by touch, and the buttons in ten window sizes
from 320 by 256 up. Nothing panicked.

### Bugs

**3. A short stroke's birds circle beside it, and never fly along it.**

- Input: on an empty sky, draw a dash from (300, 250) to (320, 250) in the window, and wait eight
  seconds. Its link is `#AQEAAQKsfZJ_FAA`. Pressing E shows the guide, to compare with.
- Right answer: birds pass along the dash, since the spec has them "fly along the strokes", with more
  for "small details". They do on one that's 30 pixels long. README.md allows wide swings on the way
  back, but not missing the stroke itself.
- What it did: the tally says "4 terns on 1 stroke", but in 20 seconds none came within 6 pixels of
  any part of it. They loop to one side, 17 pixels off on average. An upright dash was the same after
  a minute. This is the part of the frames in which any bird was within 5 pixels of a dash:

  | Length in pixels | 7 | 8 to 11 | 12, 13 | 14 to 16 | 17 | 18 to 21 | 22 | 23 | 24 | 25 | 30 |
  |-|-:|-:|-:|-:|-:|-:|-:|-:|-:|-:|-:|
  | Frames | 100% | 41–45% | 2–9% | 83–98% | 10% | 0 | 7% | 25% | 47% | 77% | 100% |

- A ring of radius 130 is clear when it's made of 20 dots. Made of 20 dashes of 12 or 20 pixels, it's
  a ragged scatter.
- The smallest typed letters have such strokes. Draw from (100, 70) down to (100, 512) and across to
  (1180, 512), and type "Feel better, Effie! It's André". It's taken, with bars of 23 units on E and
  F, and "EFFIE" can hardly be read.

**4. If the browser's graphics are reset, every bird is invisible until a reload.** A browser does
that when its GPU process or the driver restarts. I forced it, and didn't see it happen by itself.

- Input: start Chromium with GPU canvases. With no GPU, that's `--use-gl=angle --use-angle=swiftshader
  --enable-unsafe-swiftshader --ignore-gpu-blocklist --enable-gpu-rasterization --enable-gpu`. Type
  "Happy birthday", and send the DevTools command `Browser.crashGpuProcess`.
- Right answer: the birds and the scenery come back, since the browser restores the canvases (each
  gets `contextrestored`) and the page goes on painting. The number of birds never changes.
- What it did: a minute later there was no bird and no scenery, only faint wakes on plain blue, under
  "422 terns on 23 strokes, 178 flying free". There's no message. Another stop or a resize brings
  back the scenery alone, so a new stop says "600 terns flying free" over a sky that has none. A
  reload mends it and keeps the drawing, but ends Undo.

### For the owner to decide

I saw each of these. They're deliberate, or could fairly be wanted.

10. **"Write one back" opens your last greeting, and Send sends all of it.** With two stops saved,
    open someone's link and press it. The sky has your old drawing, and the link has both old stops,
    whoever they were for. The dialog does say "your 2 stops". To start afresh, each stop has to be
    cleared or removed in turn.
11. **Holding an arrow key can use up Undo.** Each repeat is a step, and 100 are kept. Clear one
    stop, and at another hold the arrows on a selection for 102 repeats, which is a few seconds. The
    cleared drawing can't be brought back. One dot from another tab has the same effect, as README.md
    says.
12. **A long, slow line becomes two strokes, and the eraser takes just one.** A line of 1300 moves of
    3 pixels, with no lift, gave "261 terns on 2 strokes". README.md doesn't mention the split.
13. **A hand that touches first shuts out a stylus.** With a touch held on the sky, a whole stroke of
    the stylus was ignored, and the touch was saved as a dot. That was emulated, and a real tablet
    may filter out the hand.
14. **A double click on "Write it" leaves a dot on the sky**, where the button was. "Hi" then has 5
    strokes in place of 4.
15. **Some everyday Western European text is refused.** That includes "¡Feliz cumpleaños!", "Joyeux
    Noël, ma sœur", and a semicolon. The message does name the character.
16. **A whole link with a period or a bracket after it is called damaged**, as with
    `#AQEAAQK4fgCQAwA.` from the end of a sentence. The advice is to have it sent again "in full".
