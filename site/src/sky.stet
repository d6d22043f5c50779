// The sky on the page, and the loop that keeps the flock flying in it.
import ./bounds { Bounds }
import ./drag { Contact }
import ./frame { Frame }
import ./framing
import ./hand
import ./lens { Lens }
import ./logbook
import ./migration { Drawing }
import ./pose { Corner }
import ./scene { Scene }
import ./sharing { flock_size }
import ./show
import ./stage { Stage, Subject, measure_paper }
import ./studio
import ./vector { Vector }

// A hidden tab gets no frames. When it comes back, the birds go on from where they were.
const longest_frame = 0.1

// A frame that's too short to hold a tick of flight is added to the next one.
const shortest_frame = 0.003

// The flock changes on every frame, so it stays inside the loop, and only these are shared.
pub var lens = Lens(Vector { x: 1280.0, y: 600.0 })
var free_birds = flock_size
var strokes_flown = 0

live shows_guide = not show.is_on and (hand.is_pressing or hand.tool is not :pen)

// The selection changes at each move of a drag, but its numbers don't, so the rest go by those.
live selected_numbers = hand.selection?.numbers() else []
live selected_strokes: Drawing = @selected_numbers.map(number => show.strokes[number])

live other_strokes: Drawing = List
  .filled_by(show.strokes.size, number => number)
  .filter(number => not @selected_numbers.has(number))
  .map(number => show.strokes[number])

live subject = Subject {
  place: show.place,
  unselected: @other_strokes,
  last_may_grow: hand.tool is not :arrange,
  selected: @selected_strokes,
  selected_area: hand.selection?.area(),
}

live tally = if @strokes_flown == 0 {
  "{@free_birds} terns flying free"
} else {
  strokes = @strokes_flown.with_noun("stroke", "strokes")
  "{flock_size - @free_birds} terns on {strokes}, {@free_birds} flying free"
}

pub view Sky(children: view()) {
  <canvas id="scenery" aria-hidden="true"></canvas>
  <canvas id="selected" aria-hidden="true" class.unused={hand.selection is none}></canvas>
  <canvas id="birds" role="img" aria-label={@tally} on.mount={await animate()}></canvas>
  <div
    id="paper"
    class.erasing={hand.tool is :eraser}
    class.arranging={hand.tool is :arrange}
    class.watching={show.is_on}
    on.pointerdown={if event.button == 0 and not show.is_on { press(event) }}
    on.pointermove={studio.move(event.id, pixel_of(event), @lens)}
    on.pointerup={studio.release(event.id)}
    on.pointercancel={studio.interrupt(event.id)}
    on.contextmenu={if not event.touch { studio.finish_press() }}
  >
    children()
    if hand.box is some(box) {
      <Rectangle class="box" pixels={@lens.to_pixels(box.bounds())}></Rectangle>
    }
    if hand.selection is some(selection) {
      <SelectionFrame frame={Frame(selection.area(), @lens)}/>
    }
  </div>
}

// This isn't painted on a canvas, so it's never in a saved picture.
view SelectionFrame(frame: Frame) {
  <Rectangle class="frame" pixels={frame.box}>
    for corner in Corner.all {
      at = frame.handle(corner) - frame.box.low
      <div
        class="handle"
        class.rising={corner.is_left != corner.is_top}
        style.left="{at.x}px"
        style.top="{at.y}px"
      ></div>
    }
  </Rectangle>
}

view Rectangle(pixels: Bounds, children: view(), ...div) {
  <div
    style.translate="{pixels.low.x}px {pixels.low.y}px"
    style.width="{pixels.size().x}px"
    style.height="{pixels.size().y}px"
    ...
  >
    children()
  </div>
}

pub view Tally() {
  <p class="tally" aria-hidden="true">{@tally}</p>
}

fn press(event: PointerEvent) {
  studio.press(Contact { pointer: event.id, pixel: pixel_of(event), is_finger: event.touch }, @lens)
}

fn pixel_of(event: PointerEvent) -> Vector { Vector { x: event.x, y: event.y } }

fn animate() {
  // A new scene would put every bird back where it began.
  claim Scene.new.calls.size <= 1

  // Skipping the gathering would make them jump too, if they'd been seen.
  claim before Scene.skip_gathering(_, _, _) {
    Scene.advance never called and Stage.paint never called
  }

  claim before Scene.skip_gathering(_, _, _) { last show.is_motion_reduced returned true }

  var stage = Stage.find() else return
  stage.listen_for_resets()
  var scene = Scene(measure_paper().usable_size(), show.strokes)
  var last_frame = await Window.next_frame(), is_first_frame = true
  loop {
    invariant if is_first_frame { Scene.advance never called and Stage.paint never called }

    now = await Window.next_frame()
    seconds = min((now - last_frame) / 1000.0, longest_frame)
    paper = measure_paper()
    if not (seconds >= shortest_frame) or paper.size.x < 1.0 { continue }
    last_frame = now

    // This waits for a frame, since a link hasn't been read yet when the scene is made.
    if is_first_frame and show.is_motion_reduced() {
      scene.skip_gathering(show.strokes, paper.usable_size())
    }

    is_first_frame = false
    scene.advance(
      seconds,
      show.strokes,
      paper.usable_size(),
      pace: pace(),
      mode: framing.next_mode(scene.camera, paper.usable_size()),
      is_draft: hand.is_pressing,
      tags: show.stroke_tags,
    )
    scene.fade_guide(seconds * pace(), @shows_guide)
    if stage.is_stale() and Stage.find() is some(fresh) { stage = fresh }
    stage.paint(scene, @subject, paper, seconds)

    @lens = scene.camera.lens()
    @free_birds = scene.flock.roster.free_birds()
    @strokes_flown = scene.flock.chart.courses.size
  }
}

// Birds can't stop, so for someone who has asked for less motion, they fly slowly.
fn pace() -> F64 {
  if show.is_motion_reduced() { 0.4 } else { 1.0 }
}
