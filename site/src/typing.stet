// Decides whether a sky takes typed words, and which sheet they're set on.
import ./clearance { are_apart }
import ./lens { Lens }
import ./lettering { Refusal, lettering }
import ./sharing { max_strokes }
import ./stroke { Stroke }
import ./vector { Vector }

// The paper of a window that's 1280 by 800.
const laptop = Lens(Vector { x: 1280.0, y: 600.0 })

// The strokes that some words add to a sky, which is being seen through this lens.
pub fn typed(text: Str, lens: Lens, drawing: [Stroke]) -> List<Stroke> fails Refusal {
  // Words that fit what's in view are set there.
  claim if lettering(text, lens.sheet(), drawing) returns in_view { succeeds and result == in_view }

  // An empty sky takes all that a laptop's does, whatever its shape and wherever its camera is.
  claim if drawing.is_empty() and lettering(text, laptop.sheet(), []) returns on_laptop {
    succeeds and (result == on_laptop or lettering(text, lens.sheet(), drawing) succeeds)
  }

  // Words never land on a drawing, whichever sheet they're set on.
  claim if succeeds { are_apart(result, drawing) }

  // The stop can hold what's returned, so there's no other refusal to explain.
  claim if succeeds { drawing.size + result.size <= max_strokes }

  // Another stop is suggested just when this one has a drawing, and an empty one would do.
  claim if fails :no_room { not drawing.is_empty() and suits_empty_sky(text, lens.paper) }
  claim if lettering(text, lens.sheet(), drawing) fails :no_room and not drawing.is_empty() {
    if suits_empty_sky(text, lens.paper) { fails :no_room }
  }

  lettering(text, lens.sheet(), drawing) catch :no_room {
    alone = on_empty_sky(text, lens.paper) else fail Refusal.too_long
    if not drawing.is_empty() { fail Refusal.no_room }
    alone
  }
}

// The camera draws back to show a laptop's lettering, as it would if that had come in a link. A
// window that's wider than a laptop's may take more, once its camera has settled.
fn on_empty_sky(text: Str, paper: Vector) -> List<Stroke>? {
  lettering(text, laptop.sheet(), []) catch _ {
    lettering(text, Lens(paper).sheet(), []) catch _ { return none }
  }
}

spec fn suits_empty_sky(text: Str, paper: Vector) -> Bool {
  lettering(text, laptop.sheet(), []) succeeds or lettering(text, Lens(paper).sheet(), []) succeeds
}
