// Decides whether a sky takes typed words, and which sheet they're set on.
import ./lens { Lens }
import ./lettering { Refusal, lettering }
import ./stroke { Stroke }
import ./vector { Vector }

// The paper of a window that's 1280 by 800.
const laptop = Lens(Vector { x: 1280.0, y: 600.0 })

// The strokes that some words add to a sky, which is being seen through this lens.
pub fn typed(text: Str, lens: Lens, drawing: [Stroke]) -> List<Stroke> fails Refusal {
  lettering(text, lens.sheet(), drawing)
}

// This holds whatever the window's shape, and wherever its camera happens to be.
pub proof fn any_empty_sky_takes_what_a_laptops_does(text: Str, lens: Lens) {
  claim if typed(text, laptop, []) succeeds { typed(text, lens, []) succeeds }
}
