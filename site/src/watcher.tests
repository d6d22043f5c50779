// Runs a scene for the tests that have no page.
import ./migration { Drawing }
import ./scene { Scene }

// Strokes keep their tags, as they do when they're only moved, resized or added to.
pub fn watch(edit scene: Scene, seconds: Int, drawing: Drawing, pace: F64 = 1.0) {
  tags = List.filled_by(drawing.size, i => i)
  paper_size = copy scene.camera.flock_lens.paper_size
  for _ in 0..seconds * 10 {
    scene.advance(0.1, drawing, paper_size, pace: pace, tags: tags)
  }
}
