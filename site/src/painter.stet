// Paints the birds on a canvas that covers the window.
import browser
import ./flock { Flock }
import ./guide { Guide }
import ./lens { Lens }
import ./migration { Drawing }
import ./plumage { Plumage }
import ./scene { Scene }
import ./sprites { paint_sprites, poses, sprite_size }
import ./vector { Vector }

pub type Painter { pen: CanvasRenderingContext2D, sprites: OffscreenCanvas, guide: Guide }

// The canvas's pixels to a sky unit, and the pixel at which the sky's zero falls.
pub data Projection { scale: F64, origin: Vector }

// `corner` is where the paper begins in the window, and `density` is the canvas's pixels to one of
// the window's.
pub fn Projection.new(lens: Lens, corner: Vector, density: F64) -> Projection {
  Projection { scale: lens.scale * density, origin: (corner + lens.to_pixel(Vector {})) * density }
}

pub fn Painter.new(pen: CanvasRenderingContext2D) -> Painter {
  Painter { pen, sprites: paint_sprites(), guide: Guide() }
}

// `is_settled` says that none of the strokes is under the pen.
pub fn Painter.paint(
  edit self,
  scene: Scene,
  strokes: Drawing,
  projection: Projection,
  is_settled: Bool = false,
) {
  @pen.reset_transform()
  @pen.clear_rect(0, 0, @pen.canvas.width, @pen.canvas.height)
  @pen.line_cap = :round
  @pen.line_join = :round
  if scene.guide > 0.0 {
    @guide.paint(@pen, strokes, scene.guide, scene.camera.placement, projection, is_settled)
  }

  @paint_wakes(scene.flock, scene.plumage, projection)
  @paint_birds(scene.flock, scene.plumage, projection)
  @pen.global_alpha = 1
}

// Each wake reaches about to the bird behind, which joins a row of birds into a line.
fn Painter.paint_wakes(self, flock: Flock, plumage: Plumage, projection: Projection) {
  Projection { scale, origin } = projection
  @pen.set_transform(scale, 0, 0, scale, origin.x, origin.y)
  @pen.begin_path()
  for i, look in plumage.looks {
    if look.wake.is_empty() { continue }
    @pen.move_to(flock.birds[i].position.x, flock.birds[i].position.y)
    for place in reverse look.wake { @pen.line_to(place.x, place.y) }
  }

  @pen.stroke_style = "rgb(255 240 220 / 0.26)"

  // In a small window, a wake would otherwise be too thin to see.
  @pen.line_width = max(2.0, 2.0 / scale)
  @pen.stroke()
}

fn Painter.paint_birds(self, flock: Flock, plumage: Plumage, projection: Projection) {
  @pen.image_smoothing_quality = :medium
  for i, bird in flock.birds {
    look = plumage.looks[i]
    at = projection.origin + bird.position * projection.scale
    along = bird.heading * (look.wingspan * projection.scale)
    pose = (look.beat.floor_mod(1.0) * F64(poses)).floor()
    @pen.global_alpha = look.opacity
    @pen.set_transform(along.x, along.y, -along.y, along.x, at.x, at.y)
    @pen.draw_image(@sprites, pose * sprite_size, 0, sprite_size, sprite_size, -0.5, -0.5, 1, 1)
  }
}
