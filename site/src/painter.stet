// Paints the birds on a canvas that covers the window.
import browser
import ./flock { Flock }
import ./plumage { Plumage }
import ./projection { Projection }
import ./sprites { paint_sprites, poses, sprite_size }

pub type Painter { pen: CanvasRenderingContext2D, sprites: OffscreenCanvas }

pub fn Painter.on(canvas: HTMLCanvasElement) -> Painter? {
  Painter { pen: try canvas.get_context("2d"), sprites: paint_sprites() }
}

pub fn Painter.wipe(self) {
  @pen.reset_transform()
  @pen.clear_rect(0, 0, @pen.canvas.width, @pen.canvas.height)
}

pub fn Painter.paint(self, flock: Flock, plumage: Plumage, projection: Projection) {
  @paint_wakes(flock, plumage, projection)
  @paint_birds(flock, plumage, projection)
  @pen.global_alpha = 1
}

// Each wake reaches about to the bird behind, which joins a row of birds into a line.
fn Painter.paint_wakes(self, flock: Flock, plumage: Plumage, projection: Projection) {
  Projection { scale, origin, .. } = projection
  @pen.set_transform(scale, 0, 0, scale, origin.x, origin.y)
  @pen.begin_path()
  for i, look in plumage.looks {
    if look.wake.is_empty() { continue }
    @pen.move_to(flock.birds[i].position.x, flock.birds[i].position.y)
    for place in reverse look.wake { @pen.line_to(place.x, place.y) }
  }

  @pen.stroke_style = "rgb(255 240 220 / 0.26)"
  @pen.line_cap = :round
  @pen.line_join = :round

  // In a small window, a wake would otherwise be too thin to see.
  @pen.line_width = max(2.0, 2.0 / scale)
  @pen.stroke()
}

fn Painter.paint_birds(self, flock: Flock, plumage: Plumage, projection: Projection) {
  @pen.image_smoothing_quality = :medium
  for i, bird in flock.birds {
    look = plumage.looks[i]
    at = projection.origin + bird.position * projection.scale
    along = bird.heading * (look.wingspan * projection.scale)
    pose = (look.beat.floor_mod(1.0) * F64(poses)).floor()
    @pen.global_alpha = look.opacity
    @pen.set_transform(along.x, along.y, -along.y, along.x, at.x, at.y)
    @pen.draw_image(@sprites, pose * sprite_size, 0, sprite_size, sprite_size, -0.5, -0.5, 1, 1)
  }
}
