// Pictures of an Arctic tern from above, facing right, at each stage of a wingbeat.
import browser
import math { tau }
import ./resets

pub const poses = 16

// Each picture is a square of this many pixels, which the wings span when they're spread.
pub const sprite_size = 64.0

// The pictures, side by side.
pub fn paint_sprites() -> OffscreenCanvas {
  strip = OffscreenCanvas(poses * 64, 64)
  strip.on_contextrestored(_ => resets.note())
  pen = strip.get_context("2d") else return strip
  for pose in 0..poses {
    half = sprite_size / 2.0
    pen.set_transform(half * 0.94, 0, 0, half * 0.94, sprite_size * F64(pose) + half, half)
    for side in [-1.0, 1.0] { paint_wing(pen, side, tau * F64(pose) / F64(poses)) }
    paint_body(pen)
  }

  strip
}

// A wing looks shorter at the top and bottom of its beat, and sweeps back on the way up.
fn paint_wing(pen: OffscreenCanvasRenderingContext2D, side: F64, beat: F64) {
  span = side * (0.78 + 0.22 * beat.cos())
  sweep = 0.13 * beat.sin()
  pen.fill_style = "#eef4fb"
  pen.begin_path()
  pen.move_to(0.24, 0)
  pen.quadratic_curve_to(0.26, 0.2 * span, 0.33 + sweep * 0.4, 0.38 * span)
  pen.quadratic_curve_to(0.24 + sweep * 0.6, 0.72 * span, -0.3 + sweep, span)
  pen.quadratic_curve_to(-0.02 + sweep * 0.6, 0.62 * span, 0.02 + sweep * 0.4, 0.38 * span)
  pen.quadratic_curve_to(-0.04, 0.2 * span, -0.1, 0)
  pen.fill()
}

// A white body with two long tail streamers, a dark cap and a red bill.
fn paint_body(pen: OffscreenCanvasRenderingContext2D) {
  pen.fill_style = "#ff5a47"
  pen.begin_path()
  pen.move_to(0.54, -0.055)
  pen.line_to(0.82, 0)
  pen.line_to(0.54, 0.055)
  pen.fill()

  pen.fill_style = "#fff"
  pen.begin_path()
  pen.move_to(0.6, 0)
  pen.bezier_curve_to(0.56, 0.15, 0.1, 0.15, -0.28, 0.07)
  pen.line_to(-0.95, 0.22)
  pen.quadratic_curve_to(-0.1, 0, -0.95, -0.22)
  pen.line_to(-0.28, -0.07)
  pen.bezier_curve_to(0.1, -0.15, 0.56, -0.15, 0.6, 0)
  pen.fill()

  pen.fill_style = "#141a26"
  pen.begin_path()
  pen.ellipse(0.49, 0, 0.1, 0.06, 0, 0, tau)
  pen.fill()
}
