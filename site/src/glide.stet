// How the view moves from one frame to the next. It carries every bird with it, so it has a speed
// limit too.
import ./lens { Lens }
import ./vector { Vector, limited }

// In a second, the view pans by at most this many times the way from its middle to its edge, and
// zooms by at most this many times its scale.
const max_glide = 1.5

// The lens a frame later, having eased toward its aim.
pub fn glided(lens: Lens, aim: Lens, seconds: F64, may_zoom_in: Bool = true) -> Lens {
  claim is_glide(lens, result, seconds)
  claim identical(result.paper_size, lens.paper_size)
  claim if not may_zoom_in and 0.0 <= seconds <= 0.1 { not (0.0 < lens.scale < result.scale) }

  ease = 1.0 - (-3.0 * seconds).exp()
  pan = (aim.middle - lens.middle) * ease
  zoom = (aim.scale - lens.scale) * ease
  next = Lens {
    paper_size: lens.paper_size,
    middle: Vector {
      x: panned(lens.middle.x, pan.x, lens.scale, lens.paper_size.x, seconds),
      y: panned(lens.middle.y, pan.y, lens.scale, lens.paper_size.y, seconds),
    },
    scale: zoomed(lens.scale, if may_zoom_in { zoom } else { min(zoom, 0.0) }, seconds),
  }

  proof small_step_keeps_pace(
    lens.middle.x, next.middle.x, lens.scale, next.scale, lens.paper_size.x, seconds,
  )
  proof small_step_keeps_pace(
    lens.middle.y, next.middle.y, lens.scale, next.scale, lens.paper_size.y, seconds,
  )
  next
}

fn panned(middle: F64, wish: F64, scale: F64, width: F64, seconds: F64) -> F64 {
  claim if is_ordinary(middle, scale, width, seconds) {
    is_small_pan(middle, result, scale, width, seconds)
  }

  middle + limited(wish, max_glide * seconds * width * 0.5 / scale)
}

fn zoomed(scale: F64, wish: F64, seconds: F64) -> F64 {
  claim if is_ordinary(0.0, scale, 1.0, seconds) { is_small_zoom(scale, result, seconds) }

  scale + limited(wish, max_glide * seconds * scale)
}

// Whether a change of lens moves nothing that's on the paper faster than 1.7 papers a second,
// across or down. This says nothing of a frame in which the window is resized.
pub spec fn is_glide(before: Lens, after: Lens, seconds: F64) -> Bool {
  if identical(after.paper_size, before.paper_size)
      and is_ordinary(before.middle.x, before.scale, before.paper_size.x, seconds)
      and is_ordinary(before.middle.y, before.scale, before.paper_size.y, seconds) {
    every place: Vector {
      (from, to) = (before.to_pixel(place), after.to_pixel(place))
      keeps_pace(place.x, from.x, to.x, before.paper_size.x, seconds)
        and keeps_pace(place.y, from.y, to.y, before.paper_size.y, seconds)
    }
  }
}

spec fn keeps_pace(place: F64, from: F64, to: F64, width: F64, seconds: F64) -> Bool {
  if place.abs() <= 1e6 and 0.0 <= from <= width {
    (to - from).abs() <= 1.7 * seconds * width + 0.01
  }
}

// These limits are far beyond any screen and any drawing. No frame is longer.
spec fn is_ordinary(middle: F64, scale: F64, width: F64, seconds: F64) -> Bool {
  middle.abs() <= 1e5 and 1e-3 <= scale <= 1e3 and 1.0 <= width <= 1e5 and 0.0 <= seconds <= 0.1
}

spec fn is_small_pan(from: F64, to: F64, scale: F64, width: F64, seconds: F64) -> Bool {
  to.abs() <= 1e7 and ((to - from) * scale).abs() <= 0.751 * seconds * width + 1e-5
}

spec fn is_small_zoom(from: F64, to: F64, seconds: F64) -> Bool {
  0.0 <= to <= 2e3 and (to - from).abs() <= (1.501 * seconds + 1e-12) * from
}

// Along one axis, a place on the paper moves by the pan, and by the zoom times its distance from
// the middle, which is at most half the paper.
proof fn small_step_keeps_pace(
  middle: F64,
  next_middle: F64,
  scale: F64,
  next_scale: F64,
  width: F64,
  seconds: F64,
) {
  claim every place: F64 {
    if is_ordinary(middle, scale, width, seconds)
        and is_small_pan(middle, next_middle, scale, width, seconds)
        and is_small_zoom(scale, next_scale, seconds) {
      keeps_pace(
        place,
        (place - middle) * scale + width * 0.5,
        (place - next_middle) * next_scale + width * 0.5,
        width,
        seconds,
      )
    }
  } by {
    prove ((place - middle) * scale).abs() <= 0.501 * width
    prove ((place - middle) * (next_scale - scale)).abs() <= 0.76 * seconds * width + 1e-3 by {
      product_is_small(
        place - middle,
        next_scale - scale,
        scale,
        1.501 * seconds + 1e-12,
        0.501 * width,
      )
    }

    prove next_scale <= 1.151 * scale
    prove ((next_middle - middle) * next_scale).abs() <= 0.87 * seconds * width + 1e-3
  }
}

proof fn product_is_small(offset: F64, zoom: F64, scale: F64, part: F64, most: F64) {
  require offset.abs() <= 2e6, 1e-3 <= scale <= 1e3, 0.0 <= part <= 1.0, 0.0 <= most <= 1e5
  require zoom.abs() <= part * scale, (offset * scale).abs() <= most
  claim (offset * zoom).abs() <= part * most + 1e-4

  prove offset.abs() * scale <= most + 1e-6 by { cases offset >= 0.0 }
  prove offset.abs() * zoom.abs() <= offset.abs() * scale * part + 1e-5
}
