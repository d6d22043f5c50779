// Where the free birds fly. They keep to a long ribbon that sweeps across the sky, turns just out
// of sight, and passes again.
import math { tau }
import ./vector { Vector }

// The part of the sky that the ribbon sweeps, as its middle and how far it goes to either side.
pub data Airspace { middle: Vector = Vector {}, extent: Vector = Vector { x: 640.0, y: 300.0 } }

// The ribbon goes round once in this many seconds, and covers this much of the way at a time.
const circuit_time = 34.0
const ribbon_length = 0.56

// Where a bird belongs while it's free, this many seconds after the page opened.
pub fn place_in_skein(bird: Int, clock: F64, airspace: Airspace) -> Vector {
  rank = trait_of(bird, 1)
  angle = tau * (clock / circuit_time + 0.24 - rank * ribbon_length)
  spine = Vector {
    x: 1.12 * angle.sin(),
    y: 0.5 * (2.0 * angle + 0.6).sin() + 0.2 * (3.0 * angle + clock * 0.11).cos(),
  }

  // The ribbon swells and narrows along its length, and each bird drifts about in it.
  girth = 0.2 + 0.13 * (rank * 13.0 + clock * 0.3).sin()
  drift = Vector.at_angle(tau * trait_of(bird, 2) + clock * (trait_of(bird, 3) - 0.5) * 0.7)
  offset = drift * (girth * trait_of(bird, 4).sqrt())
  airspace.middle + Vector {
    x: (spine.x + offset.x * 0.4) * airspace.extent.x,
    y: (spine.y + offset.y) * airspace.extent.y,
  }
}

// A number from 0 to 1 that looks random, but is always the same for one bird and one trait.
pub fn trait_of(bird: Int, which: Int) -> F64 {
  noise = (F64(bird) * 12.9898 + F64(which) * 78.233).sin() * 43758.5453
  noise - noise.floor()
}
