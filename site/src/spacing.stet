// Keeps a stroke's birds evenly spread round its lap. Phases here run from zero to the lap's time.

// A bird that's out of place flies at most this much faster or slower, as a part of its usual pace.
const max_hurry = 0.55

// One that's more than this many seconds out of place would take too long to get there that way.
const max_lag = 1.0

// The phases at which this many more birds should join, so as to fill the widest gaps.
pub fn openings(taken: [F64], lap_time: F64, count: Size) -> List<F64> {
  claim result.size == count

  if taken.is_empty() {
    return List.filled_by(count, i => lap_time * F64(i) / F64(count))
  }

  starts = taken.sorted_by(phase => phase.ordered_bits())
  widths =
    List.filled_by(starts.size, i => (starts.get(i + 1) else starts[0] + lap_time) - starts[i])

  // Each newcomer picks the gap that would leave it the most room, and takes the next seat there.
  var guests = List.filled(starts.size, 0.0), seats = List<(Int, F64)>()
  for _ in 0..count {
    gap = roomiest(widths, guests)
    guests[gap] += 1.0
    seats.push((gap, guests[gap]))
  }

  seats.map(
    ((gap, seat)) => (starts[gap] + widths[gap] * seat / (guests[gap] + 1.0)).floor_mod(lap_time)
  )
}

fn roomiest(widths: [F64], guests: [F64]) -> Int {
  var best = 0
  for gap in 1..widths.size {
    if widths[gap] / (guests[gap] + 1.0) > widths[best] / (guests[best] + 1.0) { best = gap }
  }

  best
}

// The same birds' phases, each near enough to an even spread for `paces` to do the rest. Most keep
// theirs, so that the stroke can still be read, and a few cut across from the crowds to the holes.
pub fn evened(phases: [F64], lap_time: F64) -> List<F64> {
  claim result.size == phases.size

  in_order =
    List.filled_by(phases.size, bird => bird).sorted_by(bird => phases[bird].ordered_bits())
  var next = phases.list(), waiting = 0, crowded_out = List<Int>(), holes = List<F64>()
  for done, spot in even_spread(in_order.map(bird => phases[bird]), lap_time) {
    invariant 0 <= waiting <= phases.size and holes.size + waiting == done + crowded_out.size
    invariant every bird in crowded_out { 0 <= bird < phases.size }

    while in_order.get(waiting) is some(bird) and phases[bird] < spot - max_lag {
      crowded_out.push(bird)
      waiting += 1
    }

    if in_order.get(waiting) is some(bird) and phases[bird] <= spot + max_lag {
      waiting += 1
    } else {
      holes.push(spot.floor_mod(lap_time))
    }
  }

  for i, bird in crowded_out + in_order[waiting..] { next[bird] = holes[i] }
  next
}

// How fast each bird should go to even out the gaps, where 1 is the usual pace. The phases have to
// be in order.
pub fn paces(phases: [F64], lap_time: F64) -> List<F64> {
  claim result.size == phases.size

  spots = even_spread(phases, lap_time)
  List.filled_by(
    phases.size,
    i => 1.0 + (2.0 * (spots[i] - phases[i])).clamp(-max_hurry, max_hurry),
  )
}

// The evenly spaced phases that are nearest to these, which have to be in order. They aren't
// wrapped round the lap.
fn even_spread(phases: [F64], lap_time: F64) -> List<F64> {
  claim result.size == phases.size

  gap = lap_time / F64(phases.size)
  var first = 0.0
  for i, phase in phases { first += (phase - gap * F64(i)) / F64(phases.size) }
  List.filled_by(phases.size, i => first + gap * F64(i))
}
