// Keeps a stroke's birds evenly spread round its lap. Phases here run from zero to the lap's time.

// A bird that's out of place flies at most this much faster or slower, as a part of its usual pace.
const max_hurry = 0.55

// The phases at which this many more birds should join, so as to fill the widest gaps.
pub fn openings(taken: [F64], lap_time: F64, count: Size) -> List<F64> {
  claim result.size == count

  if taken.is_empty() {
    return List.filled_by(count, i => lap_time * F64(i) / F64(count))
  }

  starts = taken.sorted_by(phase => phase.ordered_bits())
  widths =
    List.filled_by(starts.size, i => (starts.get(i + 1) else starts[0] + lap_time) - starts[i])

  // Each newcomer picks the gap that would leave it the most room, and takes the next seat there.
  var guests = List.filled(starts.size, 0.0), seats = List<(Int, F64)>()
  for _ in 0..count {
    gap = roomiest(widths, guests)
    guests[gap] += 1.0
    seats.push((gap, guests[gap]))
  }

  seats.map(
    ((gap, seat)) => (starts[gap] + widths[gap] * seat / (guests[gap] + 1.0)).floor_mod(lap_time)
  )
}

fn roomiest(widths: [F64], guests: [F64]) -> Int {
  var best = 0
  for gap in 1..widths.size {
    if widths[gap] / (guests[gap] + 1.0) > widths[best] / (guests[best] + 1.0) { best = gap }
  }

  best
}

// How fast each bird should go to even out the gaps, where 1 is the usual pace. The phases have to
// be in order.
pub fn paces(phases: [F64], lap_time: F64) -> List<F64> {
  claim result.size == phases.size

  gap = lap_time / F64(phases.size)
  leads = List.filled_by(phases.size, i => phases[i] - gap * F64(i))
  var usual_lead = 0.0
  for lead in leads { usual_lead += lead / F64(leads.size) }
  leads.map(lead => 1.0 + (2.0 * (usual_lead - lead)).clamp(-max_hurry, max_hurry))
}
