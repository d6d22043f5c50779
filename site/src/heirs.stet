// Finds the strokes of one drawing again in the next, so that their birds can stay with them.
import ./stroke { Stroke }

// A drawing with each stroke that `moves` has a new number for put as it is in the next drawing,
// where it can then be found like any other.
pub fn as_moved(before: [Stroke], moves: [Size?], after: [Stroke]) -> List<Stroke> {
  claim result.size == before.size
  claim every was in 0..before.size {
    if moves.get(was) is some(some(now)) and now < after.size {
      result[was] == after[now]
    } else {
      result[was] == before[was]
    }
  }

  List.filled_by(before.size, was => {
    some(some(now)) = moves.get(was) else return before[was]
    after.get(now) else before[was]
  })
}

// Whether stroke number `was` of one drawing is stroke number `now` of the next. Either it's the
// same, or it's the last one, and the pen has made a new stroke of it from the same first point.
pub spec fn lives_on(before: [Stroke], was: Int, after: [Stroke], now: Int) -> Bool {
  if not (0 <= was < before.size and 0 <= now < after.size) { return false }
  if after.has(before[was]) { return after[now] == before[was] }
  now == was
    and was == before.size - 1
    and after[now].points[0] == before[was].points[0]
    and not before.has(after[now])
}

// The number that a stroke has in the next drawing, or none if it has gone.
pub fn heir_of(before: [Stroke], was: Size, after: [Stroke]) -> Size? {
  proved require was < before.size
  claim if result is some(now) { lives_on(before, was, after, now) }
  claim if after.get(was) == before[was] { result == was }
  claim if result is none {
    every now in 0..after.size { not lives_on(before, was, after, now) }
  }

  if after.get(was) == before[was] { return was }
  if after.find(before[was]) is some(now) { return now }
  grown = try after.get(was)
  is_under_pen = was == before.size - 1 and grown.points[0] == before[was].points[0]
  if is_under_pen and not before.has(grown) { was } else { none }
}
