// Which stroke each bird follows. Birds and strokes are known here only by their numbers.
import ./sharing { flock_size }
import ./vector { Vector }

pub type Duty = free | follows(stroke: Size)

// `crews` has the number of birds on each stroke.
pub type Roster { pub readonly duties: List<Duty>, pub readonly crews: List<Int> }
  // Every bird has exactly one duty, and no duty is to a stroke that has gone.
  claim @duties.size == flock_size
  claim every duty in @duties {
    if duty is :follows(stroke) { stroke < @crews.size }
  }
  // The crews are counted truly, and every other bird is free.
  claim every stroke in 0..@crews.size { @crews[stroke] == followers(@duties, stroke) }
  claim @crews.sum() + @duties.count(duty => duty is :free) == flock_size

pub spec fn followers(duties: [Duty], stroke: Int) -> Int {
  duties.count(duty => duty is :follows(followed) and followed == stroke)
}

// Every bird starts out free.
pub fn Roster.new(strokes: Size = 0) -> Roster {
  claim result.crews == List.filled(strokes, 0)
  claim every duty in result.duties { duty is :free }

  Roster { duties: List.filled(flock_size, Duty.free), crews: List.filled(strokes, 0) }
}

pub fn Roster.free_birds(self) -> Int {
  claim result == @duties.count(duty => duty is :free)

  flock_size - @crews.sum()
}

fn Roster.enlist(edit self, bird: Size, stroke: Size) {
  proved require bird < flock_size and @duties[bird] is :free and stroke < @crews.size
  claim @duties == (old @duties).with_item_at(bird, Duty.follows(stroke))
  claim @crews == (old @crews).with_item_at(stroke, (old @crews)[stroke] + 1)

  @duties[bird] = :follows(stroke)
  @crews[stroke] += 1
}

// The roster for a drawing that has changed. `heirs` has the new number of each old stroke that's
// still there. Its birds stay with it, as many as its share allows, and the others are set free.
pub fn Roster.carried_over(self, heirs: [Size?], shares: [Int]) -> Roster {
  proved require every share in shares { share >= 0 }
  claim result.crews.size == shares.size
  claim every stroke in 0..shares.size { result.crews[stroke] <= shares[stroke] }

  // No bird is moved to another stroke, or taken on.
  claim every bird in 0..flock_size {
    if result.duties[bird] is :follows(stroke) { inherited(@duties[bird], heirs) == stroke }
  }

  // A bird only leaves a stroke that's still there if that has its whole share without it.
  claim every bird in 0..flock_size {
    if inherited(@duties[bird], heirs) is some(heir) and heir < shares.size {
      result.duties[bird] == :follows(heir) or result.crews[heir] == shares[heir]
    }
  }

  var next = Roster(strokes: shares.size)
  for bird, duty in @duties {
    :follows(stroke) = duty else continue
    some(some(heir)) = heirs.get(stroke) else continue
    if heir < shares.size and next.crews[heir] < shares[heir] { next.enlist(bird, heir) }
  }

  next
}

// The new number of the stroke that a duty was to, if that's still there.
pub spec fn inherited(duty: Duty, heirs: [Size?]) -> Size? {
  if duty is :follows(stroke) and stroke < heirs.size { heirs[stroke] } else { none }
}

// Puts the free bird that's nearest to an opening on that stroke, and returns its number.
pub fn Roster.recruit(edit self, stroke: Size, opening: Vector, positions: [Vector]) -> Size {
  proved require stroke < @crews.size and @crews.sum() < flock_size
  proved require positions.size == flock_size
  claim result < flock_size and (old @duties)[result] is :free
  claim every other in 0..flock_size {
    if (old @duties)[other] is :free {
      not (opening.distance_to(positions[other]) < opening.distance_to(positions[result]))
    }
  }

  claim @duties == (old @duties).with_item_at(result, Duty.follows(stroke))
  claim @crews == (old @crews).with_item_at(stroke, (old @crews)[stroke] + 1)

  var nearest = @duties.find(:free) else panic("the crews don't add up to the flock")
  var least = opening.distance_to(positions[nearest])
  for bird, duty in @duties {
    invariant identical(least, opening.distance_to(positions[nearest]))
    invariant every other in 0..bird {
      if @duties[other] is :free { not (opening.distance_to(positions[other]) < least) }
    }

    if duty is not :free { continue }
    distance = opening.distance_to(positions[bird])
    if distance < least { (nearest, least) = (bird, distance) }
  }

  @enlist(nearest, stroke)
  nearest
}
