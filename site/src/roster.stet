// Which stroke each bird follows. Birds and strokes are known here only by their numbers.
import ./sharing { flock_size }
import ./vector { Vector }

pub type Duty = free | follows(stroke: Size)

// `crews` has the number of birds on each stroke.
pub type Roster { pub readonly duties: List<Duty>, pub readonly crews: List<Int> }
  // Every bird has exactly one duty, and no duty is to a stroke that has gone.
  claim @duties.size == flock_size
  claim every duty in @duties {
    if duty is :follows(stroke) { stroke < @crews.size }
  }
  // The crews are counted truly, and every other bird is free.
  claim every stroke in 0..@crews.size { @crews[stroke] == followers(@duties, stroke) }
  claim @crews.sum() + @duties.count(duty => duty is :free) == flock_size

pub spec fn followers(duties: [Duty], stroke: Int) -> Int {
  duties.count(duty => duty is :follows(followed) and followed == stroke)
}

// Every bird starts out free.
pub fn Roster.new(strokes: Size = 0) -> Roster {
  claim result.crews == List.filled(strokes, 0)
  claim every duty in result.duties { duty is :free }

  Roster { duties: List.filled(flock_size, Duty.free), crews: List.filled(strokes, 0) }
}

pub fn Roster.free_birds(self) -> Int {
  claim result == @duties.count(duty => duty is :free)

  flock_size - @crews.sum()
}

// The birds that follow a stroke.
pub fn Roster.crew_of(self, stroke: Size) -> List<Int> {
  claim every bird in result { 0 <= bird < flock_size and @duties[bird] == :follows(stroke) }

  var crew = List<Int>()
  for bird, duty in @duties {
    if duty is :follows(followed) and followed == stroke { crew.push(bird) }
  }

  crew
}

fn Roster.enlist(edit self, bird: Size, stroke: Size) {
  proved require bird < flock_size and @duties[bird] is :free and stroke < @crews.size
  claim @duties == (old @duties).with_item_at(bird, Duty.follows(stroke))
  claim @crews == (old @crews).with_item_at(stroke, (old @crews)[stroke] + 1)

  @duties[bird] = :follows(stroke)
  @crews[stroke] += 1
}

fn Roster.release(edit self, bird: Size) {
  proved require bird < flock_size

  if @duties[bird] is :follows(stroke) { @crews[stroke] -= 1 }
  @duties[bird] = :free
}

// The roster for a drawing that has changed. `heirs` has the new number of each old stroke that's
// still there. All of its birds stay with it, and the birds of one that has gone are set free.
pub fn Roster.carried_over(self, heirs: [Size?], strokes: Size) -> Roster {
  proved require every heir in heirs {
    if heir is some(now) { now < strokes }
  }

  claim result.crews.size == strokes
  claim every bird in 0..flock_size { result.duties[bird] == inherited(@duties[bird], heirs) }

  var next = Roster(strokes: strokes)
  for bird, duty in @duties {
    :follows(stroke) = duty else continue
    if heirs.get(stroke) is some(some(heir)) { next.enlist(bird, heir) }
  }

  next
}

// What becomes of a duty when the drawing changes.
pub spec fn inherited(duty: Duty, heirs: [Size?]) -> Duty {
  if duty is :follows(stroke) and heirs.get(stroke) is some(some(heir)) {
    :follows(heir)
  } else {
    :free
  }
}

// A bird can be spared if it's free, or if its stroke has more than its share.
pub fn Roster.can_spare(self, bird: Size, shares: [Int]) -> Bool {
  require bird < flock_size and shares.size == @crews.size

  :follows(stroke) = @duties[bird] else return true
  @crews[stroke] > shares[stroke]
}

// Of the birds that can be spared, puts the one that's nearest to an opening on that stroke, and
// returns its number.
pub fn Roster.recruit(
  edit self,
  stroke: Size,
  opening: Vector,
  positions: [Vector],
  shares: [Int],
) -> Size {
  proved require shares.size == @crews.size and shares.sum() <= flock_size
  proved require every share in shares { share >= 0 }
  proved require stroke < @crews.size and @crews[stroke] < shares[stroke]
  proved require positions.size == flock_size
  claim result < flock_size and (old self).can_spare(result, shares)
  claim every other in 0..flock_size {
    if (old self).can_spare(other, shares) {
      not (opening.distance_to(positions[other]) < opening.distance_to(positions[result]))
    }
  }

  claim @duties == (old @duties).with_item_at(result, Duty.follows(stroke))
  claim @crews.size == shares.size and @crews[stroke] == (old @crews)[stroke] + 1
  claim every other in 0..shares.size {
    other == stroke
      or @crews[other]
        == (old @crews)[other] - if (old @duties)[result] == :follows(other) { 1 } else { 0 }
  }

  var nearest = @first_spare(shares)
  var least = opening.distance_to(positions[nearest])
  for bird in 0..flock_size {
    invariant identical(least, opening.distance_to(positions[nearest]))
    invariant every other in 0..bird {
      if @can_spare(other, shares) { not (opening.distance_to(positions[other]) < least) }
    }

    if not @can_spare(bird, shares) { continue }
    distance = opening.distance_to(positions[bird])
    if distance < least { (nearest, least) = (bird, distance) }
  }

  @release(nearest)
  @enlist(nearest, stroke)
  nearest
}

fn Roster.first_spare(self, shares: [Int]) -> Size {
  proved require shares.size == @crews.size and shares.sum() <= flock_size
  proved require every share in shares { share >= 0 }
  proved require any stroke in 0..shares.size { @crews[stroke] < shares[stroke] }
  claim result < flock_size and @can_spare(result, shares)

  for bird in 0..flock_size {
    if @can_spare(bird, shares) { return bird }
  }

  panic("a stroke is only short of its share while some bird can be spared")
}

// Sets free the birds that a stroke has beyond its share.
pub fn Roster.release_extras(edit self, shares: [Int]) {
  proved require shares.size == @crews.size
  proved require every stroke in 0..shares.size { 0 <= shares[stroke] <= @crews[stroke] }
  claim @crews == shares
  claim every bird in 0..flock_size {
    @duties[bird] == (old @duties)[bird]
      or (@duties[bird] is :free and (old self).can_spare(bird, shares))
  }

  for bird in reverse 0..flock_size {
    invariant every stroke in 0..shares.size {
      shares[stroke] <= @crews[stroke] <= (old @crews)[stroke]
    }

    invariant every done in bird..flock_size {
      @duties[done] is :free or not @can_spare(done, shares)
    }

    if @can_spare(bird, shares) { @release(bird) }
  }
}
