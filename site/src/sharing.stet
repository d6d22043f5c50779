// How many birds each stroke gets.

pub const flock_size = 600

// A sky holds fewer strokes than there are birds, so that none has to go without.
pub const max_strokes = 150

// How hard a stroke is to trace, in milliseconds of a bird's flight.
pub type Effort = Int where 1 <= it <= 1_000_000_000

// A stroke has all the birds that it needs once each of them has no more than this to cover.
pub const effort_per_bird = 180

// Every stroke starts with one bird. Each further bird goes to the stroke whose birds are spread
// thinnest, until they all have enough or the flock runs out. This is Adams's method, from
// parliaments, so one stroke growing never shuffles birds among the others.
pub fn share_out(efforts: [Effort]) -> List<Int> {
  proved require efforts.size <= max_strokes

  claim result.size == efforts.size
  claim every share in result { share >= 1 }
  claim result.sum() <= flock_size

  // Moving a bird would leave its stroke at least as thin as the one that it went to help.
  claim every i in 0..efforts.size {
    every j in 0..efforts.size { efforts[i] * (result[j] - 1) <= efforts[j] * result[i] }
  }

  // No stroke has a bird more than it needs, and none goes short while a bird is free.
  claim every i in 0..efforts.size { (result[i] - 1) * effort_per_bird < efforts[i] }
  claim result.sum() == flock_size
    or every i in 0..efforts.size { efforts[i] <= result[i] * effort_per_bird }

  var shares = List.filled(efforts.size, 1)
  if efforts.is_empty() { return shares }
  for _ in efforts.size..flock_size {
    neediest = thinnest(efforts, shares)
    if efforts[neediest] <= shares[neediest] * effort_per_bird { break }
    shares[neediest] += 1
  }

  shares
}

// The stroke with the most effort for each of its birds.
fn thinnest(efforts: [Effort], shares: [Int]) -> Int {
  proved require efforts.size == shares.size and shares.size > 0
  proved require every share in shares { share >= 1 }
  claim 0 <= result < shares.size
  claim every i in 0..shares.size { efforts[i] * shares[result] <= efforts[result] * shares[i] }

  var found = 0
  for at in 1..shares.size {
    if efforts[at] * shares[found] > efforts[found] * shares[at] { found = at }
  }

  found
}

// The harm to rule out is a hard stroke that's left with fewer birds than an easy one.
pub proof fn harder_strokes_get_no_fewer(efforts: [Effort], hard: Size, easy: Size) {
  require efforts.size <= max_strokes and hard < efforts.size and easy < efforts.size
  require efforts[hard] > efforts[easy]
  claim share_out(efforts)[hard] >= share_out(efforts)[easy]
}
