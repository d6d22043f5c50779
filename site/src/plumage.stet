// How each bird looks from one frame to the next. None of this affects where it flies.
import ./flock { Flock }
import ./sharing { flock_size }
import ./skein { trait_of }
import ./vector { Vector }

// A wake joins this many of the places where a bird has been, which are this many seconds apart.
const wake_length = 7
const wake_interval = 0.05

// Birds that are tracing fly near, so they're large and bright. The others keep their distance, so
// that they don't muddle the picture. `wingspan` is in sky units, and `beat` counts wingbeats.
pub data Look { wingspan: F64, opacity: F64, beat: F64, wake: List<Vector> = [] }

pub type Plumage { pub readonly looks: List<Look>, since_wake: F64 = 0.0 }
  claim @looks.size == flock_size

// Birds start at their proper size, and fade in.
pub fn Plumage.new(flock: Flock) -> Plumage {
  Plumage {
    looks: List.filled_by(flock.birds.size, bird => {
      Look { wingspan: aim_of(flock, bird).0, opacity: 0.0, beat: trait_of(bird, 5) }
    }),
  }
}

pub fn Plumage.update(edit self, flock: Flock, seconds: F64) {
  @since_wake += seconds
  is_wake_due = @since_wake >= wake_interval
  if is_wake_due { @since_wake = 0.0 }
  ease = 1.0 - (-9.0 * seconds).exp()
  for i, bird in flock.birds {
    edit look = @looks[i]
    (wingspan, opacity) = aim_of(flock, i)
    look.wingspan += (wingspan - look.wingspan) * ease
    look.opacity += (opacity - look.opacity) * ease
    look.beat += seconds * (1.7 + trait_of(i, 6) * 0.8 + bird.speed / 260.0)
    if flock.activity_of(i) is not :tracing {
      look.wake.clear()
    } else if is_wake_due {
      if look.wake.size == wake_length { _ = look.wake.remove(0) }
      look.wake.push(bird.position)
    }
  }
}

// The wingspan and the opacity that a bird is easing toward.
fn aim_of(flock: Flock, bird: Size) -> (F64, F64) {
  match flock.activity_of(bird) {
    :passing if flock.chart.courses.is_empty() =>
      (passing_wingspan(bird), 0.35 + 0.6 * nearness(bird))
    :passing => (passing_wingspan(bird) * 0.55, 0.22 + 0.25 * nearness(bird))
    :arriving => (19.0, 0.85)
    :returning => (11.0 * flock.boldness_of(bird), 0.32)
    // Slow birds are in a tight spot, where long wings would blur the detail.
    :tracing => {
      roomy = (8.0 + flock.birds[bird].speed * 0.18).clamp(13.0, 24.0)
      wingspan = max(roomy * flock.boldness_of(bird), 10.0)
      (wingspan * (0.8 + 0.4 * trait_of(bird, 9)), 1.0)
    }
  }
}

fn passing_wingspan(bird: Int) -> F64 { 9.0 + 19.0 * nearness(bird) }

// Most of the passing flock is far off, and a few birds are close.
fn nearness(bird: Int) -> F64 { trait_of(bird, 7).powi(3) }
