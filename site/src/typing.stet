// Decides whether a sky takes typed words, and which window they're set to suit.
import ./clearance { are_apart }
import ./lens { Lens }
import ./lettering { DoesNotFit, Unspellable, lettering }
import ./migration { Migration, Remedy }
import ./places { Place }
import ./sharing { max_strokes }
import ./stroke { Stroke }
import ./vector { Vector }

// For a window that's 1280 by 800.
const laptop_lens = Lens(Vector { x: 1280.0, y: 600.0 })

// Words that don't fit are `too_long` if they wouldn't fit an empty sky either.
pub type Refusal = unspellable(Unspellable) | too_long | needs_own_sky(Remedy)

// The strokes that some words add to a migration's stop, which is being seen through this lens.
pub fn typed(text: Str, lens: Lens, migration: Migration) -> List<Stroke> fails Refusal {
  spec drawn = migration.stop().strokes
  spec has_spare_stop = migration.stops.size < Place.all.size
  spec has_empty_stop = any stop in migration.stops { stop.strokes.is_empty() }

  // Words that fit what's in view are set there.
  claim if lettering(text, lens.in_view(), drawn) returns set_here {
    succeeds and result == set_here
  }

  // An empty sky takes all that a laptop's does, whatever its shape and wherever its camera is.
  claim if drawn.is_empty() and lettering(text, laptop_lens.in_view(), []) returns on_laptop {
    succeeds and (result == on_laptop or lettering(text, lens.in_view(), drawn) succeeds)
  }

  // Words never land on a drawing, whichever window they're set to suit.
  claim if succeeds { are_apart(result, drawn) }

  // The stop can hold what's returned, so there's no other refusal to explain.
  claim if succeeds { drawn.size + result.size <= max_strokes }

  // Another sky is suggested just when this one has a drawing and an empty one would do. That's a
  // new stop if there's one to spare, or else one that's empty, and only then this one, cleared.
  spec needs_own_sky = not drawn.is_empty() and suits_empty_sky(text, lens.paper_size)
  claim if fails :needs_own_sky(:add_a_stop) { needs_own_sky and has_spare_stop }
  claim if fails :needs_own_sky(:use_an_empty_stop) {
    needs_own_sky and not has_spare_stop and has_empty_stop
  }

  claim if fails :needs_own_sky(:give_up_strokes) {
    needs_own_sky and not has_spare_stop and not has_empty_stop
  }

  claim if lettering(text, lens.in_view(), drawn) fails DoesNotFit {} and needs_own_sky {
    if has_spare_stop {
      fails :needs_own_sky(:add_a_stop)
    } else if has_empty_stop {
      fails :needs_own_sky(:use_an_empty_stop)
    } else {
      fails :needs_own_sky(:give_up_strokes)
    }
  }

  // Whoever takes that advice isn't refused again, wherever the camera is by then.
  claim if drawn.is_empty() and suits_empty_sky(text, lens.paper_size) { succeeds }

  drawing = migration.stop().strokes
  lettering(text, lens.in_view(), drawing) catch failure {
    if failure is Unspellable(reason) { fail Refusal.unspellable(reason) }
    alone = on_empty_sky(text, lens.paper_size) else fail Refusal.too_long
    if not drawing.is_empty() { fail Refusal.needs_own_sky(migration.remedy()) }
    alone
  }
}

// The camera draws back to show a laptop's lettering, as it would if that had come in a link. A
// window that's wider than a laptop's may take more, once its camera has settled.
fn on_empty_sky(text: Str, paper_size: Vector) -> List<Stroke>? {
  lettering(text, laptop_lens.in_view(), []) catch _ {
    lettering(text, Lens(paper_size).in_view(), []) catch _ { return none }
  }
}

spec fn suits_empty_sky(text: Str, paper_size: Vector) -> Bool {
  lettering(text, laptop_lens.in_view(), []) succeeds
    or lettering(text, Lens(paper_size).in_view(), []) succeeds
}
