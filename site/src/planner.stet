// Decides when the flock takes up a drawing that has changed, and which of its strokes were moved.
import ./flock { Flock }
import ./migration { Drawing }

// Sharing out the flock takes a while, so a stroke that's growing isn't followed on every frame.
pub const replanning_interval = 0.08

// `tags` are those of the drawing that the flock was last given.
pub type Planner { pub readonly since_planning: F64 = replanning_interval, tags: List<Int> = [] }
  claim @since_planning >= 0.0

pub fn Planner.new() -> Planner { Planner {} }

// No stroke of the next drawing will be taken for one of the last that has moved.
pub fn Planner.forget_tags(edit self) { @tags = [] }

// Goes on by some seconds of flight. A stroke that keeps its tag keeps its birds.
pub fn Planner.advance(
  edit self,
  edit flock: Flock,
  seconds: F64,
  drawing: Drawing,
  tags: [Int],
  is_draft: Bool,
) {
  proved require 0.001 <= seconds <= 0.1

  @since_planning += seconds
  prove @since_planning >= 0.0
  if @since_planning < replanning_interval { return }
  has_lifted = flock.chart.is_draft and not is_draft
  if has_lifted or not flock.is_following(drawing) {
    flock.follow(drawing, is_draft: is_draft, moves: @tags.map(tag => tags.find(tag)))
    @since_planning = 0.0
  }

  @tags = tags
}
