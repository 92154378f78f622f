// What a call can fail with, and the checks that two sketches can be used together.

part of joinsize

// A counter, a tracked key's count or the total wouldn't have fit in an Int. The sketch is as it
// was.
pub data Overflow {}

Overflow is Shown {
  fn text(self) -> Text { "the change would overflow a counter of the sketch" }
}

// The two sketches don't send a key to the same counters, so comparing them would mean nothing.
pub data Mismatch { ours: Shape, theirs: Shape }

Mismatch is Shown {
  fn text(self) -> Text {
    "the sketches don't match: one has {@ours}, and the other {@theirs}"
  }
}

// Only one of the two sketches tracks this key, so they can't be merged. Neither has changed.
pub data TrackingMismatch { key: AnyKey }

TrackingMismatch is Shown {
  fn text(self) -> Text {
    "the sketches can't be merged: only one tracks the key {@key}"
  }
}

// A sketch that has the shape `ours` can't be shrunk to the shape `wanted`.
pub data CannotShrink { ours: Shape, wanted: Shape, reason: ShrinkObstacle }

pub table ShrinkObstacle | description: Str {
  larger                 | "it can't gain rows or buckets"
  not_a_divisor          | "the new number of buckets has to divide the old"
  overflow               | "a counter would overflow"
}

CannotShrink is Shown {
  fn text(self) -> Text {
    "a sketch of {@ours.rows} x {@ours.buckets} counters can't be shrunk to {@wanted.rows} x {@wanted.buckets}: {@reason.description}"
  }
}

fn Sketch.check_matches(self, other: Sketch) fails Mismatch {
  if @shape != other.shape { fail Mismatch { ours: @shape, theirs: other.shape } }
}

// It names the key that would be listed first, so that the order of tracking doesn't show.
fn Sketch.check_tracks_same_keys(self, other: Sketch) fails TrackingMismatch {
  unshared = counts.unshared(@tracked, other.tracked).keys()
    + counts.unshared(other.tracked, @tracked).keys()
  if unshared.min_by(key => key.rank()) is some(key) { fail TrackingMismatch { key } }
}
