// Times the frames of an animation.

pub type Frames { last: F64? = none }

pub fn Frames.new() -> Frames { Frames {} }

// Gives the seconds since the frame before. A hidden tab gets no frames, so a long gap counts as a
// short one, and the ride waits for the player to come back.
pub fn Frames.seconds_at(edit self, milliseconds: F64) -> F64 {
  // No frame's time is counted twice, and an ordinary one counts for just as long as it took.
  claim identical(@last, some(milliseconds))
  claim if old @last is some(before) and 0.0 <= milliseconds - before <= 100.0 {
    identical(result, (milliseconds - before) / 1000.0)
  }

  gap = milliseconds - (@last else milliseconds)
  @last = milliseconds
  gap.clamp(0.0, 100.0) / 1000.0
}
