// A place in the review of a finished course.
import ./review { Review }
import ./wall { Wall }

// `level` counts courses from the bottom, and `at` counts bricks in the order they were laid.
pub type Replay { pub readonly level: Int, pub readonly review: Review, pub readonly at: Int }

// Opens at the slip that settled the course, if there was one.
pub fn Replay.new(built: Wall, level: Int) -> Replay {
  require 0 <= level < built.finished_count()

  reviewed = Review.new(built.rounds[level])
  at = reviewed.slips().last() else 0
  Replay { level, review: reviewed, at }
}

pub fn Replay.step(edit self, step: Int) {
  if 0 <= @at + step < @review.verdicts.size { @at += step }
}

pub fn Replay.go_to_next_slip(edit self) {
  slips = @review.slips()
  if (slips.first_where(at => at > @at) else slips.first()) is some(at) { @at = at }
}

pub fn Replay.change_course(edit self, built: Wall, step: Int) {
  if 0 <= @level + step < built.finished_count() { self = Replay.new(built, @level + step) }
}
