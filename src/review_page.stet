// A page of the review, which is about one brick of a finished course.
import ./course { is_full }
import ./lead { is_slip }
import ./review { Review }
import ./step { Step }
import ./wall { Player, Wall, has_won }

// `level` counts courses from the bottom, and `at` counts bricks in the order they were laid.
pub type ReviewPage { pub readonly level: Int, pub readonly review: Review, pub readonly at: Int }
  // A course in play is never shown, since its values would give the answer away.
  claim is_full(@review.round.course)
  claim 0 <= @at < @review.round.course.bricks.size
  claim 0 <= @level < 5

// The course under review is the one that's at its level in this wall.
pub spec fn is_of_wall(page: ReviewPage, built: Wall) -> Bool {
  page.level < built.rounds.size and page.review.round == built.rounds[page.level]
}

// Opens at the slip that settled the course, if there was one.
pub fn ReviewPage.new(built: Wall, level: Int) -> ReviewPage {
  require 0 <= level < built.finished_count()
  spec course = built.rounds[level].course
  claim result.level == level and is_of_wall(result, built)
  claim every at: Int {
    if is_slip(course, at) { at <= result.at and is_slip(course, result.at) }
  }

  proof wall.wall_has_at_most_five_courses(built)
  reviewed = Review.new(built.rounds[level])
  at = reviewed.slips().last() else 0
  ReviewPage { level, review: reviewed, at }
}

pub fn ReviewPage.winner(self) -> Player {
  claim never panics
  claim has_won(@review.round, result)

  @review.round.winner() else panic("the course under review isn't finished")
}

pub fn ReviewPage.step(edit self, step: Step) {
  claim @level == old @level and @review == old @review
  claim @at == (old @at + step).clamp(0, @review.round.course.bricks.size - 1)

  if 0 <= @at + step < @review.verdicts.size { @at += step }
}

pub fn ReviewPage.go_to_next_slip(edit self) {
  claim @level == old @level and @review == old @review
  claim every at: Int {
    if is_slip(@review.round.course, at) { is_slip(@review.round.course, @at) }
  }

  // It skips none.
  claim every at: Int {
    if is_slip(@review.round.course, at) and at > old @at { old @at < @at <= at }
  }

  slips = @review.slips()
  if (slips.first_where(at => at > @at) else slips.first()) is some(at) { @at = at }
}

pub fn ReviewPage.change_course(edit self, built: Wall, step: Step) {
  claim never panics
  claim terminates
  claim if 0 <= old @level + step < built.finished_count() {
    @level == old @level + step and is_of_wall(self, built)
  } else {
    self == old self
  }

  if 0 <= @level + step < built.finished_count() { self = ReviewPage.new(built, @level + step) }
}
