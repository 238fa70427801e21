// How a person moves the brick that they hold over a course. It may not fit where it is.
import ./course { Brick, Course, Length, are_in_order, can_lay, is_full, precedes }
import ./step { Step }

// `next_fit` and `previous_fit` wrap around at the wall's ends.
pub type Move = slide(Step) | resize(Length) | next_fit | previous_fit

// The held brick fits, unless none does.
pub spec fn is_ready(course: Course, held: Brick) -> Bool {
  is_full(course) or can_lay(course.bed, course.bricks, held)
}

pub fn moved(course: Course, held: Brick, move: Move) -> Brick {
  spec width = course.bed.width
  claim if move is :slide(step) {
    result.length() == held.length()
      and result.end <= width
      and if held.start + step >= 0 and held.end + step <= width {
        result.start == held.start + step
      }
  }

  claim if move is :resize(length) {
    result.length() == length and result.start == min(held.start, width - length)
  }

  claim if move is :next_fit | :previous_fit { is_ready(course, result) }

  match move {
    :slide(step) => within_wall(course, held.start + step, held.length())
    :resize(length) => within_wall(course, held.start, length)
    :next_fit => next_among(course.moves(), held) else held
    :previous_fit => previous_among(course.moves(), held) else held
  }
}

// Returns a brick as near to `start` as the wall's ends allow.
fn within_wall(course: Course, start: Int, length: Length) -> Brick {
  left = start.clamp(0, course.bed.width - length)
  Brick { start: left, end: left + length }
}

// Going on from `from` in Tab's order, and wrapping around, `other` is met before `to`.
pub spec fn is_skipped(other: Brick, from: Brick, to: Brick) -> Bool {
  if precedes(from, to) {
    precedes(from, other) and precedes(other, to)
  } else {
    precedes(from, other) or precedes(other, to)
  }
}

pub fn next_among(bricks: [Brick], held: Brick) -> Brick? {
  proved require are_in_order(bricks)
  claim match result {
    some(next) => bricks.has(next) and every other in bricks { not is_skipped(other, held, next) }
    none => bricks.is_empty()
  }

  bricks.first_where(brick => (brick.start, brick.end) > (held.start, held.end)) else bricks.first()
}

fn previous_among(bricks: [Brick], held: Brick) -> Brick? {
  bricks.last_where(brick => (brick.start, brick.end) < (held.start, held.end)) else bricks.last()
}

pub fn nearest_fit(course: Course, held: Brick) -> Brick {
  claim is_ready(course, result)

  course.moves().min_by(brick => brick.distance(held)) else held
}
