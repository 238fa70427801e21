// One course of the wall, and the rules for laying a brick in it.
part proofs/course

pub const max_width = 36
pub const min_length = 2
pub const max_length = 4

// A distance from the wall's left end. A brick from 0 to 2 touches one that starts at 2.
pub type Place = Int where 0 <= it <= max_width
pub type Width = Int where max_length <= it <= max_width
pub type Length = Int where min_length <= it <= max_length

pub data Brick { start: Place, end: Place } where min_length <= end - start <= max_length

// A stretch of a course that has no brick in it.
pub data Gap { start: Place, end: Place } where start <= end

// What a course is laid on. `below` has the bricks of the course beneath it.
pub data Bed { width: Width, below: List<Brick> }

pub type Refusal = past_the_end | overlap | above_joint(Place)

pub spec fn are_apart(a: Brick, b: Brick) -> Bool { a.end <= b.start or b.end <= a.start }

// A brick may end at either end of the wall, and anywhere else that no brick below it does.
pub spec fn may_end_at(bed: Bed, place: Int) -> Bool {
  place == 0
    or place == bed.width
    or every brick in bed.below { brick.start != place and brick.end != place }
}

pub spec fn suits_bed(bed: Bed, brick: Brick) -> Bool {
  brick.end <= bed.width and may_end_at(bed, brick.start) and may_end_at(bed, brick.end)
}

pub spec fn can_lay(bed: Bed, bricks: [Brick], brick: Brick) -> Bool {
  suits_bed(bed, brick) and every other in bricks { are_apart(brick, other) }
}

pub fn Brick.length(self) -> Length { @end - @start }

// Returns how far this brick's ends are from another's, in total.
pub fn Brick.distance(self, other: Brick) -> Int {
  (@start - other.start).abs() + (@end - other.end).abs()
}

pub fn Gap.holds(self, brick: Brick) -> Bool { @start <= brick.start and brick.end <= @end }

pub fn Bed.has_joint(self, place: Int) -> Bool {
  claim result == not may_end_at(self, place)

  place != 0 and place != @width and @below.any(brick => brick.start == place or brick.end == place)
}

// `bricks` is in the order that they were laid.
pub type Course { pub readonly bed: Bed, pub readonly bricks: List<Brick> }
  // No brick sticks out of the wall, or ends above a joint.
  claim every brick in @bricks { suits_bed(@bed, brick) }
  // Bricks never overlap.
  claim every i, a in @bricks {
    every j, b in @bricks { i == j or are_apart(a, b) }
  }

pub fn Course.new(take bed: Bed) -> Course { Course { bed, bricks: [] } }

// Returns why the brick can't be laid, or none if it can.
pub fn Course.refusal(self, brick: Brick) -> Refusal? {
  claim (result is none) == can_lay(@bed, @bricks, brick)

  if brick.end > @bed.width { return :past_the_end }
  if @bricks.any(other => brick.start < other.end and other.start < brick.end) { return :overlap }
  if @bed.has_joint(brick.start) { return :above_joint(brick.start) }
  if @bed.has_joint(brick.end) { return :above_joint(brick.end) }
  none
}

pub fn Course.lay(edit self, brick: Brick) {
  claim succeeds == can_lay(old @bed, old @bricks, brick)
  claim @bed == old @bed
  claim @bricks == if succeeds { old @bricks + [brick] } else { old @bricks }

  if @refusal(brick) is some(reason) { fail reason }
  @bricks.push(brick)
}

// Returns this course as it would be with one more brick.
pub fn Course.after(take self, brick: Brick) -> Course {
  proved require can_lay(@bed, @bricks, brick)
  claim result.bed == old @bed and result.bricks == old @bricks + [brick]

  @bricks.push(brick)
  self
}

// Returns this course as it was when it had `count` bricks.
pub fn Course.rewound(self, count: Size) -> Course {
  require count <= @bricks.size
  claim result.bed == @bed and result.bricks == @bricks[..count]

  Course { bed: @bed, bricks: @bricks[..count] }
}

// Takes off all but the first `count` bricks.
pub fn Course.rewind(edit self, count: Size) {
  require count <= @bricks.size
  claim @bed == old @bed and @bricks == (old @bricks)[..count]

  @bricks.truncate(count)
}

// Tab's order, which is from left to right, and shortest first.
pub spec fn precedes(a: Brick, b: Brick) -> Bool {
  a.start < b.start or (a.start == b.start and a.end < b.end)
}

pub spec fn are_in_order(bricks: [Brick]) -> Bool {
  every j in 0..bricks.size {
    every i in 0..j { precedes(bricks[i], bricks[j]) }
  }
}

// The bricks in a course from left to right, whoever laid them and in whatever order.
pub type Position = List<Brick>

pub fn Course.position(self) -> Position {
  claim every brick: Brick { result.has(brick) == @bricks.has(brick) }
  claim are_in_order(result)

  @bricks.sorted_by(brick => brick.start)
}

pub proof fn a_position_is_its_bricks(a: Course, b: Course) {
  spec are_same = every brick: Brick { a.bricks.has(brick) == b.bricks.has(brick) }
  claim (a.position() == b.position()) == are_same

  if are_same {
    same_members_sorted(a.position(), b.position(), (x, y) => x.start < y.start)
  }
}

// Returns every brick that lies between two places, from left to right, and shortest first.
pub fn bricks_between(start: Place, end: Place) -> List<Brick> {
  claim result.size <= 3 * max_width and result.all_distinct(brick => brick)
  claim are_in_order(result)
  claim every brick in result { start <= brick.start and brick.end <= end }
  claim every brick: Brick {
    if start <= brick.start and brick.end <= end { result.has(brick) }
  }

  var bricks = List<Brick>()
  for left in start..end {
    invariant bricks.size <= 3 * (left - start) and bricks.all_distinct(brick => brick)
    invariant are_in_order(bricks) and every brick in bricks { brick.start < left }
    invariant every brick: Brick {
      if start <= brick.start < left and brick.end <= end { bricks.has(brick) }
    }

    for right in left + min_length..min(left + max_length, end) + 1 {
      bricks.push(Brick { start: left, end: right })
    }
  }

  bricks
}

// Returns every brick that could be laid next.
pub fn Course.moves(self) -> List<Brick> {
  claim result.all_distinct(brick => brick) and are_in_order(result)
  claim every brick in result { can_lay(@bed, @bricks, brick) }
  claim every brick: Brick {
    if can_lay(@bed, @bricks, brick) { result.has(brick) }
  }

  bricks_between(0, @bed.width).filter(brick => @refusal(brick) is none)
}

pub spec fn is_full(course: Course) -> Bool {
  every brick: Brick { not can_lay(course.bed, course.bricks, brick) }
}

pub fn Course.is_finished(self) -> Bool {
  claim result == is_full(self)

  @moves().is_empty()
}

pub spec fn lies_in(brick: Brick, gap: Gap) -> Bool {
  gap.start <= brick.start and brick.end <= gap.end
}

pub spec fn has_room(width: Int, bricks: [Brick], brick: Brick) -> Bool {
  brick.end <= width and every other in bricks { are_apart(brick, other) }
}

// The gaps are in order, and there's room for a brick exactly when it lies in one of them.
pub spec fn are_gaps(width: Int, bricks: [Brick], gaps: [Gap]) -> Bool {
  (every gap in gaps { gap.end <= width })
    and (every j in 0..gaps.size {
      every i in 0..j { gaps[i].end <= gaps[j].start }
    })
    and every brick: Brick {
      has_room(width, bricks, brick) == any gap in gaps { lies_in(brick, gap) }
    }
}

pub spec fn split(gaps: [Gap], at: Int, brick: Brick) -> [Gap] {
  require 0 <= at < gaps.size and lies_in(brick, gaps[at])

  left = Gap { start: gaps[at].start, end: brick.start }
  right = Gap { start: brick.end, end: gaps[at].end }
  gaps[..at] + [left, right] + gaps[at + 1..]
}

pub proof fn laying_splits_a_gap(width: Int, bricks: [Brick], gaps: [Gap], at: Int, brick: Brick) {
  require are_gaps(width, bricks, gaps), 0 <= at < gaps.size, lies_in(brick, gaps[at])
  claim are_gaps(width, bricks + [brick], split(gaps, at, brick))
}

// Returns the gaps from left to right. There's one on each side of each brick, so some have size 0.
pub fn Course.gaps(self) -> List<Gap> {
  claim are_gaps(@bed.width, @bricks, result)

  var gaps: List<Gap> = [Gap { start: 0, end: @bed.width }]
  for laid, brick in @bricks {
    invariant are_gaps(@bed.width, @bricks[..laid], gaps)

    at = gaps.find_where(gap => gap.holds(brick)) else panic("a brick was laid outside every gap")
    gap = gaps[at]
    gaps[at] = Gap { start: gap.start, end: brick.start }
    gaps.insert(at + 1, Gap { start: brick.end, end: gap.end })
  }

  gaps
}

// Returns the empty course that goes on top of this one.
pub fn Course.above(self) -> Course {
  claim result.bed.width == @bed.width and result.bed.below == @bricks and result.bricks.is_empty()
  claim not result.is_finished()

  next = Course.new(Bed { width: @bed.width, below: @bricks })

  // Joints at 2, 3 and 4 would need a brick of length 1, so one of these fits.
  prove can_lay(next.bed, next.bricks, Brick { start: 0, end: 2 })
    or can_lay(next.bed, next.bricks, Brick { start: 0, end: 3 })
    or can_lay(next.bed, next.bricks, Brick { start: 0, end: 4 })
  next
}
