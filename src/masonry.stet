// Draws courses and the wall. A place is one column, where mortar goes, and a brick fills the
// columns between its two ends.
import extra/tui { Frame, Style }
import ./analysis { Analysis }
import ./course { Bed, Brick, Course, Gap, Place, Width, min_length }
import ./styles { bold, color_of, faint, warning }
import ./wall { Player, Round, Wall, max_courses }

const wall_columns = 72

// The posts at the wall's ends are in columns 0 and `wall_columns`.
pub const columns_with_posts = wall_columns + 1

// Each course takes two rows, as does the footing. The held brick, the string and the ruler take
// one.
pub const wall_rows = 2 * (max_courses + 1) + 3

const stone = Style { color: :numbered(242) }
const rubble = Style { color: :numbered(101) }
const timber = Style { color: :numbered(137) }

// Where one course goes on a frame.
pub data Strip { width: Width, row: Int }

fn Strip.column(self, place: Place) -> Int { place * wall_columns / @width }

// Fills the columns between two places.
pub fn Strip.fill(self, edit frame: Frame, start: Place, end: Place, mark: Str, style: Style) {
  for column in @column(start) + 1..@column(end) { frame.put(column, @row, mark, style) }
}

// Writes halfway between two places.
pub fn Strip.label(self, edit frame: Frame, start: Place, end: Place, text: Str, style: Style) {
  frame.put((@column(start) + @column(end) + 1 - text.char_count()) / 2, @row, text, style)
}

pub fn Strip.brick(self, edit frame: Frame, brick: Brick, style: Style, label: Str = "") {
  @fill(edit frame, brick.start, brick.end, "█", style)
  @label(edit frame, brick.start, brick.end, label, Style { ..style, reverse: true })
}

// Marks the places where a brick may not end.
pub fn Strip.joints(self, edit frame: Frame, bed: Bed) {
  for place in 0..=@width {
    if bed.has_joint(place) { frame.put(@column(place), @row, "╎", faint) }
  }
}

fn Strip.bracket(self, edit frame: Frame, gap: Gap, label: Str) {
  @fill(edit frame, gap.start, gap.end, "─", faint)
  frame.put(@column(gap.start) + 1, @row, "╰", faint)
  frame.put(@column(gap.end) - 1, @row, "╯", faint)
  @label(edit frame, gap.start, gap.end, label, bold)
}

// Brackets each gap that's long enough for a brick, with its value.
pub fn Strip.values(self, edit frame: Frame, course: Course, values: Analysis) {
  for gap in course.gaps().filter(gap => gap.end - gap.start >= min_length) {
    @bracket(edit frame, gap, "{values.value(gap)}")
  }
}

pub fn Strip.ruler(self, edit frame: Frame) {
  // Two digits and a space need three columns.
  is_crowded = @column(1) < 3
  for place in 0..=@width {
    if is_crowded and place % 2 == 1 { continue }
    frame.put(@column(place), @row, "{place}", faint)
  }
}

fn Strip.above(self, rows: Size = 1) -> Strip {
  require rows <= @row

  Strip { ..self, row: @row - rows }
}

// A brick in the wall is a row and a half high, which leaves half a row of mortar.
fn Strip.tall_brick(self, edit frame: Frame, brick: Brick, style: Style, label: Str = "") {
  require @row >= 1

  @above().fill(edit frame, brick.start, brick.end, "▄", style)
  @brick(edit frame, brick, style, label)
}

fn Strip.rubble(self, edit frame: Frame, course: Course) {
  require @row >= 1

  for gap in course.gaps() {
    @above().fill(edit frame, gap.start, gap.end, ".", rubble)
    @fill(edit frame, gap.start, gap.end, "∴", rubble)
  }
}

fn Strip.round(self, edit frame: Frame, round: Round) {
  require @row >= 1

  winner = round.winner()
  if winner is some(player) {
    @rubble(edit frame, round.course)
    frame.put(wall_columns + 2, @row, "★", Style { color: color_of(player) })
  } else {
    @joints(edit frame, round.course.bed)
  }

  for index, brick in round.course.bricks {
    is_latest = index == round.course.bricks.size - 1
    label = if not is_latest { "" } else if winner is none { "•" } else { "★" }
    @tall_brick(edit frame, brick, Style { color: color_of(round.layer_of(index)) }, label)
  }
}

// The held brick hangs above the string, and casts a shadow in the course if it fits there.
fn Strip.held_brick(self, edit frame: Frame, round: Round, brick: Brick) {
  require @row >= 3

  style = Style { color: color_of(round.turn()) }
  refusal = round.course.refusal(brick)
  if refusal is none {
    @above(3).brick(edit frame, brick, style, "{brick.length()}")
    @fill(edit frame, brick.start, brick.end, "░", style)
  } else {
    @above(3).fill(edit frame, brick.start, brick.end, "▒", faint)
    @above(3).label(edit frame, brick.start, brick.end, "×", warning)
  }

  if refusal is some(:above_joint(place)) {
    for rows in 0..=3 { frame.put(@column(place), @row - rows, "╎", warning) }
  }
}

// Draws the string above the course that's in play, and any brick that's held over it.
fn Strip.string(self, edit frame: Frame, round: Round, held: Brick?) {
  require @row >= 3

  frame.put(0, @row - 2, "├{"─".repeat(wall_columns - 1)}┤", timber)
  if held is some(brick) { @held_brick(edit frame, round, brick) }
}

fn Strip.ruler_and_posts(self, edit frame: Frame) {
  @ruler(edit frame)
  for row in 0..@row {
    for column in [0, wall_columns] { frame.put(column, row, "│", timber) }
  }
}

pub fn draw_wall(edit frame: Frame, built: Wall, held: Brick?) {
  footing = built.footing
  ground = Strip { width: footing.bed.width, row: wall_rows - 1 }
  ground.ruler_and_posts(edit frame)

  var strip = ground.above()
  strip.rubble(edit frame, footing)
  for brick in footing.bricks { strip.tall_brick(edit frame, brick, stone) }
  proof wall.wall_has_at_most_five_courses(built)
  for level, round in built.rounds {
    invariant strip.row == wall_rows - 2 - 2 * level

    strip = strip.above(2)
    strip.round(edit frame, round)
  }

  strip.string(edit frame, built.top(), held)
}

pub const practice_rows = 5

// Draws one course as it would be at the top of the wall, with each brick's number above it.
pub fn draw_practice(edit frame: Frame, round: Round, held: Brick?) {
  ground = Strip { width: round.course.bed.width, row: practice_rows - 1 }
  ground.ruler_and_posts(edit frame)

  strip = ground.above()
  strip.round(edit frame, round)
  for index, brick in round.course.bricks {
    style = Style { color: color_of(round.layer_of(index)), bold: true }
    strip.above().label(edit frame, brick.start, brick.end, "{index + 1}", style)
  }

  strip.string(edit frame, round, held)
}

// Draws a course in one row. If `latest` is given, the last brick is picked out in that style.
pub fn draw_diagram(edit frame: Frame, course: Course, latest: Style?) {
  strip = Strip { width: course.bed.width, row: 0 }
  for column in [0, wall_columns] { frame.put(column, 0, "│", timber) }
  strip.joints(edit frame, course.bed)
  for brick in course.bricks { strip.brick(edit frame, brick, stone) }
  if latest is some(style) and course.bricks.last() is some(brick) {
    strip.brick(edit frame, brick, style, "•")
  }
}

pub const banner_rows = 6

// Draws the game's name on a piece of wall.
pub fn draw_banner(edit frame: Frame) {
  // Each course is given by the ends of its bricks.
  courses: List<List<Place>> = [
    [3, 6, 10, 14, 17, 21],
    [2, 4, 7, 9, 12, 15, 19, 22],
    [0, 3, 6, 10, 14, 17, 20, 24],
  ]

  for level, ends in courses {
    strip = Strip { width: 24, row: 2 * level + 1 }
    for at in 1..ends.size {
      strip.tall_brick(edit frame, Brick { start: ends[at - 1], end: ends[at] }, stone)
    }
  }

  words: List<(Int, Place, Place, Str, Player)> = [
    (1, 6, 10, "LAST", :red),
    (1, 10, 14, "BRICK", :blue),
    (3, 7, 9, "ON", :blue),
    (3, 9, 12, "THE", :red),
    (3, 12, 15, "COURSE", :red),
  ]

  for (row, start, end, word, player) in words {
    style = Style { color: color_of(player) }
    Strip { width: 24, row }.tall_brick(edit frame, Brick { start, end }, style, word)
  }
}
