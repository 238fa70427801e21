// What a course should look like, worked out a column at a time, for tests to compare the screen
// with. It shares nothing with masonry.stet. A wall takes columns 0 to 72, whatever its width.
import ./course { Bed, Brick }

pub fn column_of(bed: Bed, place: Int) -> Int { place * (72 / bed.width) }

pub fn middle_of(bed: Bed, start: Int, end: Int) -> Int {
  (column_of(bed, start) + column_of(bed, end)) / 2
}

// A brick leaves the columns at its two ends for mortar.
pub fn covers(bed: Bed, brick: Brick, column: Int) -> Bool {
  column_of(bed, brick.start) < column < column_of(bed, brick.end)
}

pub fn is_an_end(bed: Bed, bricks: [Brick], column: Int) -> Bool {
  bricks.any(brick => column_of(bed, brick.start) == column or column_of(bed, brick.end) == column)
}

// The widest wall only has room to number its even places.
pub fn ruler(bed: Bed) -> Text {
  var line = ""
  for place in 0..=bed.width {
    if bed.width < 36 or place % 2 == 0 { line = line.pad_end(column_of(bed, place)) + "{place}" }
  }

  line
}
