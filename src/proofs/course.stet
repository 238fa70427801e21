// Why a course comes to an end: each brick covers cells that were free.
part of course

spec fn is_free(bricks: [Brick], cell: Int) -> Bool {
  every brick in bricks { cell < brick.start or brick.end <= cell }
}

pub spec fn free_cells(bricks: [Brick], end: Int) -> Int {
  claim result >= 0

  if end <= 0 { return 0 }
  free_cells(bricks, end - 1) + if is_free(bricks, end - 1) { 1 } else { 0 }
}

proof fn brick_uses_up_cells(bricks: [Brick], brick: Brick, end: Int) {
  require is_free(bricks, brick.start)
  claim free_cells(bricks + [brick], end) <= free_cells(bricks, end)
  claim if brick.start < end { free_cells(bricks + [brick], end) < free_cells(bricks, end) }

  if end > 0 { brick_uses_up_cells(bricks, brick, end - 1) }
}

pub proof fn every_brick_uses_up_cells(bed: Bed, bricks: [Brick]) {
  claim every brick: Brick {
    if can_lay(bed, bricks, brick) {
      free_cells(bricks + [brick], max_width) < free_cells(bricks, max_width)
    }
  } by {
    brick_uses_up_cells(bricks, brick, max_width)
  }
}
