// Who wins a practice. Each of these follows from a lead lasting until a slip.
part of practice

// If the Master could have forced a win at any point in a practice, it lays the last brick.
pub proof fn master_wins_whenever_it_can(practice: Practice, laid: Int) {
  spec round = practice.round
  spec master = practice.person().other()

  require practice.origin.at <= laid <= round.course.bricks.size
  require was_ahead(round, master, laid), is_full(round.course)

  claim has_won(round, master)

  lead_lasts(round, master, laid, round.course.bricks.size)
}

// A person who lays a winning brick on each turn lays the last brick.
pub proof fn winning_bricks_win(practice: Practice) {
  spec round = practice.round

  require practice.origin.at < round.course.bricks.size, is_full(round.course)
  require every at in practice.origin.at..round.course.bricks.size {
    if round.layer_of(at) == practice.person() {
      is_winning_move(round.course.rewound(at), round.course.bricks[at])
    }
  }

  claim has_won(round, practice.person())

  lead_lasts(round, practice.person(), practice.origin.at, round.course.bricks.size)
}

// A slip puts the Master ahead for good, so there's no win left for another to give away.
proof fn a_slip_is_the_last(practice: Practice, slip: Int) {
  spec round = practice.round

  require practice.origin.at <= slip, is_slip(round.course, slip)

  claim every later in slip + 1..round.course.bricks.size { not is_slip(round.course, later) }

  lead_lasts(round, practice.person().other(), slip + 1, round.course.bricks.size)
}
