// The teaching view, which goes through a finished course a brick at a time.
import extra/term_ui as ui
import extra/tui { Run, Style }
import ./analysis { Analysis, Cut, is_winning_move }
import ./app { App }
import ./course { Brick, Course, can_lay }
import ./game { Game }
import ./keyboard
import ./lead
import ./masonry { Strip }
import ./names { name_of }
import ./review { Sequel }
import ./review_page { ReviewPage }
import ./styles { style_of }
import ./wall { Round }
import ./widgets

pub fn navigate(edit app: App) {
  // A key that goes back may be pressed twice, so it mustn't be one that lays a brick on the wall.
  if ui.is_pressed(:escape) or ui.is_pressed(:char('r')) { app.resume() }
  if ui.is_pressed(:char('?')) { app.open_lesson() }
  if ui.is_pressed(:char('p')) { app.start_practice() }
}

pub fn show(played: Game, edit page: ReviewPage) {
  if keyboard.horizontal_step() is some(step) { page.step(step) }
  if keyboard.vertical_step() is some(step) { page.change_course(played.wall, step) }
  if ui.is_pressed(:tab) { page.go_to_next_slip() }

  show_heading(played, page)
  show_positions(played, page)
  ui.column(height: :fill, () => show_verdict(played, page))
  widgets.key_bar([
    ("←→", "brick"),
    ("Tab", "slip"),
    ("↑↓", "course"),
    ("p", "practice"),
    ("?", "what the numbers mean"),
    ("Esc", "back"),
  ])
}

fn show_heading(played: Game, page: ReviewPage) {
  round = page.review.round
  ui.label(
    "Review of course {page.level + 1}. {name_of(played, page.winner())} won it.",
    style: styles.bold,
  )

  var runs: List<Run> = [Run { text: "Bricks ", style: styles.faint }]
  for at, verdict in page.review.verdicts {
    is_here = at == page.at
    mark = if verdict is :slip(_) { "✗" } else { "" }
    text = if is_here { "[{at + 1}{mark}]" } else { " {at + 1}{mark}" }
    runs.push(Run { text, style: Style { ..style_of(round.layer_of(at)), reverse: is_here } })
  }

  ui.styled_text(runs, wraps: false)
}

// Shows the course before the brick and after it, and then as it could have been.
fn show_positions(played: Game, page: ReviewPage) {
  round = page.review.round
  before = round.rewound(page.at)
  ui.canvas(
    height: :fixed(1),
    (edit frame) => Strip { width: round.course.bed.width, row: 0 }.ruler(edit frame),
  )
  show_position(played, page, "Before brick {page.at + 1}", before, none)

  laid = round.course.bricks[page.at]
  after = round.rewound(page.at + 1)
  show_position(played, page, "Laid at {span(laid)}", after, style_of(round.layer_of(page.at)))

  if page.review.verdicts[page.at] is :slip(better) {
    instead = Round { ..before, course: before.course.after(better) }
    show_position(played, page, "Better: {span(better)}", instead, styles.good)
  }
}

fn span(brick: Brick) -> Text { "{brick.start}–{brick.end}" }

// `latest` is the style that picks out the last brick, if any should.
fn show_position(played: Game, page: ReviewPage, title: Str, round: Round, latest: Style?) {
  proved require round.course.bed == page.review.analysis.bed

  values = page.review.analysis
  course = round.course
  ahead = lead.leader(values, round)
  ending = if course == page.review.round.course { "won" } else { "would have won" }
  outlook = if course.is_finished() { ending } else { "can win" }

  // This lines up with the diagram. With nine gaps to add up, it has no column to spare.
  ui.row(width: :fixed(masonry.columns_with_posts), () => {
    ui.label(title, style: styles.bold)
    ui.spacer()
    ui.label(" {widgets.sum_text(values, course)}  ")
    ui.label("{name_of(played, ahead)} {outlook}", style: style_of(ahead))
  })

  ui.canvas(height: :fixed(3), (edit frame) => {
    masonry.draw_diagram(edit frame, course, latest)
    Strip { width: course.bed.width, row: 1 }.values(edit frame, course, values)
  })
}

fn show_verdict(played: Game, page: ReviewPage) {
  round = page.review.round
  name = name_of(played, round.layer_of(page.at))
  before = round.course.rewound(page.at)
  ways = before.moves().size
  winning = page.review.analysis.winning_moves(before).size
  odds = if ways == 1 {
    "No other brick fit."
  } else if winning == ways {
    "Any brick would have won."
  } else {
    "{winning} of {ways} bricks would have won."
  }

  match page.review.verdicts[page.at] {
    :slip(better) => {
      ui.label("✗ {name} let the win slip here. {odds}", style: styles.warning)
      ui.text(explain_slip(page.review.analysis, before, round.course.bricks[page.at], better))
      ui.label(sequel_text(played, page.review.sequel(page.at)), style: styles.bold)
    }
    :kept_the_win => {
      ui.label("✓ {name} kept the win. {odds}", style: styles.good)
      rival = name_of(played, round.layer_of(page.at).other())
      ui.text("{rival} had no winning reply, since this brick left a balance of 0.")
    }
    :had_no_win => {
      ui.label(
        "{name} had no winning brick here, so this one gave nothing away.",
        style: styles.bold,
      )
      ui.text("The balance was 0, and every brick upsets that. The only hope was a slip.")
    }
  }
}

fn explain_slip(values: Analysis, before: Course, laid: Brick, better: Brick) -> Text {
  proved require before.bed == values.bed, can_lay(before.bed, before.bricks, laid)
  proved require is_winning_move(before, better)

  Cut { gap, whole, left, right, rest } = values.explain(before, better)
  left_behind = values.balance((copy before).after(laid))
  """
    To win, leave a balance of 0. This brick left {left_behind}.
    The gap at {gap.start}–{gap.end} was worth {whole}, and the rest of the course was worth {rest}.
    A brick at {span(better)} cuts that gap to {left} ⊕ {right} = {left ^ right}, which matches the rest.
    """
}

fn sequel_text(played: Game, sequel: Sequel) -> Text {
  match sequel {
    :handed_back(player, at) => "{name_of(played, player)} handed the win back at brick {at + 1}."
    :decided_the_course => "This slip decided the course."
  }
}
