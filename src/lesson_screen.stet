// Explains the numbers in the review.
import extra/term_ui as ui
import ./app { App }
import ./keyboard
import ./styles
import ./widgets

const sections: List<(Str, Str)> = [
  (
    "Each gap is a game of its own",
    """
      A brick only changes the gap that it's laid in, so each gap can be given a
      value. If no brick fits, the value is 0. Otherwise try each brick, and note
      the balance of the two pieces that it leaves. The gap's value is the lowest
      number that you didn't note. Joints rule out some bricks, so two gaps of the
      same length can have different values.
      """,
  ),
  (
    "Values combine into a balance",
    """
      Split each value into 1, 2, 4, 8 and so on, using each at most once. Cross
      out the pairs, and add up what's left. The review writes this as ⊕.
          2 ⊕ 2 = 0        3 ⊕ 1 = (2 + 1) ⊕ 1 = 2        1 ⊕ 2 ⊕ 3 = 0
      """,
  ),
  (
    "To win, leave a balance of 0",
    """
      Every brick upsets a balance of 0, and from any other balance some brick
      brings it back. A finished course has a balance of 0, so if you keep leaving
      0, the last brick will be yours. A slip (✗) is a turn on which you could have
      left 0, and didn't.
      """,
  ),
]

pub fn navigate(edit app: App) {
  if ui.is_pressed(:escape) or ui.is_pressed(:char('?')) or keyboard.is_confirmed() {
    app.close_lesson()
  }
}

pub fn show() {
  ui.column(
    height: :fill,
    gap: 1,
    () => for (title, body) in sections {
      ui.column(() => {
        ui.label(title, style: styles.bold)
        ui.text(body)
      })
    },
  )

  widgets.key_bar([("Esc", "back"), ("q", "quit")])
}
