// The screen that explains the game and starts a match.
import extra/term_ui as ui
import extra/tui { Run, Style }
import ./app { App }
import ./keyboard
import ./masonry
import ./menu { Line, Menu, Rival, WallSize }
import ./styles
import ./widgets

const rules = """
  Take turns to lay a brick of length 2, 3 or 4 anywhere in the course. It may
  not end above a joint (╎), except at the ends of the wall. Whoever lays the
  last brick that fits wins the course, and its joints restrict the next one.
  The first to win three courses wins the wall.
  """

pub fn navigate(edit app: App) {
  if keyboard.is_confirmed() { app.request(:new_match) }
  if app.play() is not none and ui.is_pressed(:escape) { app.resume() }
}

pub fn show(edit choices: Menu, has_match: Bool) {
  if keyboard.vertical_step() is some(step) { choices.change_line(-step) }
  if keyboard.horizontal_step() is some(step) { choices.change_choice(step) }

  ui.column(height: :fill, gap: 1, () => {
    ui.canvas(height: :fixed(masonry.banner_rows), (edit frame) => masonry.draw_banner(edit frame))
    ui.text(rules)
    ui.column(() => for line in Line.all { show_line(choices, line) })
    ui.label(about(choices), style: styles.faint)
  })

  var keys: List<(Str, Str)> = [("↑↓←→", "choose"), ("Enter", "start")]
  if has_match { keys.push(("Esc", "back to your match")) }
  keys.push(("q", "quit"))
  widgets.key_bar(keys)
}

fn show_line(choices: Menu, line: Line) {
  match line {
    :rival => show_options(choices, line, Rival.all.map(rival => rival.title()), Int(choices.rival))
    :size => show_options(choices, line, WallSize.all.map(size => size.title), Int(choices.size))
    :starter => {
      names = if choices.rival is :friend { ["Red", "Blue"] } else { ["You", "Computer"] }
      show_options(choices, line, names, Int(choices.starter))
    }
  }
}

fn show_options(choices: Menu, line: Line, titles: [Str], chosen: Int) {
  is_current = choices.line == line
  pointer = if is_current { "▸" } else { " " }
  var runs: List<Run> = [
    Run { text: "{pointer} {line.title.pad_end(13)}", style: Style { bold: is_current } },
  ]
  for at, title in titles {
    runs.push(
      if at == chosen {
        Run { text: "[{title}]", style: Style { bold: true, reverse: is_current } }
      } else {
        Run { text: " {title} ", style: styles.faint }
      }
    )

    runs.push(Run { text: " ".repeat(11 - title.size) })
  }

  ui.styled_text(runs, wraps: false)
}

fn about(choices: Menu) -> Text {
  match choices.line {
    :rival => choices.rival.about
    :size => "Each course is {choices.size.width} long."
    :starter => "After the first course, whoever lost one starts the next."
  }
}
