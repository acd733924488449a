// The page on which the coaches read the sheet and sign it.
import unicode
import extra/term_ui as ui
import extra/tui { Style }
import ./app { App }
import ./game { Side }
import ./report { report }

pub fn show(edit state: App) {
  saved = state.saved_copy()
  text = saved else report(state.sheet)
  lines = text.lines()
  ui.panel("For both coaches to review", height: :fill, () => {
    ui.scroll_list("report", lines.size, index => ui.text(lines[index]))
  })

  if saved is not none {
    ui.text("Signed by both coaches, and saved as sheet.txt.", style: Style {
      color: :green,
      bold: true,
    })
  } else {
    for side in Side.all { signature(state, side) }
    if state.sheet_file is :missing | :due {
      ui.text("↑ ↓ to read it all. It's saved once both have signed.")
    } else {
      ui.text(
        "This has changed since it was saved. Both have to sign again to replace sheet.txt.",
        style: Style { color: :yellow },
      )
    }
  }

  if ui.is_pressed(:char('h'), help: "home coach signs") { state.open_signature(:home) }
  if ui.is_pressed(:char('v'), help: "visiting coach signs") { state.open_signature(:visitors) }
}

fn signature(state: App, side: Side) {
  ui.with_size(height: :fixed(1), (width, _) => {
    team = unicode.truncate(state.sheet.game.team(side).name, width / 2)
    match state.review.signer(side, state.sheet) {
      some(coach) => ui.label("{team}: signed by {coach}", style: Style { color: :green })
      none => ui.label("{team}: not signed", style: Style { color: :yellow })
    }
  })
}
