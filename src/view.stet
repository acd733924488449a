// What the screen shows, and what each key does.
import extra/term_ui as ui
import ./app { App }
import ./wording

pub fn show(edit state: App) {
  ui.panel("League rules", height: :fill, () => {
    for (name, setting) in wording.rule_lines(state.rules) {
      ui.label("{name.pad_end(20)}{setting}")
    }
  })

  if ui.is_pressed(:char('q'), help: "quit") { ui.quit() }
  ui.key_help()
}
