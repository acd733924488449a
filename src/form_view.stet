// The dialog in which a form is filled in.
import extra/term_ui as ui
import extra/tui { Style }
import ./app { App }
import ./form { Field }

const label_width = 22

pub fn show(edit state: App) {
  title = copy state.dialog?.form.title else return
  ui.dialog("form", title, width: :fixed(76), () => {
    edit dialog = state.dialog else return
    count = dialog.form.fields.size
    var is_done = false
    for index in 0..count {
      if not show_field(edit dialog.form.fields[index]) { continue }
      if index + 1 == count {
        is_done = true
      } else {
        ui.focus(dialog.form.fields[index + 1].question.name)
      }
    }

    ui.text(dialog.problem, style: Style { color: :red, bold: true })
    ui.label("Enter next field   ↑ ↓ move   Ctrl-S done   Esc close", style: Style { dim: true })
    if ui.is_pressed(:char('s'), mods: :ctrl) { is_done = true }
    if is_done and state.submit() is some(question) { ui.focus(question.name) }
    if ui.is_pressed(:escape) { state.dialog = none }
  })
}

// Returns true when Enter is pressed in the field.
fn show_field(edit field: Field) -> Bool {
  name = field.question.name
  var is_entered = false
  ui.row(() => {
    (mark, style) = if ui.has_focus(name) { ("›", ui.theme().focus) } else { (" ", Style {}) }
    ui.label("{mark} {field.question.label}", style: style, width: :fixed(label_width))
    is_entered = ui.text_input(name, edit field.text, placeholder: field.hint)
  })

  is_entered
}
