// The dialog in which a form is filled in.
import extra/term_ui as ui
import extra/tui { Run, Style }
import ./app { App }
import ./event_forms
import ./form { Field, Question }
import ./game { Penalty }

pub fn show(edit state: App) {
  title = copy state.dialog?.form.title else return
  offered = state.dialog?.first_of_pair()
  ui.dialog("form", title, width: :fixed(78), () => {
    edit dialog = state.dialog else return
    count = dialog.form.fields.size
    label_width = 4 + (dialog.form.fields.map(field => field.question.label.size).max() else 0)
    team = if dialog.purpose is :match_for(first) { some(first.side.other()) } else { none }
    if not dialog.form.note.is_empty() { ui.text(dialog.form.note) }
    var is_done = false
    for index in 0..count {
      question = dialog.form.fields[index].question
      note = event_forms.player_named(dialog.form, question, state.sheet.game, team)
      if not show_field(edit dialog.form.fields[index], label_width, note else "") { continue }
      if index + 1 == count {
        is_done = true
      } else {
        ui.focus(dialog.form.fields[index + 1].question.name)
      }
    }

    ui.text(dialog.problem, style: Style { color: :red, bold: true })
    if offered is some(first) { offer_match(edit state, first) }
    ui.label("Enter next field   ↑ ↓ move   Ctrl-S done   Esc close", style: Style { dim: true })
    if ui.is_pressed(:char('s'), mods: :ctrl) { is_done = true }
    if is_done and state.submit() is some(question) { ui.focus(question.name) }
    if ui.is_pressed(:escape) { state.dialog = none }
  })
}

fn offer_match(edit state: App, first: Penalty) {
  team = state.sheet.game.team(first.side.other()).name
  ui.text(
    "Ctrl-O goes on to a matching {first.kind.noun()} for {team}, to enter both together.",
    style: Style { color: :yellow },
  )

  if ui.is_pressed(:char('o'), mods: :ctrl) {
    state.open(:match_for(first))
    ui.focus(Question.offender.name)
  }
}

// Returns true when Enter is pressed in the field.
fn show_field(edit field: Field, label_width: Size, note: Str) -> Bool {
  name = field.question.name
  var is_entered = false
  ui.row(() => {
    (mark, style) = if ui.has_focus(name) { ("›", ui.theme().focus) } else { (" ", Style {}) }
    ui.label("{mark} {field.question.label}", style: style, width: :fixed(label_width))
    is_entered = if field.choices.is_empty() {
      ui.text_input(name, edit field.text, placeholder: field.hint)
    } else {
      show_choices(edit field)
    }

    if not note.is_empty() {
      ui.label(note, style: Style { color: :green }, width: :fixed(40))
    }
  })

  is_entered
}

// Returns true when Enter is pressed.
fn show_choices(edit field: Field) -> Bool {
  var is_entered = false
  ui.control(field.question.name, width: :fill, _ => {
    count = field.choices.size
    var runs = List<Run>()
    for index, choice in field.choices {
      runs.push(Run {
        text: "[{choice.key}] {choice.title}",
        style: Style { reverse: field.chosen == some(index) },
      })

      runs.push(Run { text: " " })
    }

    ui.styled_text(runs)
    for index in 0..count {
      key = field.choices[index].key
      if ui.is_pressed(:char(key)) or ui.is_pressed(:char(key.upper_ascii())) {
        field.chosen = index
      }
    }

    if ui.is_pressed(:right) {
      field.chosen = field.chosen.map(at => (at + 1) % count) else 0
    }

    if ui.is_pressed(:left) { field.chosen = ((field.chosen else 0) + count - 1) % count }
    is_entered = ui.is_pressed(:enter)
  })

  is_entered
}
