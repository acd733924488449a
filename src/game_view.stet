// The page that lists the game's events, and shows the box as it stood after the selected one.
import extra/term_ui as ui
import extra/tui { Style }
import ./app { App }
import ./clock { minutes_text }
import ./form { Question }
import ./game { Game, Side }
import ./penalty_box { Term }
import ./sheet { Event, Sheet }
import ./wording

const columns = [
  ui.TableColumn { title: "Time", width: :fixed(8) },
  ui.TableColumn { title: "Team", width: :weighted(2) },
  ui.TableColumn { title: "Event", width: :weighted(4) },
  ui.TableColumn { title: "Score and floor, or time served", width: :fixed(36) },
]

pub fn show(edit state: App) {
  events = state.sheet.events()
  ui.panel("Goals and penalties", height: :fill, () => {
    if events.is_empty() {
      return ui.text("Nothing yet. Press g for a goal, or p for a penalty.")
    }

    state.event_row = ui.table_list(
      "events",
      columns,
      events.size,
      state.event_row,
      (row, column) => {
        event = events[row]
        ui.label(
          wording.event_cells(state.sheet, event)[column],
          style: row_style(state.sheet, event),
        )
      },
    )
  })

  if ui.is_pressed(:char('g'), help: "goal") { state.open(:goal(none)) }
  if ui.is_pressed(:char('p'), help: "penalty") { state.open(:penalty(none)) }
  if events.get(state.event_row) is some(event) {
    ui.text(" {wording.event_details(state.sheet, event)}")
    ui.row(() => for side in Side.all { box_panel(state.sheet, side, event) })
    event_keys(edit state, event)
  }
}

fn event_keys(edit state: App, event: Event) {
  if ui.is_pressed(:char('a'), help: "same-time penalty") {
    state.open_penalty_with(event)
    ui.focus(Question.team.name)
  }

  if ui.is_pressed(:enter, help: "edit") {
    state.open(match event {
      :goal(index) => :goal(index)
      :penalty(index) => :penalty(index)
    })
  }

  if ui.is_pressed(:char('d'), help: "delete") { state.remove_event(event) }
}

fn row_style(sheet: Sheet, event: Event) -> Style {
  :goal(index) = event else return Style {}
  floor = sheet.timeline.situations[index]
  Style { bold: true, color: if floor.attackers == floor.defenders { :green } else { :yellow } }
}

fn box_panel(sheet: Sheet, side: Side, event: Event) {
  game = sheet.game
  second = sheet.second_of(event)
  runners = sheet.runners_at(side, second).with_noun("runner", "runners")
  title = "{game.team(side).name}: {runners} from {sheet.time_of(event).text(game.rules)}"
  terms = sheet.unserved_at(side, second)
  ui.panel(title, width: :fill, height: :at_most(9), () => {
    for term in terms { box_row(game, term, second) }

    // The usual few rows are always there, so that the list above keeps its height.
    for _ in terms.size..3 { ui.label("") }
  })
}

fn box_row(game: Game, term: Term, second: Int) {
  is_waiting = second < term.start
  left: Text = if is_waiting { "waits" } else { minutes_text(term.time_left(game.rules, second)) }
  who = "#{term.penalty.served_by} {term.penalty.kind.title}"
  style = Style { color: if term.shortens_team() and not is_waiting { :red } else { :usual } }
  ui.label(
    "{who.pad_end(15)}{left.pad_start(5)}  out {wording.release_text(game, term)}",
    style: style,
  )
}
