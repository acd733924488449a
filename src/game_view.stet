// The page that lists the game's events, and shows the box as it stood after the selected one.
import unicode
import extra/term_ui as ui
import extra/tui { Style }
import ./app { App }
import ./clock { minutes_text }
import ./form { Question }
import ./game { Game, Side }
import ./nets
import ./penalty_box { Term }
import ./sheet { Event, Sheet }
import ./wording

// These have room for "OT98 99:59", "GOAL #22 (#33, #44)" and "OT98 99:59 → OT98 94:59  cancelled".
const time_width = 10
const event_width = 19
const outcome_width = 34

const most_box_rows = 7

pub fn show(edit state: App) {
  events = state.sheet.events()
  ui.panel("Goals and penalties", height: :fill, () => {
    if events.is_empty() {
      return ui.text("Nothing yet. Press g for a goal, p for a penalty, or k for a goalie change.")
    }

    ui.with_size((width, _) => event_list(edit state, events, width))
  })

  if ui.is_pressed(:char('g'), help: "goal") { state.open(:goal(none)) }
  if ui.is_pressed(:char('k'), help: "goalie") { state.open(:goalie_change(none)) }
  if ui.is_pressed(:char('p'), help: "penalty") { state.open(:penalty(none)) }
  if events.get(state.event_row) is some(event) {
    ui.column(padding: (1, 0), () => ui.text(wording.event_details(state.sheet, event)))
    boxes(state.sheet, event)
    event_keys(edit state, event)
  }
}

fn event_list(edit state: App, events: [Event], width: Size) {
  // The teams get the room that the other columns, the gaps and the scroll bar leave.
  room = width - time_width - event_width - outcome_width - 4
  teams = wording.team_labels(state.sheet.game, max(room, "Visitors".size))
  name_width =
    max(max(unicode.display_width(teams[0]), unicode.display_width(teams[1])), "Team".size)
  rest = width - time_width - name_width - 3
  columns = [
    ui.TableColumn { title: "Time", width: :fixed(time_width) },
    ui.TableColumn { title: "Team", width: :fixed(name_width) },
    ui.TableColumn { title: "{"Event".pad_end(event_width)} Score and floor, or time served" },
  ]

  state.event_row = ui.table_list(
    "events",
    columns,
    events.size,
    state.event_row,
    (row, column) => {
      event = events[row]
      ui.label(
        row_cells(state.sheet, event, teams, rest)[column],
        style: row_style(state.sheet, event),
      )
    },
  )
}

fn event_keys(edit state: App, event: Event) {
  if ui.is_pressed(:char('a'), help: "same time") {
    state.open_penalty_with(event)
    ui.focus(Question.team.name)
  }

  if ui.is_pressed(:enter, help: "edit") {
    state.open(match event {
      :goal(index) => :goal(index)
      :goalie_change(index) => :goalie_change(index)
      :penalty(index) => :penalty(index)
    })
  }

  if ui.is_pressed(:char('d'), help: "delete") { state.remove_event(event) }
}

// The event and its outcome share the last cell, of this width, so that "needs a server" can have
// the room that a penalty's short title leaves.
fn row_cells(sheet: Sheet, event: Event, teams: [Text], width: Int) -> List<Text> {
  row = wording.event_row(sheet, event)
  var outcome = copy row.outcome, title_width = event_width
  if row.is_marked {
    title_width = min(event_width, width - 1 - unicode.display_width(outcome))
  } else if event is :penalty(index) {
    outcome.add("  {remark(sheet.timeline.terms[index])}")
  }

  [
    row.time,
    teams[Int(sheet.side_of(event))],
    "{unicode.pad_end(row.title, title_width)} {outcome}",
  ]
}

// Why a penalty didn't simply run from its call for its full time.
fn remark(term: Term) -> Str {
  if term.is_cancelled { return "cancelled" }
  if term.ended_by is not none and not term.is_wiped_out { return "goal" }
  if term.start > term.called { "queued" } else { "" }
}

fn row_style(sheet: Sheet, event: Event) -> Style {
  :goal(index) = event else return Style {}
  floor = sheet.timeline.situations[index]
  Style { bold: true, color: if floor.attackers == floor.defenders { :green } else { :yellow } }
}

// Both teams' boxes as the clock starts again after this event.
fn boxes(sheet: Sheet, event: Event) {
  game = sheet.game
  second = sheet.second_of(event)
  unserved = Side.all.map(side => sheet.unserved_at(side, second).sorted_by(term => term.start))

  // The usual three rows are always there, so that the list above seldom changes its height.
  rows = max(unserved[0].size, unserved[1].size).clamp(3, most_box_rows)
  ui.row(
    () => for side in Side.all {
      extra = Int(nets.is_empty_at(game, side, second))
      runners = (sheet.runners_at(side, second) + extra).with_noun("runner", "runners")
      ui.panel(
        "Then {runners}: {game.team(side).name}",
        width: :fill,
        height: :fixed(rows + 2),
        () => {
          owed = unserved[Int(side)]
          listed = terms_to_list(owed)
          for term in listed { box_row(game, term, second) }
          if listed.size < owed.size { ui.label("+{owed.size - listed.size} more") }
        },
      )
    }
  )
}

// A crowded box keeps its last row to count the rest. It lists the penalties that cost a runner
// before any others, since those are the releases to call. `owed` is in the order that they begin.
fn terms_to_list(owed: [Term]) -> List<Term> {
  if owed.size <= most_box_rows { return copy owed }
  by_urgency = List.filled_by(owed.size, at => at).sorted_by(at => not owed[at].shortens_team())
  by_urgency.first_items(most_box_rows - 1).sorted().map(at => owed[at])
}

fn box_row(game: Game, term: Term, second: Int) {
  is_waiting = second < term.start
  left: Text = if is_waiting { "waits" } else { minutes_text(term.time_left(game.rules, second)) }
  who = "#{term.server()} {term.penalty.kind.title}"
  style = Style { color: if term.shortens_team() and not is_waiting { :red } else { :usual } }
  ui.label(
    "{who.pad_end(15)}{left.pad_start(5)}  out {wording.release_text(game, term)}",
    style: style,
  )
}
