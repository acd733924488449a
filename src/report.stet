// The whole sheet as plain text. The coaches review exactly the text that's then saved.
import unicode
import unicode/wrapping
import ./clock { minutes_text }
import ./game { Game, Side }
import ./names { player_name }
import ./sheet { Event, Sheet }
import ./totals
import ./wording { EventRow }

// A piece of the sheet. A detail is one line, which hasn't been indented or wrapped yet.
type Piece = finished(Text) | detail(Text)

pub type Report { pieces: List<Piece> = [] }

pub fn report(sheet: Sheet) -> Text { Report(sheet).text() }

pub fn Report.new(sheet: Sheet) -> Report {
  game = sheet.game
  events = sheet.events()
  var made = Report {}
  made.add("BOX LACROSSE GAME SHEET\n")
  if not game.occasion.is_empty() { made.add("{game.occasion}\n") }
  made.add(section(wording.score_line(game), score_by_period(game)))
  made.add_events(
    "GOALS, with the score and the runners on the floor",
    sheet,
    events.filter(event => event is :goal(_)),
  )
  made.add_events(
    "PENALTIES, with the start and the release",
    sheet,
    events.filter(event => event is :penalty(_)),
  )
  made.add(section("TIME CARRIED OVER", carried_over(sheet)))
  if not game.goalie_changes.is_empty() {
    made.add_events("GOALIES", sheet, events.filter(event => event is :goalie_change(_)))
    for side in Side.all { made.add("\n{time_in_net(sheet, side)}") }
  }

  for side in Side.all {
    made.add(section(wording.team_title(game, side), roster(sheet, side)))
  }

  rules = wording.rule_lines(game.rules).map(((name, setting)) => row([name, setting]))
  made.add(section("RULES", unicode.format_table(rules, [])))
  made
}

pub fn Report.text(self) -> Text {
  var text = Text()
  for piece in @pieces {
    match piece {
      :finished(lines) => text.add(lines)
      :detail(detail) => for line in wrapped(detail) { text.add("{indent}{line}\n") }
    }
  }

  text
}

// The text as earlier versions saved it, with each detail on one line however long.
pub fn Report.unwrapped_text(self) -> Text {
  var text = Text()
  for piece in @pieces {
    match piece {
      :finished(lines) => text.add(lines)
      :detail(detail) => text.add("{indent}{detail}\n")
    }
  }

  text
}

fn Report.add(edit self, take lines: Text) { @pieces.push(:finished(lines)) }

fn heading(title: Str) -> Text { "\n{title}\n" }

fn section(title: Str, body: Str) -> Text {
  heading(title) + if body.is_empty() { "None\n" } else { body }
}

fn row(cells: [Text]) -> List<Text> { copy cells }

fn score_by_period(game: Game) -> Text {
  periods = totals.periods_played(game)
  var rows: List<List<Text>> = [
    row([""]) + periods.map(period => clock.period_name(game.rules, period)) + row(["Total"]),
  ]
  for side in Side.all {
    counts = totals.score_by_period(game, side).map(goals => "{goals}")
    rows.push(row([game.team(side).name]) + counts + row(["{game.score(side)}"]))
  }

  unicode.format_table(rows, [])
}

// Each event has a row, and its details below it.
fn Report.add_events(edit self, title: Str, sheet: Sheet, events: [Event]) {
  if events.is_empty() { return @add(section(title, "")) }
  @add(heading(title))
  rows = events.map(event => wording.event_row(sheet, event))
  cells = rows.map(own => row([own.time, own.team, own.title, own.outcome]))
  for index, line in unicode.format_table(cells, []).lines() {
    event = events[index]
    @add("{fitted_row(sheet, event, rows[index], line)}\n")
    for detail in wording.event_details(sheet, event).lines() { @pieces.push(:detail(detail)) }
  }
}

// What the Review page shows of a line on 80 columns, before it wraps.
const review_width = 77

const indent = "    "
const detail_width = review_width - indent.size

// Breaks a detail at its spaces, and inside a word only if that's too wide for a line of its own.
fn wrapped(detail: Str) -> List<Text> {
  if unicode.display_width(detail) <= detail_width { return [detail] }
  wrapping
    .at_spaces(detail, F64(detail_width), word => F64(unicode.display_width(word)))
    .flat_map(line => cut_to_fit(line))
}

fn cut_to_fit(line: Str) -> List<Text> {
  if unicode.display_width(line) <= detail_width { return [line] }
  var pieces = List<Text>(), piece = Text()
  for char in unicode.graphemes(line) {
    if unicode.display_width(piece) + unicode.display_width(char) > detail_width {
      pieces.push(replace(edit piece, ""))
    }

    piece.add(char)
  }

  pieces + [piece]
}

// Where a mark or a tag would wrap, the row gives up its alignment, and then the end of the team's
// name.
fn fitted_row(sheet: Sheet, event: Event, own: EventRow, aligned: Str) -> Text {
  if unicode.display_width(aligned) <= review_width { return aligned }
  if not own.is_marked and not wording.is_tagged(sheet, event) { return aligned }
  (before, after) = ("{own.time}  ", "  {own.title}  {own.outcome}")
  teams = wording.team_labels(sheet.game, review_width - unicode.display_width(before + after))
  "{before}{teams[Int(sheet.side_of(event))]}{after}"
}

fn carried_over(sheet: Sheet) -> Text {
  game = sheet.game
  var rows = List<List<Text>>()
  for period in totals.periods_played(game)[1..] {
    for side in Side.all {
      for carried in totals.carried_into(sheet, period, side) {
        rows.push([
          "Into {clock.period_name(game.rules, period)}",
          game.team(side).name,
          player_name(game, side, carried.term.server()),
          carried.term.penalty.kind.title,
          minutes_text(carried.seconds),
        ])
      }
    }
  }

  unicode.format_table(rows, [:left, :left, :left, :left, :right])
}

fn time_in_net(sheet: Sheet, side: Side) -> Text {
  var rows: List<List<Text>> = [[sheet.game.team(side).name, "Time in net", "Goals against"]]
  for own in totals.net_totals(sheet, side) {
    name: Text = match own.minder {
      :goalie(number) => player_name(sheet.game, side, number)
      :empty_net => "Empty net"
      :not_recorded => "Not recorded"
    }

    rows.push([name, minutes_text(own.seconds), "{own.goals_against}"])
  }

  unicode.format_table(rows, [:left, :right, :right])
}

fn roster(sheet: Sheet, side: Side) -> Text {
  var rows: List<List<Text>> = [["#", "Name", "Goals", "Assists", "Penalties"]]
  for own in totals.player_totals(sheet, side) {
    var time = minutes_text(own.penalty_seconds)
    if own.is_ejected { time.add(" + game") }
    rows.push(["{own.player.number}", own.player.name, "{own.goals}", "{own.assists}", time])
  }

  unicode.format_table(rows, [:right, :left, :right, :right, :right])
}
