// The whole sheet as plain text. The coaches review exactly the text that's then saved.
import unicode
import ./clock { Period, minutes_text }
import ./game { Game, Side }
import ./sheet { Event, Sheet }
import ./wording

pub fn report(sheet: Sheet) -> Text {
  game = sheet.game
  events = sheet.events()
  var text = "BOX LACROSSE GAME SHEET\n"
  if not game.occasion.is_empty() { text.add("{game.occasion}\n") }
  text.add(section(wording.score_line(game), score_by_period(game)))
  text.add(
    section(
      "GOALS, with the score and the runners on the floor",
      event_table(sheet, events.filter(event => event is :goal(_))),
    )
  )
  text.add(
    section(
      "PENALTIES, with the start and the release",
      event_table(sheet, events.filter(event => event is :penalty(_))),
    )
  )
  text.add(section("TIME CARRIED OVER", carried_over(sheet)))
  for side in Side.all {
    text.add(section(wording.team_title(game, side), roster(game, side)))
  }

  rules = wording.rule_lines(game.rules).map(((name, setting)) => row([name, setting]))
  text + section("RULES", unicode.format_table(rules, []))
}

fn section(title: Str, body: Str) -> Text {
  "\n{title}\n{if body.is_empty() { "None\n" } else { body }}"
}

fn row(cells: [Text]) -> List<Text> { copy cells }

fn periods_played(game: Game) -> List<Period> {
  List.filled_by(max(game.rules.periods, game.latest_period()), index => Period(index + 1))
}

fn score_by_period(game: Game) -> Text {
  periods = periods_played(game)
  var rows: List<List<Text>> = [
    row([""]) + periods.map(period => clock.period_name(game.rules, period)) + row(["Total"]),
  ]
  for side in Side.all {
    counts = periods.map(
      period => "{game.goals.count(goal => goal.side == side and goal.at.period == period)}"
    )
    rows.push(row([game.team(side).name]) + counts + row(["{game.score(side)}"]))
  }

  unicode.format_table(rows, [])
}

// Each event has a row, and a line of details below it.
fn event_table(sheet: Sheet, events: [Event]) -> Text {
  aligned = unicode.format_table(events.map(event => wording.event_cells(sheet, event)), [])
  var text = Text()
  for index, line in aligned.lines() {
    text.add("{line}\n    {wording.event_details(sheet, events[index])}\n")
  }

  text
}

fn carried_over(sheet: Sheet) -> Text {
  game = sheet.game
  var rows = List<List<Text>>()
  for period in periods_played(game)[1..] {
    second = clock.period_start(game.rules, period)
    for side in Side.all {
      for term in sheet.unserved_at(side, second) {
        rows.push([
          "Into {clock.period_name(game.rules, period)}",
          game.team(side).name,
          wording.player_name(game, side, term.penalty.served_by),
          term.penalty.kind.title,
          minutes_text(term.time_left(game.rules, second)),
        ])
      }
    }
  }

  unicode.format_table(rows, [:left, :left, :left, :left, :right])
}

// A player's penalty time is what was given, whoever served it and however it ended.
fn roster(game: Game, side: Side) -> Text {
  goals = game.goals.filter(goal => goal.side == side)
  penalties = game.penalties.filter(penalty => penalty.side == side)
  var rows: List<List<Text>> = [["#", "Name", "Goals", "Assists", "Penalties"]]
  for player in game.team(side).players {
    own = penalties.filter(penalty => penalty.offender == some(player.number))
    var time = minutes_text(own.sum(penalty => Int(game.rules.length_of(penalty.kind))))
    if own.any(penalty => penalty.kind is :game_misconduct) { time.add(" + game") }
    rows.push([
      "{player.number}",
      player.name,
      "{goals.count(goal => goal.scorer == player.number)}",
      "{goals.count(goal => goal.assists.has(player.number))}",
      time,
    ])
  }

  unicode.format_table(rows, [:right, :left, :right, :right, :right])
}
