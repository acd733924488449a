// The screens in a small window, and with the longest names and figures.
import random
import extra/term_ui as ui
import /src/game { Game, Goal, Player, Side, Team }
import /src/rules { Rules }
import /src/wording
import ./helpers/keys { escape, home_signs, page_down, to_top, up }
import ./helpers/reading { rows_that_need_a_server, words_of }
import ./helpers/samples { bench_penalty, busy_game, game_with, goal, penalty, pull, started_game }
import ./helpers/scorer { Scorer }

test "every page and form can be drawn at any size" (columns: u8, rows: u8) {
  var scorer = Scorer(busy_game())
  scorer.session.resize((Int(columns), Int(rows)))
  for keys in ["1", "\r", "{escape}2", "p", "{escape}k", "{escape}3", "\r", "{escape}4", "h"] {
    _ = scorer.press(keys)
  }
}

test "on 80 columns, the Game page's key help is whole" {
  var scorer = Scorer(started_game())
  expect scorer.press("").lines()[23].trim()
    == "g goal  k goalie  p penalty  a same time  enter edit  d delete  u undo  q quit"
}

test "long team names don't push the score off the screen" {
  var game = game_with([goal("1 9:00", :visitors)])
  game.home.name = "Six Nations Rivermen"
  game.visitors.name = "Akwesasne Thunder"
  var scorer = Scorer(game)
  expect scorer.press("").contains("Six Nations Rivermen 0, Akwesasne Thunder 1")
}

test "a very long team name doesn't hide the score, or whether its coach has signed" {
  var game = game_with([goal("1 9:00", :visitors)])
  game.home.name = "Kahnawà:ke Mohawks Senior B Lacrosse Club"
  game.visitors.name = "Onondaga Nation Redhawks Senior B Lacrosse"
  var scorer = Scorer(game)
  screen = scorer.press("4{home_signs}")
  expect screen.contains(": signed by A. Hill") and screen.contains(": not signed")
  expect screen.lines()[0].trim().ends_with(" 1")
}

test "the list of events tells apart two teams whose names begin alike" {
  var game = game_with([goal("1 9:00", :home), goal("1 8:00", :visitors)])
  game.home.name = "Six Nations Rivermen"
  game.visitors.name = "Six Nations Slash"
  var scorer = Scorer(game)
  screen = words_of(scorer.press(""))
  expect screen.contains("P1 9:00 Home GOAL #9") and screen.contains("P1 8:00 Visitors GOAL #9")

  scorer.session.resize((120, 24))
  expect words_of(scorer.press("")).contains("P1 9:00 Six Nations Rivermen GOAL #9")
}

test "a time in a second overtime is listed whole" {
  var scorer =
    Scorer(Game { ..game_with([goal("5 14:35", :home)]), rules: Rules { overtime_seconds: 1200 } })

  expect words_of(scorer.press("")).contains("OT2 14:35 Hawks GOAL #9")
}

// Names from these often begin alike.
fn random_name(edit rng: random.Rng) -> Text {
  words = ["Six Nations", "Kahnawà:ke", "Senior B", "A"]
  List.filled_by(1 + rng.below(6), _ => words[rng.below(words.size)]).join(" ")
}

// Each team has the widest kinds of row, in a period that may be far into overtime.
fn wide_game(edit rng: random.Rng) -> Game {
  players = [20, 21, 22, 23, 24].map(number => Player { number, name: "Jo" })
  var game = Game {
    rules: Rules { period_seconds: 5999, overtime_seconds: 5999 },
    home: Team { name: random_name(edit rng), players },
    visitors: Team { name: random_name(edit rng), players },
  }

  period = 1 + rng.below(99)
  for side in Side.all {
    game.goals.push(Goal { ..goal("{period} 50:0{Int(side)}", side, 20), assists: [21, 22] })
    game.penalties.push(penalty("{period} 40:00", side, 23, :game_misconduct))
    for _ in 0..4 {
      game.penalties.push(penalty("{period} 30:00", side, 24, :major))
    }
  }

  game
}

test "on 80 columns, no figure is cut short and the teams can be told apart" (seed: u64) {
  var rng = random.new(seed)
  game = wide_game(edit rng)
  var scorer = Scorer(game), team_cells = Map<Text, Side>()
  for event in reverse scorer.state.sheet.events() {
    side = match event {
      :goal(index) => scorer.game().goals[index].side
      :goalie_change(index) => scorer.game().goalie_changes[index].side
      :penalty(index) => scorer.game().penalties[index].side
    }

    // What's left of the selected row, without its time and its figures, is the team.
    whole = wording.event_row(scorer.state.sheet, event)
    row = words_of(ui.highlighted_text(scorer.render()))
    (_, some(rest)) = row.cut_text("{whole.time} ") else panic("the time is cut")
    (team, some(remark)) =
      rest.cut_text(words_of("{whole.title} {whole.outcome}")) else panic("a figure is cut")
    expect not remark.contains("…") and team_cells.get_or_insert(team, side) == side
    _ = scorer.press(up)
  }

  screen = scorer.press("4")
  expect screen.lines()[0].contains(" 1, ") and screen.lines()[0].trim().ends_with(" 1")
  expect screen.count(": not signed") == 2
}

test "on 80 columns, a row that needs a server says so whole, beside its figures" (seed: u64) {
  var rng = random.new(seed)
  var game = wide_game(edit rng)
  period = game.latest_period()
  game.rules.minor_seconds = 1 + rng.below(5999)
  game.penalties.push(penalty("{period} 40:00", :home, 23, :major))
  for _ in 0..2 {
    game.penalties.push(bench_penalty("{period} 10:00", :visitors, 20))
  }

  var scorer = Scorer(game)
  marked = scorer.state.sheet.events()
    .filter(event => wording.event_row(scorer.state.sheet, event).is_marked)
  expect marked.size == 2

  // A short window has a scroll bar, so the rows are looked for a page at a time.
  scorer.session.resize((80, 20))
  var rows = Set.of(rows_that_need_a_server(scorer.press("{each("2", "4")}{to_top}")))
  for _ in 0..10 {
    rows.extend(rows_that_need_a_server(scorer.press(page_down)))
  }

  expect rows.size == 2
  for index, row in rows.keys() {
    whole = wording.event_row(scorer.state.sheet, marked[index])
    expect row.starts_with("{whole.time} ")
    expect "{row}  needs a server".ends_with(" {whole.title} {whole.outcome}")
  }
}

test "on 80 columns, a goal's tags are whole and on its row" (seed: u64) {
  var rng = random.new(seed)
  var game = wide_game(edit rng)
  period = game.latest_period()
  game.rules.runners = 9
  game.penalties.push(penalty("{period} 51:00", :visitors, 23))
  game.goalie_changes = Side.all.map(side => pull("{period} 50:30", side))
  for second in 10..30 {
    game.goals.push(goal("{period} 60:{second}", Side.all[second % 2], 20))
  }

  var scorer = Scorer(game), rows = List<Text>()
  scorer.session.resize((80, 20))
  for keys in ["{each("2", "4")}{to_top}"] + List.filled(10, Text(page_down)) {
    rows.extend(scorer.press(keys).lines().map(line => words_of(line)))
  }

  expect rows.any(row => row.contains("GOAL #20 (#21, #22) 10-11 9 on 10 short-handed EA EN"))
}
