// The teams' names and their players.
import random
import /src/game { Game, Goal, Player, Side }
import /src/report { report }
import /src/sheet { Sheet }
import ./helpers/keys { clear, done, down, escape }
import ./helpers/random_games { random_game, random_side, squad }
import ./helpers/reading { net_rows, section_of, words_of }
import ./helpers/samples { full_game, game_with, goal, penalty, started_game, verdict }
import ./helpers/scorer { Scorer }

fn Scorer.typed(self) -> List<Text> {
  dialog = @state.dialog else panic("no form is open")
  dialog.form.fields.map(field => field.text)
}

test "a new team's name is typed into an empty field" {
  var scorer = Scorer(Game {})
  expect words_of(scorer.press("n")).contains("Visiting team Visitors")
  expect scorer.press("Six Nations Arrows{done}").lines()[0].trim()
    == "Six Nations Arrows 0, Visitors 0"
  _ = scorer.press("n")
  expect scorer.typed() == ["Six Nations Arrows", "", ""]
}

test "a team's name has only what a scorer typed, or else its default" {
  side = each(Side.all)
  default = ["Home", "Visitors"][Int(side)]
  (earlier, typed) = (each("", "Homer", "Visitors 2"), each("", " ", "Arrows"))
  var scorer = Scorer(Game {})
  for text in [earlier, typed] { _ = scorer.press("n{down.repeat(Int(side))}{text}{done}") }

  name = "{earlier}{typed}"
  expect scorer.state.dialog is none
  expect scorer.game().team(side).name == if name.is_blank() { default } else { name.trim() }
  expect scorer.game().team(side.other()) == Game {}.team(side.other())
}

test "a name that was given can't be blanked, and the teams' names have to differ" {
  var named = Scorer(game_with()), unnamed = Scorer(Game {})
  expect named.press("n{clear}{done}").contains("Home team: this can't be blank.")
  expect unnamed.press("n{clear}Visitors{done}").contains("the teams need different names")
  expect named.game() == game_with() and unnamed.game() == Game {}
}

test "each roster is entered in one go, and kept in order of number" {
  var scorer = Scorer(Game {})
  _ = scorer.press("1n{clear}Hawks\r{clear}Wolves\r\r")
  _ = scorer.press("a22\rKaronhiá:ke\r7\r Ben \r{escape}")
  screen = scorer.press("\ta7\rCody\r{escape}")
  expect scorer.game().home.players
    == [Player { number: 7, name: "Ben" }, Player { number: 22, name: "Karonhiá:ke" }]
  expect scorer.game().visitors.players == [Player { number: 7, name: "Cody" }]
  expect screen.contains("22  Karonhiá:ke") and screen.contains("Hawks 0, Wolves 0")
}

test "teammates can't share a number" {
  var game = game_with()
  game.visitors.players.push(Player { number: 3, name: "Jo" })
  expect verdict(game) == "Wolves can't have two players who wear #3."
}

test "00 and 0 are one number" {
  var scorer = Scorer(full_game())
  expect scorer.press("1a00\rZed\r{escape}").contains("│ 0  Zed")
  expect scorer.press("a0\rAl\r").contains("Hawks can't have two players who wear #0.")
  expect words_of(scorer.press("{escape}2g\r1400\rh\r00{done}")).contains("Hawks GOAL #0 1-0")
}

test "a player can be removed unless an event names them, and undo brings them back" {
  game = game_with([goal("1 9:00", :home, 1)])
  var scorer = Scorer(game)
  expect scorer.press("1d").contains("#1 has to be on the Hawks roster for the goal at P1 9:00.")
  expect scorer.press("{down}d").contains("Removed #2 Ben.")
    and scorer.game().home.players.size == 8
  expect scorer.press("uu").contains("There's nothing to undo.") and scorer.game() == game
}

test "a player who gets a new number keeps their events" {
  var scorer = Scorer(
    game_with(
      [
        goal("1 9:00", :home, 1),
        goal("1 8:00", :visitors, 1),
        Goal { ..goal("1 7:00", :home), assists: [2, 1] },
      ],
      [penalty("1 5:00", :home, 1)],
    )
  )

  _ = scorer.press("1\r5{done}")
  expect scorer.game().goals.map(scored => scored.credited()) == [[15], [1], [9, 2, 15]]
  expect scorer.game().penalties == [penalty("1 5:00", :home, 15)]
}

test "a goalie who gets a new number keeps their changes" {
  var scorer = Scorer(started_game())
  _ = scorer.press("1{down.repeat(20)}\r{clear}35{done}")
  expect scorer.game().goalie_changes.map(change => change.goalie) == [35, 30]
}

test "a new number changes nothing on the sheet but that player's number" (seed: u64) {
  var rng = random.new(seed)
  game = random_game(edit rng)
  side = random_side(edit rng)
  number = rng.below(squad)
  var changed = copy game
  changed.replace_player(side, number, Player { number: 77, name: "Player{number}" })
  before = report(Sheet(game))
  after = report(Sheet(changed))
  for heading in [
    "GOALS, with the score and the runners on the floor",
    "PENALTIES, with the start and the release",
    "TIME CARRIED OVER",
  ] {
    expect section_of(after, heading).map(line => line.replace("#77", "#{number}"))
      == section_of(before, heading)
  }

  team = game.team(side).name
  expect net_rows(after, team).map(row => row.replace("#77", "#{number}")) == net_rows(before, team)
}
