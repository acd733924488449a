// The rules of a game, and those that the league's new games start with.
import server/scenarios { read_file, run_command, wait, write_file }
import /src/game { Game }
import /src/main { on_machine }
import ./helpers/keys { add_players, clear, done, down, escape }
import ./helpers/machine { open, press, quit, screen }
import ./helpers/reading { words_of }
import ./helpers/samples { full_game, game_with, goal, penalty }
import ./helpers/scorer { Scorer }

test "the screen shows the league's rules" {
  var scorer = Scorer(Game {})
  expect scorer.press("3").contains("Major               5:00, ended by 2 power-play goals")
}

test "a change to the rules works the game out again" {
  var scorer = Scorer(game_with([goal("1 12:30", :visitors)], [penalty("1 15:00", :home, 4)]))
  expect scorer.press("").contains("5 on 5 even")
  expect scorer.press("3\r{down.repeat(6)}{clear}3{done}").contains("Minor               3:00")
  expect scorer.press("2").contains("5 on 4 power play")
}

test "rules that make no sense, or that leave no room for an event, are refused" {
  game = game_with([goal("1 17:00", :visitors)])
  var scorer = Scorer(game)
  expect scorer.press("3\r\r{clear}15{done}")
    .contains("A period of 15:00 has no room for the goal at P1 17:00.")
  expect scorer.press("{escape}\r\r{clear}0{done}").contains("Period length: this can't be 0.")
  expect scorer.press("{escape}\r{down.repeat(5)}{clear}5{done}")
    .contains("Fewest runners: type a number from 1 to 4.")
  expect scorer.game() == game
}

test "a change in the number of periods keeps each event's period number" {
  (periods, first, second) = each((4, "P3 5:00", "P4 9:00"), (2, "OT 5:00", "OT2 9:00"))
  var scorer = Scorer(full_game())
  _ = scorer.press("2g3\r500\rh\r9{done}gOT\r900\rv\r9{done}")
  screen = words_of(scorer.press("3\r{clear}{periods}{done}2"))
  expect screen.contains("{first} Hawks GOAL #9") and screen.contains("{second} Wolves GOAL #9")
}

test "fewer periods are refused if an event doesn't fit in the overtime" {
  game = full_game([goal("3 15:00", :home)])
  var scorer = Scorer(game)
  expect scorer.press("3\r{clear}2{done}")
    .contains("A period of 10:00 has no room for the goal at OT 15:00.")
  expect scorer.game() == game
}

test "the league's rules go to new games, and leave older ones alone" with scenarios {
  on_machine(() => {
    older = open("older")
    press(older, add_players, "Ike")
    quit(older)

    editing = open("editing")
    press(editing, "3\r\r{clear}15{done}", "differ from the league's")
    press(editing, "l", "are the league's")
    quit(editing)

    for (folder, periods) in [("newer", "3 of 15:00"), ("older", "3 of 20:00")] {
      program = open(folder)
      press(program, "3", periods)
      quit(program)
    }
  })
}

test "rules that are kept for the league replace those that another window kept" with scenarios {
  on_machine(() => {
    first = open("first")
    second = open("second")
    press(second, "3\r\r{clear}15{done}l", "3 of 15:00")
    wait(1s)
    press(first, "3l", "3 of 20:00")
    quit(first)
    quit(second)

    newer = open("newer")
    press(newer, "3", "3 of 20:00")
    quit(newer)
  })
}

test "--rules names another file for the league's rules, and a game keeps its own" with scenarios {
  on_machine(() => {
    write_file("junior.json", `{"period_seconds": 900}`)
    first = open("first --rules junior.json")
    press(first, "3", "3 of 15:00")
    press(first, "\r{down.repeat(6)}{clear}3{done}l", "Minor               3:00")
    quit(first)
    expect read_file("league-rules.json") is none

    for (arguments, period, minor, remark) in [
      ("second --rules junior.json", "15:00", "3:00", "These are the league's rules"),
      ("third", "20:00", "2:00", "These are the league's rules"),
      ("first", "15:00", "3:00", "These differ from the league's rules"),
    ] {
      program = open(arguments)
      press(program, "3", remark)
      rules = words_of(screen(program))
      expect rules.contains("3 of {period}") and rules.contains("Minor {minor},")
      quit(program)
    }

    // Even a game that has its own rules doesn't open once the league's are damaged.
    write_file("league-rules.json", `{`)
    result = run_command("first")
    expect result.exit_code == 1 and result.stderr.contains("the league's rules can't be read")
  })
}
