// The coaches' signatures, and what takes them off.
import ./helpers/keys { both_sign, clear, done, home_signs, to_bottom, up, visitors_sign }
import ./helpers/samples { full_game, game_with, goal, penalty }
import ./helpers/scorer { Scorer }

test "the coaches can scroll to the end of the sheet" {
  var scorer = Scorer(game_with())
  expect scorer.press("4").contains("BOX LACROSSE GAME SHEET")
  expect scorer.press(to_bottom).contains("Matching penalties  Cancel")
}

test "a coach signs by name, and any change takes both signatures off" {
  var scorer = Scorer(game_with([goal("1 9:00", :home)]))
  expect scorer.press("4h \r").contains("Coach's name: this can't be blank.")
  expect scorer.press("A. Hill\r").contains("Hawks: signed by A. Hill")
    and scorer.state.sheet_to_save() is none
  _ = scorer.press(visitors_sign)
  expect scorer.state.sheet_to_save() is not none

  screen = scorer.press(each("2d4", "1nx{done}4", "1\r\rx\r4", "3\r{clear}4{done}4"))
  expect screen.count(": not signed") == 2 and scorer.state.sheet_to_save() is none
}

test "the signatures come back when the game is again the one that was signed" {
  game = game_with([goal("1 9:00", :home)])
  var scorer = Scorer(game)
  _ = scorer.press(both_sign)
  signed = scorer.state.sheet_to_save()?.text() else panic("both have signed")
  expect scorer.press("2d4").count(": not signed") == 2

  // The goal is put back by undo, or typed in again.
  screen = scorer.press(each("u", "2g\r900\rh\r9{done}4"))
  expect screen.contains("Hawks: signed by A. Hill")
    and screen.contains("Wolves: signed by B. Jacobs")
  expect scorer.game() == game and scorer.state.sheet_to_save()?.text() == signed
}

test "the signatures come back when a penalty is deleted and typed again, though it's now last" {
  var scorer = Scorer(full_game([], [penalty("1 15:00", :home, 4), penalty("1 9:00", :home, 5)]))
  scorer.expect_signatures()
  _ = scorer.press("{up}dp\r1500\rh\r4{done}")
  expect scorer.state.sheet_to_save() is not none
}

test "undo doesn't bring back a signature whose coach has since signed another version" {
  var scorer = Scorer(game_with([goal("1 9:00", :home)]))
  screen = scorer.press("{both_sign}2d4{home_signs}uu")
  expect screen.contains("Hawks: not signed") and screen.contains("Wolves: signed by B. Jacobs")
  expect scorer.state.sheet_to_save() is none
}

test "undo takes the signatures off if it goes back past the game that was signed" {
  var scorer = Scorer(game_with([goal("1 9:00", :home)]))
  expect scorer.press("2d{both_sign}uu").count(": not signed") == 2
  expect scorer.state.sheet_to_save() is none
}
