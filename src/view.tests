import ./tests/helpers/keys { clear, done, down, up }
import ./tests/helpers/reading { strengths, words_of }
import ./tests/helpers/samples { full_game, game_with, goal, penalty }
import ./tests/helpers/scorer { Scorer }

test "a forgotten penalty relabels a later goal" {
  var scorer = Scorer(game_with([goal("2 19:30", :visitors)]))
  screen = words_of(scorer.press("p1\r30\rh\r4{done}"))
  expect screen.contains("5 on 4 power play") and screen.contains("P1 0:30 → P2 19:30 goal")
  expect screen.contains("That comes before 1 other event")
  expect scorer.press("d").contains("5 on 5 even")
}

test "a penalty whose kind is corrected keeps its place" {
  var scorer = Scorer(full_game())
  _ = scorer.press("2p\r1500\rh\r4{done}av\r3{done}ah\r5\rj{done}")
  _ = scorer.press("\r{down.repeat(4)}m{done}g\r1430\rv\r9{done}")
  expect scorer.penalty_rows() == [
    "Hawks Minor #4 P1 15:00 → P1 13:00 cancelled",
    "Hawks Minor #5 P1 15:00 → P1 14:30 goal",
    "Wolves Minor #3 P1 15:00 → P1 13:00 cancelled",
  ]

  expect strengths(scorer.press("g\r1400\rh\r5{done}")) == ["5 on 4 power play", "5 on 5 even"]
}

test "a penalty that's edited to be just like a later one stays selected, and can be typed back" {
  entered = full_game([], [4, 5, 6].map(number => penalty("1 15:00", :home, number)))
  var scorer = Scorer(entered)
  _ = scorer.press("{up}{up}\r\r\r\r{clear}6{done}\r\r\r\r{clear}4{done}")
  expect scorer.game() == entered
}
