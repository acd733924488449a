import random
import ./tests/helpers/samples { are_same_sheet, game_with, goal, penalty }

test "the order in which events are entered makes no difference" (seed: u64) {
  on_time = game_with(
    [
      goal("1 14:00", :visitors),
      goal("1 0:10", :home),
      goal("2 19:30", :home),
      goal("4 9:00", :home),
    ],
    [
      penalty("1 15:00", :home, 1, :major),
      penalty("1 15:00", :home, 1),
      penalty("1 14:40", :home, 2),
      penalty("1 14:20", :home, 3),
      penalty("1 1:00", :visitors, 3, :major),
      penalty("3 0:30", :visitors, 4),
    ],
  )

  var rng = random.new(seed), late = copy on_time
  rng.shuffle(edit late.goals)
  rng.shuffle(edit late.penalties)
  expect are_same_sheet(Sheet(late), Sheet(on_time)) and Sheet(late).game == on_time
}

test "matching penalties give the same sheet, whichever team's was forgotten" {
  home = penalty("1 9:00", :home, 1)
  visitor = penalty("1 9:00", :visitors, 2)
  expect are_same_sheet(
    Sheet(game_with([], [visitor, home])),
    Sheet(game_with([], [home, visitor])),
  )
}
