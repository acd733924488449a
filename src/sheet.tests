import random
import ./tests/helpers/samples {
  are_same_sheet, bench_penalty, delayed, game_with, goal, goes_in, penalty, pull, started_game,
  verdict,
}

test "the order in which events are entered makes no difference" (seed: u64) {
  on_time = game_with(
    [
      goal("1 14:00", :visitors),
      goal("1 0:10", :home),
      goal("2 19:30", :home),
      goal("4 9:00", :home),
    ],
    [
      penalty("1 15:00", :home, 1, :major),
      penalty("1 15:00", :home, 1),
      penalty("1 14:40", :home, 2),
      penalty("1 14:20", :home, 3),
      penalty("1 1:00", :visitors, 3, :major),
      penalty("3 0:30", :visitors, 4),
    ],
  )

  var rng = random.new(seed), late = copy on_time
  rng.shuffle(edit late.goals)
  rng.shuffle(edit late.penalties)
  expect are_same_sheet(Sheet(late), Sheet(on_time)) and Sheet(late).game == on_time
}

test "matching penalties give the same sheet, whichever team's was forgotten" {
  home = penalty("1 9:00", :home, 1)
  visitor = penalty("1 9:00", :visitors, 2)
  expect are_same_sheet(
    Sheet(game_with([], [visitor, home])),
    Sheet(game_with([], [home, visitor])),
  )
}

test "two players who are sitting out can take matching minors, though neither could alone" {
  misconducts = Side.all.map(side => penalty("1 15:00", side, 4, :misconduct))
  minors = Side.all.map(side => penalty("1 14:00", side, 4))
  expect verdict(game_with([], misconducts + minors)) == "ok"
  expect verdict(game_with([], misconducts + [minors[each(0, 1)]])) != "ok"
}

test "a goalie change that can't have happened is refused" {
  expect verdict(started_game([pull("1 20:01", :home)]))
    == "A period of 20:00 has no room for the goalie change at P1 20:01."
  expect verdict(started_game([goes_in("1 9:00", :visitors, 44)]))
    == "#44 has to be on the Wolves roster for the goalie change at P1 9:00."
  expect verdict(started_game([
    pull("1 0:00", :home),
    pull("1 0:00", :visitors),
    goes_in(each("1 0:00", "2 20:00"), :home, 31),
  ])) == "There's already a Hawks goalie change at P1 0:00."
}

test "a goalie change that alters nothing is accepted" {
  expect verdict(started_game([goes_in("1 9:00", :home, 30)])) == "ok"
  expect verdict(started_game([pull("1 9:00", :home), pull("1 8:00", :home)])) == "ok"
}

test "at one second, a goal comes first, then goalie changes, and then penalties" {
  changes = [pull("1 9:00", :visitors), pull("1 9:00", :home)]
  made = Sheet(started_game(changes, [goal("1 9:00", :home)], [penalty("1 9:00", :home, 4)]))
  expect made.events()[2..] == [:goal(0), :goalie_change(2), :goalie_change(3), :penalty(0)]
  expect made.side_of(:goalie_change(2)) == :home
}

test "a goalie serves no timed penalty, even one that's cancelled or comes with an ejection" {
  own = penalty("1 15:00", :home, 30, each(:minor, :major, :misconduct))
  other = each(
    Penalty { ..own, side: :visitors, offender: 4, served_by: 4 },
    Penalty { ..own, kind: :game_misconduct },
  )
  expect verdict(started_game([], [], [other, own]))
    == "Hawks #30 went in as the goalie at P1 20:00, so a teammate has to serve the {own.kind.name} at P1 15:00."
  expect verdict(started_game([], [], [other, Penalty { ..own, served_by: 7 }])) == "ok"
  expect verdict(started_game([goes_in("1 15:00", :home, 31)], [], [other, own])) == "ok"
}

test "a player can go in at the goal that frees them, and not while their penalty is queued" {
  change = goes_in("1 14:00", :home, 4)
  minor = penalty("1 15:00", :home, 4)
  expect verdict(started_game([change], [goal("1 14:00", :visitors)], [minor])) == "ok"

  full_box = [penalty("1 15:30", :home, 1, :major), penalty("1 15:30", :home, 2, :major)]
  expect verdict(started_game([change], [], full_box + [minor]))
    == "Hawks #4 can't go in at P1 14:00 while serving the minor at P1 15:00."
}

test "nobody has to serve a minor that's wiped out, whoever it's given to" {
  bench = bench_penalty("1 16:00", :home, 4, :major)
  (minor, others): (Penalty, List<Penalty>) = each(
    (delayed("1 15:00", :home, 30), []),
    (delayed("1 15:00", :home, 4), [penalty("1 16:00", :home, 4, :misconduct)]),
    (delayed("1 15:00", :home, 4), [penalty("1 16:00", :home, 4, :game_misconduct)]),
    (delayed("1 15:00", :home, 4), [penalty("1 15:00", :home, 4, :game_misconduct)]),
    (Penalty { ..delayed("1 15:00", :home, 5), served_by: 4 }, [bench]),
    (Penalty { ..bench_penalty("1 15:00", :home, 4), is_delayed: true }, [bench]),
  )

  expect can_be_signed(started_game([], [goal("1 15:00", :visitors)], others + [minor]))
  expect not can_be_signed(started_game([], [], others + [minor]))
}

fn can_be_signed(take entered: Game) -> Bool {
  Sheet(entered).check_ready_to_sign() catch _ { return false }
  true
}
