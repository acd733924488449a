import random
import ./rules { Kind }
import ./tests/helpers/samples {
  are_same_sheet, bench_penalty, delayed, game_with, goal, goes_in, penalty, pull, started_game,
  verdict,
}

test "a player who is off can't take the place of a runner" {
  minor = penalty("1 14:00", :home, 4)
  expect verdict(game_with([], [penalty("1 15:00", :home, 4, :misconduct), minor]))
    == "Hawks #4 is off for the misconduct at P1 15:00, so a teammate has to serve the minor at P1 14:00."

  expect verdict(game_with([], [penalty("1 15:00", :home, 4, :game_misconduct), minor])) != "ok"
  expect verdict(game_with([], [minor, bench_penalty("1 14:00", :home, 4)])) != "ok"
  expect verdict(game_with([], [penalty("1 15:00", :home, 4), minor])) == "ok"
  expect verdict(game_with([], [Penalty { ..minor, kind: each(Kind.all) }, minor])) == "ok"
}

test "the order in which events are entered makes no difference" (seed: u64) {
  on_time = game_with(
    [
      goal("1 14:00", :visitors),
      goal("1 0:10", :home),
      goal("2 19:30", :home),
      goal("4 9:00", :home),
    ],
    [
      penalty("1 15:00", :home, 1, :major),
      penalty("1 15:00", :home, 1),
      penalty("1 14:40", :home, 2),
      penalty("1 14:20", :home, 3),
      penalty("1 1:00", :visitors, 3, :major),
      penalty("3 0:30", :visitors, 4),
    ],
  )

  var rng = random.new(seed), late = copy on_time
  rng.shuffle(edit late.goals)
  rng.shuffle(edit late.penalties)
  expect are_same_sheet(Sheet(late), Sheet(on_time)) and Sheet(late).game == on_time
}

test "matching penalties give the same sheet, whichever team's was forgotten" {
  home = penalty("1 9:00", :home, 1)
  visitor = penalty("1 9:00", :visitors, 2)
  expect are_same_sheet(
    Sheet(game_with([], [visitor, home])),
    Sheet(game_with([], [home, visitor])),
  )
}

test "what was called by a player's ejection is accepted, and needs a server" {
  ejection = penalty("1 15:00", :home, 4, :game_misconduct)
  major = penalty(each("1 15:00", "1 16:00"), :home, 4, :major)
  expect verdict(game_with([], [major, ejection])) == "ok"
  expect Sheet(game_with([], [major, ejection])).needs_server(0)
}

test "an ejection at a buzzer counts if a period follows, even one that has no event" {
  (time, is_needed) = each(
    ("1 0:00", true),
    ("3 0:01", true),
    ("3 0:00", false),
    ("4 10:00", true),
    ("4 0:00", false),
  )
  given = [penalty(time, :home, 4, :major), penalty(time, :home, 4, :game_misconduct)]
  expect Sheet(game_with([], given)).needs_server(0) == is_needed
}

test "two bench minors run one after the other if one player serves both" {
  first = bench_penalty("1 15:00", :home, 2)
  (server, defenders) = each((2, 4), (3, 3))
  second = bench_penalty("1 14:00", :home, server)
  made = Sheet(game_with([goal("1 13:30", :visitors)], [first, second]))
  expect made.timeline.situations[0].defenders == defenders
  expect not made.needs_server(0) and made.needs_server(1) == (server == 2)
}

test "two players who are sitting out can take matching minors, though neither could alone" {
  misconducts = Side.all.map(side => penalty("1 15:00", side, 4, :misconduct))
  minors = Side.all.map(side => penalty("1 14:00", side, 4))
  expect verdict(game_with([], misconducts + minors)) == "ok"
  expect verdict(game_with([], misconducts + [minors[each(0, 1)]])) != "ok"
}

test "a goalie change that can't have happened is refused" {
  expect verdict(started_game([pull("1 20:01", :home)]))
    == "A period of 20:00 has no room for the goalie change at P1 20:01."
  expect verdict(started_game([goes_in("1 9:00", :visitors, 44)]))
    == "#44 has to be on the Wolves roster for the goalie change at P1 9:00."
  expect verdict(started_game([
    pull("1 0:00", :home),
    pull("1 0:00", :visitors),
    goes_in(each("1 0:00", "2 20:00"), :home, 31),
  ])) == "There's already a Hawks goalie change at P1 0:00."
}

test "a goalie change that alters nothing is accepted" {
  expect verdict(started_game([goes_in("1 9:00", :home, 30)])) == "ok"
  expect verdict(started_game([pull("1 9:00", :home), pull("1 8:00", :home)])) == "ok"
}

test "at one second, a goal comes first, then goalie changes, and then penalties" {
  changes = [pull("1 9:00", :visitors), pull("1 9:00", :home)]
  made = Sheet(started_game(changes, [goal("1 9:00", :home)], [penalty("1 9:00", :home, 4)]))
  expect made.events()[2..] == [:goal(0), :goalie_change(2), :goalie_change(3), :penalty(0)]
  expect made.side_of(:goalie_change(2)) == :home
}

test "a goalie serves no timed penalty, even one that's cancelled or comes with an ejection" {
  own = penalty("1 15:00", :home, 30, each(:minor, :major, :misconduct))
  other = each(
    Penalty { ..own, side: :visitors, offender: 4, served_by: 4 },
    Penalty { ..own, kind: :game_misconduct },
  )
  expect verdict(started_game([], [], [other, own]))
    == "Hawks #30 went in as the goalie at P1 20:00, so a teammate has to serve the {own.kind.name} at P1 15:00."
  expect verdict(started_game([], [], [other, Penalty { ..own, served_by: 7 }])) == "ok"
  expect verdict(started_game([goes_in("1 15:00", :home, 31)], [], [other, own])) == "ok"
}

test "a player can go in at the goal that frees them, and not while their penalty is queued" {
  change = goes_in("1 14:00", :home, 4)
  minor = penalty("1 15:00", :home, 4)
  expect verdict(started_game([change], [goal("1 14:00", :visitors)], [minor])) == "ok"

  full_box = [penalty("1 15:30", :home, 1, :major), penalty("1 15:30", :home, 2, :major)]
  expect verdict(started_game([change], [], full_box + [minor]))
    == "Hawks #4 can't go in at P1 14:00 while serving the minor at P1 15:00."
}

test "nobody has to serve a minor that's wiped out, whoever it's given to" {
  bench = bench_penalty("1 16:00", :home, 4, :major)
  (minor, others): (Penalty, List<Penalty>) = each(
    (delayed("1 15:00", :home, 30), []),
    (delayed("1 15:00", :home, 4), [penalty("1 16:00", :home, 4, :misconduct)]),
    (delayed("1 15:00", :home, 4), [penalty("1 16:00", :home, 4, :game_misconduct)]),
    (delayed("1 15:00", :home, 4), [penalty("1 15:00", :home, 4, :game_misconduct)]),
    (Penalty { ..delayed("1 15:00", :home, 5), served_by: 4 }, [bench]),
    (Penalty { ..bench_penalty("1 15:00", :home, 4), is_delayed: true }, [bench]),
  )

  expect can_be_signed(started_game([], [goal("1 15:00", :visitors)], others + [minor]))
  expect not can_be_signed(started_game([], [], others + [minor]))
}

fn can_be_signed(take entered: Game) -> Bool {
  Sheet(entered).check_ready_to_sign() catch _ { return false }
  true
}
