// Events that can't have happened are refused, and no others are.
import random
import /src/game { Game, Goal, Penalty }
import /src/rules { Rules }
import /src/sheet { Sheet }
import ./helpers/random_games {
  accepted, empty_game, is_well_formed, on_time, random_rules, timekeeper_of, with_random_event,
}
import ./helpers/samples { game_with, goal, penalty, verdict }
import ./helpers/timekeeper { Objection }

test "an event that can't have happened is refused" {
  scored = goal("1 9:00", :home)
  expect verdict(game_with([goal("1 20:01", :home)]))
    == "A period of 20:00 has no room for the goal at P1 20:01."
  expect verdict(game_with([goal("2 20:00", :home)]))
    == "The clock hadn't started for the goal at P2 20:00."
  expect verdict(game_with([scored, scored])) == "There's already a goal at P1 9:00."
  expect verdict(game_with([Goal { ..scored, assists: [9] }]))
    == "#9 can't be credited twice for the goal at P1 9:00."
  expect verdict(game_with([], [penalty("1 9:00", :visitors, 44)]))
    == "#44 has to be on the Wolves roster for the minor at P1 9:00."
  expect verdict(Game {
    ..game_with([goal("4 1:00", :home)]),
    rules: Rules { overtime_seconds: 0 },
  }) == "The rules have no overtime for the goal at OT 1:00."

  expect verdict(
    game_with([], [Penalty { ..penalty("1 9:00", :home, 1, :game_misconduct), served_by: 2 }])
  ) == "Nobody can serve a game misconduct for someone else."
}

test "a penalty shot needs a second of its own, and may have assists" {
  shot = Goal { ..goal("1 9:00", :home), assists: [1], is_penalty_shot: true }
  expect verdict(game_with([shot])) == "ok"
  expect verdict(game_with([goal("1 9:00", :visitors), shot]))
    == "There's already a goal at P1 9:00."
}

test "a game is accepted unless the timekeeper objects, and then has the timekeeper's times" {
  var sheets = 0, malformed = 0, sole_objections = List<Objection>()
  for seed in 0..200 {
    var rng = random.new(u64(seed))
    var game = empty_game(random_rules(edit rng))
    for _ in 0..55 {
      changed = with_random_event(edit rng, game)
      if not is_well_formed(changed) {
        expect accepted(changed) is none
        malformed += 1
        continue
      }

      keeper = timekeeper_of(changed)
      if not keeper.objections.is_empty() {
        expect accepted(changed) is none
        if keeper.objections is [objection] { sole_objections.push(objection) }
        continue
      }

      made = Sheet(changed)
      expect made.game == on_time(changed)
      expect made.timeline.situations.map(floor => (floor.attackers, floor.defenders))
        == keeper.floors
      expect made.timeline.terms.map(
        term => (some(term.start), some(term.end), term.is_cancelled, term.ended_by)
      ) == keeper.watches.map(w => (w.start, w.end, w.is_cancelled, w.ended_by))

      sheets += 1
      game = changed
    }
  }

  // Each reason for a refusal was often the only one.
  expect sheets > 2000 and malformed > 500
  expect Objection.all.all(kind => sole_objections.count(objection => objection == kind) > 20)
}
