// Each goal's score and label, and who may be credited with it.
import random
import /src/game { Goal, Penalty, Side }
import /src/report { report }
import /src/sheet { Sheet }
import ./helpers/keys { done, up }
import ./helpers/random_games {
  on_time, period_names, periods_of, random_game, squad, timekeeper_of,
}
import ./helpers/reading { as_minutes, section_of, words_of }
import ./helpers/samples { game_with, goal, penalty, verdict }
import ./helpers/scorer { Scorer }

test "each goal has its score, its runners and its label" {
  var scorer = Scorer(
    game_with(
      [
        goal("1 14:30", :home),
        Goal { ..goal("1 14:10", :visitors), is_penalty_shot: true },
        Goal { ..goal("1 14:00", :visitors), assists: [3, 2] },
        goal("1 13:30", :home),
      ],
      [penalty("1 15:00", :home, 4)],
    )
  )

  screen = words_of(scorer.press(up))
  expect screen.contains("Hawks 2, Wolves 2")
  expect screen.contains("P1 15:00 Hawks Minor #4 P1 15:00 → P1 14:00 goal")
  expect screen.contains("P1 14:30 Hawks GOAL #9 1-0 4 on 5 short-handed")
  expect screen.contains("P1 14:10 Wolves GOAL #9 1-1 5 on 4 penalty shot")
  expect screen.contains("P1 14:00 Wolves GOAL #9 (#3, #2) 1-2 5 on 4 power play")
  expect screen.contains("P1 13:30 Hawks GOAL #9 2-2 5 on 5 even")
  expect screen.contains("Ends the minor served by #4 Dean")
}

test "the scores that the coaches sign are those of a tally" (seed: u64) {
  var rng = random.new(seed)
  game = random_game(edit rng)
  text = report(Sheet(game))
  rows = section_of(text, "GOALS, with the score and the runners on the floor")
  keeper = timekeeper_of(game)
  var score = [0, 0], by_period = [[0; 4]; 2]
  for index, goal in on_time(game).goals {
    score[Int(goal.side)] += 1
    by_period[Int(goal.side)][goal.at.period - 1] += 1
    (ours, theirs) = keeper.floors[index]
    label = match (goal.is_penalty_shot, ours > theirs, ours < theirs) {
      (true, _, _) => "penalty shot"
      (_, true, _) => "power play"
      (_, _, true) => "short-handed"
      else => "even"
    }

    (own, other) = keeper.goal_nets[index]
    runners = "{ours + Int(own.is_empty)} on {theirs + Int(other.is_empty)}"
    tags = "{" EA".repeat(Int(own.is_empty))}{" EN".repeat(Int(other.is_empty))}"
    expect rows[2 * index].ends_with(" {score[0]}-{score[1]} {runners} {label}{tags}")

    detail = rows[2 * index + 1]
    expect detail.contains("Extra attacker") == own.is_empty
    expect detail.contains("Empty net") == other.is_empty
    wiped_out = keeper.watches.first_where(watch => watch.is_wiped_out and watch.ended_by == index)
    expect detail.cut_text("Wipes out the delayed minor to ").1.map(whom => Text(whom))
      == wiped_out.map(
        watch => watch.penalty.offender.map(number => "#{number} Player{number}.") else "the bench."
      )
    beaten = detail.cut_text("Scored on #").1?.cut(' ').0.to_int()
    expect beaten == if other.is_empty { none } else { other.goalie.map(number => Int(number)) }
  }

  periods = periods_of(game)
  counts = by_period.map(goals => goals[..periods].map(count => "{count}").join(" "))
  expect section_of(text, "Hawks {score[0]}, Wolves {score[1]}") == [
    "{period_names[..periods].join(" ")} Total",
    "Hawks {counts[0]} {score[0]}",
    "Wolves {counts[1]} {score[1]}",
  ]
}

test "each player's totals are those of a tally" (seed: u64) {
  var rng = random.new(seed)
  game = random_game(edit rng)
  (side, heading) = each((Side.home, "Hawks (home)"), (Side.visitors, "Wolves (visitors)"))
  var goals = [0; squad], assists = [0; squad], seconds = [0; squad], is_ejected = [false; squad]
  for goal in game.goals.filter(goal => goal.side == side) {
    goals[goal.scorer] += 1
    for number in goal.assists { assists[number] += 1 }
  }

  for penalty in game.penalties.filter(penalty => penalty.side == side) {
    number = penalty.offender else continue
    match penalty.kind {
      :minor => seconds[number] += game.rules.minor_seconds
      :major => seconds[number] += game.rules.major_seconds
      :misconduct => seconds[number] += game.rules.misconduct_seconds
      :game_misconduct => is_ejected[number] = true
    }
  }

  rows = List.filled_by(squad, number => {
    time = as_minutes(seconds[number]) + if is_ejected[number] { " + game" } else { "" }
    "{number} Player{number} {goals[number]} {assists[number]} {time}"
  })

  expect section_of(report(Sheet(game)), heading)[1..] == rows
}

test "a player in the box can't score or assist" {
  minor = penalty("1 15:00", :home, 4)
  scored = Goal { ..goal("1 14:00", :home), scorer: 4 }
  assisted = Goal { ..goal("1 14:00", :home), assists: each([4], [1, 4]) }
  refusal =
    "Hawks #4 can't be credited with the goal at P1 14:00 while serving the minor at P1 15:00."
  expect verdict(game_with([scored], [minor])) == refusal
  expect verdict(game_with([assisted], [minor])) == refusal
}

test "a player is off from just after the call until the release" {
  minor = penalty("1 1:00", :home, 4)
  expect verdict(game_with([goal(each("1 1:00", "2 19:00"), :home, 4)], [minor])) == "ok"
  expect verdict(game_with([goal(each("1 0:59", "2 19:01"), :home, 4)], [minor])) != "ok"
  expect verdict(game_with([goal("1 0:30", :visitors, 4)], [minor])) == "ok"
}

test "a player is off for a penalty that's waiting, cancelled, a misconduct or a game misconduct" {
  scored = goal("1 13:30", :home, 4)
  own = penalty("1 14:00", :home, 4)
  full_box = [penalty("1 15:00", :home, 1), penalty("1 15:00", :home, 2)]
  expect verdict(game_with([scored], [full_box[0], full_box[1], own])) != "ok"
  expect verdict(game_with([scored], [own, penalty("1 14:00", :visitors, 1)])) != "ok"
  expect verdict(game_with([scored], [Penalty { ..own, kind: :misconduct }])) != "ok"
  expect verdict(game_with([goal("4 0:01", :home, 4)], [Penalty { ..own, kind: :game_misconduct }]))
    != "ok"
}

test "a goalie can assist while a teammate serves the penalty, and the teammate can't" {
  minor = Penalty { ..penalty("1 15:00", :home, 1), served_by: 2 }
  expect verdict(game_with([Goal { ..goal("1 14:00", :home), assists: [1] }], [minor])) == "ok"
  expect verdict(game_with([Goal { ..goal("1 14:00", :home), assists: [2] }], [minor])) != "ok"
}

test "a forgotten goal frees a player for a later one" {
  minor = penalty("1 15:00", :home, 4)
  later = goal("1 13:30", :home, 4)
  expect verdict(game_with([later], [minor])) != "ok"
  expect verdict(game_with([later, goal("1 14:00", :visitors)], [minor])) == "ok"
}

test "a change that would put a scorer in the box is refused" {
  game = game_with(
    [goal("1 14:00", :visitors), goal("1 13:30", :home, 4)],
    [penalty("1 15:00", :home, 4)],
  )
  var scorer = Scorer(game)
  expect scorer.press("{up}d").contains("Hawks #4 can't be credited with the goal at P1 13:30")
  expect scorer.press("p\r1430\rv\r9{done}").contains("Wolves #9 can't be credited")
  expect scorer.game() == game
}
