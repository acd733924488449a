import random
import ./clock
import ./tests/helpers/random_games { random_penalty, random_rules, random_side }
import ./tests/helpers/samples { delayed, goal, penalty }
import ./tests/helpers/timekeeper { keep_time, scoreboard }

fn shown(rules: Rules, second: Int) -> Text {
  time = clock.time_at(rules, second, 9) else panic("it's after the game")
  time.text(rules)
}

// When each penalty begins and ends.
fn spans(penalties: [Penalty], rules: Rules = Rules {}) -> List<Text> {
  replay(rules, [], penalties).terms
    .map(term => { "{shown(rules, term.start)} to {shown(rules, term.end)}" })
}

test "two penalties overlap, and a third waits for the first to end" {
  penalties = [
    penalty("1 15:00", :home, 1),
    penalty("1 14:30", :home, 2),
    penalty("1 14:00", :home, 3),
    penalty("1 13:50", :visitors, 3),
  ]

  expect spans(penalties) == [
    "P1 15:00 to P1 13:00",
    "P1 14:30 to P1 12:30",
    "P1 13:00 to P1 11:00",
    "P1 13:50 to P1 11:50",
  ]

  expect spans(penalties, Rules { fewest_runners: 4 })[2] == "P1 11:00 to P1 9:00"
  expect spans(penalties, Rules { fewest_runners: 2 })[2] == "P1 14:00 to P1 12:00"
}

test "unserved time carries into the next period, and into overtime" {
  expect spans([penalty("1 0:47", :home, 1)]) == ["P1 0:47 to P2 18:47"]
  expect spans([penalty("1 0:00", :home, 1)]) == ["P1 0:00 to P2 18:00"]
  expect spans([penalty("1 2:00", :home, 1)]) == ["P1 2:00 to P1 0:00"]
  expect spans([penalty("3 0:01", :home, 1, :major)]) == ["P3 0:01 to OT 5:01"]
  expect spans([penalty("1 19:13", :home, 1)], Rules { clock: :up }) == ["P1 19:13 to P2 1:13"]
}

test "a penalty can run through a whole short period" {
  expect spans([penalty("1 1:00", :home, 1, :misconduct)], Rules { period_seconds: 480 })
    == ["P1 1:00 to P3 7:00"]
}

test "a player's two minors run one after the other, and don't hold up a teammate's" {
  expect spans([
    penalty("1 9:00", :home, 1),
    penalty("1 9:00", :home, 1),
    penalty("1 8:00", :home, 2),
  ]) == ["P1 9:00 to P1 7:00", "P1 7:00 to P1 5:00", "P1 8:00 to P1 6:00"]
}

test "a misconduct needs no place in the queue" {
  expect spans([
    penalty("1 15:00", :home, 1),
    penalty("1 15:00", :home, 2),
    penalty("1 14:00", :home, 3, :misconduct),
  ])[2] == "P1 14:00 to P1 4:00"
}

test "a misconduct begins after the offender's minor, whoever serves that" {
  minor = Penalty { ..penalty("1 15:00", :home, 1), served_by: each(1, 2) }
  expect spans([minor, penalty("1 15:00", :home, 1, :misconduct)])
    == ["P1 15:00 to P1 13:00", "P1 13:00 to P1 3:00"]
}

fn cancelled(penalties: [Penalty], rules: Rules = Rules {}) -> List<Bool> {
  replay(rules, [], penalties).terms.map(term => term.is_cancelled)
}

test "penalties of one kind at one stoppage cancel, one for one" {
  home = penalty("1 9:00", :home, 1)
  visitor = penalty("1 9:00", :visitors, 1)
  expect cancelled([home, penalty("1 9:00", :home, 2), visitor]) == [true, false, true]
  expect cancelled([home, visitor], Rules { matching_penalties_cancel: false }) == [false, false]
  expect cancelled([home, penalty("1 8:59", :visitors, 1)]) == [false, false]
  expect cancelled([penalty("1 9:00", :visitors, 1, :major), home]) == [false, false]
}

test "the break between two periods is one stoppage" {
  expect cancelled([penalty("1 0:00", :home, 1), penalty("2 20:00", :visitors, 1)]) == [true, true]
}

test "a cancelled penalty is served in full, and needs no place in the queue" {
  expect spans([
    penalty("1 15:00", :home, 1),
    penalty("1 15:00", :home, 2),
    penalty("1 14:00", :home, 3),
    penalty("1 14:00", :visitors, 3),
  ])[2..] == ["P1 14:00 to P1 12:00", "P1 14:00 to P1 12:00"]
}

test "of a player's two minors, the one that isn't cancelled is served first" {
  expect spans([
    penalty("1 9:00", :home, 1),
    penalty("1 9:00", :home, 1),
    penalty("1 9:00", :visitors, 1),
  ]) == ["P1 7:00 to P1 5:00", "P1 9:00 to P1 7:00", "P1 9:00 to P1 7:00"]
}

// The floor for each goal, and then each penalty's release time.
fn outcome(goals: [Goal], penalties: [Penalty], rules: Rules = Rules {}) -> Text {
  timeline = replay(rules, goals, penalties)
  floors = timeline.situations.map(floor => "{floor.attackers}v{floor.defenders}")
  (floors + timeline.terms.map(term => shown(rules, term.end))).join(", ")
}

test "a power-play goal ends a minor, and no other goal does" {
  minor = penalty("1 15:00", :home, 1)
  scored = goal("1 14:00", :visitors)
  expect outcome([scored], [minor]) == "5v4, P1 14:00"
  expect outcome([goal("1 14:00", :home)], [minor]) == "4v5, P1 13:00"
  expect outcome([scored], [minor, penalty("1 14:30", :visitors, 1)]) == "4v4, P1 13:00, P1 12:30"
  expect outcome([scored], [minor, penalty("1 15:00", :visitors, 1)]) == "5v5, P1 13:00, P1 13:00"
  expect outcome([Goal { ..scored, is_penalty_shot: true }], [minor]) == "5v4, P1 13:00"
  expect outcome([scored], [minor], Rules { goals_to_end_minor: 0 }) == "5v4, P1 13:00"
  expect outcome([scored], [penalty("1 15:00", :home, 1, :misconduct)]) == "5v5, P1 5:00"
}

test "a goal frees only one of two players who went off together" {
  penalties = [penalty("1 15:00", :home, 1), penalty("1 15:00", :home, 2)]
  expect outcome([goal("1 14:00", :visitors)], penalties) == "5v3, P1 14:00, P1 13:00"
}

test "a goal lets the waiting penalty begin" {
  penalties = [
    penalty("1 15:00", :home, 1),
    penalty("1 14:50", :home, 2),
    penalty("1 14:40", :home, 3),
  ]
  expect outcome([goal("1 14:00", :visitors), goal("1 13:50", :visitors)], penalties)
    == "5v3, 5v3, P1 14:00, P1 13:50, P1 12:00"
}

test "a goal ends only the first half of a double minor" {
  minor = penalty("1 15:00", :home, 1)
  expect outcome([goal("1 14:00", :visitors)], [minor, minor]) == "5v4, P1 14:00, P1 12:00"
}

test "a major takes two goals, not counting one that ends a minor" {
  major = penalty("1 15:00", :home, 1, :major)
  goals = [goal("1 14:00", :visitors), goal("1 13:00", :visitors)]
  expect outcome(goals, [major]) == "5v4, 5v4, P1 13:00"
  expect outcome(goals, [major, penalty("1 14:30", :home, 2)]) == "5v3, 5v4, P1 10:00, P1 14:00"
}

test "a goal comes after a penalty that runs out at that second, and before one that's called" {
  minor = penalty("1 15:00", :home, 1)
  expect outcome([goal("1 15:00", :visitors)], [minor]) == "5v5, P1 13:00"
  expect outcome([goal("1 14:59", :visitors)], [minor]) == "5v4, P1 14:59"
  expect outcome([goal("1 13:01", :visitors)], [minor]) == "5v4, P1 13:01"
  expect outcome([goal("1 13:00", :visitors)], [minor]) == "5v5, P1 13:00"
}

test "a goal ends a penalty that was carried over" {
  expect outcome([goal("2 19:00", :visitors)], [penalty("1 0:30", :home, 1)]) == "5v4, P2 19:00"
}

test "a goal wipes out one delayed minor, and the team is short for the other" {
  minors = [delayed("1 15:00", :home, 1), delayed("1 15:00", :home, each(1, 2))]
  expect outcome([goal("1 15:00", :visitors), goal("1 14:00", :home)], minors)
    == "5v5, 4v5, P1 15:00, P1 13:00"
}

test "a goal that ends a running minor doesn't wipe out a delayed one too" {
  scored = goal("1 15:00", :visitors)
  minors = [penalty("1 16:00", :home, 1), delayed("1 15:00", :home, 2)]
  expect outcome([scored], minors) == "5v4, P1 15:00, P1 13:00"

  // At even strength it ends neither running minor.
  expect outcome([scored], [penalty("1 16:30", :visitors, 1)] + minors)
    == "4v4, P1 14:30, P1 14:00, P1 15:00"
}

test "a goal that wipes out a minor isn't one of the two that end a major" {
  penalties = [penalty("1 17:00", :home, 1, :major), delayed("1 15:00", :home, 2)]
  goals = [goal("1 15:00", :visitors), goal(each("1 16:00", "1 14:00"), :visitors)]
  expect outcome(goals.sorted_by(scored => -scored.at.reading), penalties)
    == "5v4, 5v4, P1 12:00, P1 15:00"
}

test "a minor that's wiped out leaves its match to a teammate's" {
  penalties = [
    delayed("1 15:00", :home, 1),
    penalty("1 15:00", :home, 2),
    penalty("1 15:00", :visitors, 1),
  ]

  expect cancelled(penalties) == [true, false, true]
  expect replay(Rules {}, [goal("1 15:00", :visitors)], penalties).terms
      .map(term => term.is_cancelled)
    == [false, true, true]
}

test "a misconduct doesn't wait for a minor that's wiped out at the same break" {
  time = each("1 0:00", "2 20:00")
  penalties = [delayed(time, :home, 1), delayed(time, :home, 1, :misconduct)]
  expect outcome([goal("1 0:00", :visitors)], penalties) == "5v5, P1 0:00, P2 10:00"
}

// The rules and the events of a busy game, in order. They needn't all be possible.
fn random_play(seed: Int) -> (Rules, List<Goal>, List<Penalty>) {
  var rng = random.new(u64(seed)), goals = List<Goal>(), penalties = List<Penalty>()
  league = random_rules(edit rng)
  rarity = 2 + rng.below(8)
  for shown in scoreboard(league) {
    for at in shown {
      while rng.below(5) == 0 {
        goals.push(Goal {
          at,
          side: random_side(edit rng),
          scorer: 9,
          is_penalty_shot: rng.below(9) == 0,
        })
      }

      while rng.below(rarity) == 0 { penalties.push(random_penalty(edit rng, at)) }
    }
  }

  (league, goals, penalties)
}

test "the replay agrees with a timekeeper" {
  var freed = 0, queued = 0, cancelled = 0, wiped_out = 0
  for seed in 0..1500 {
    (league, goals, penalties) = random_play(seed)
    timeline = replay(league, goals, penalties)
    keeper = keep_time(league, goals, penalties)
    expect timeline.situations.map(floor => (floor.attackers, floor.defenders)) == keeper.floors
    expect timeline.terms.map(
      term => (some(term.start), some(term.end), term.is_cancelled, term.ended_by)
    ) == keeper.watches.map(watch => (watch.start, watch.end, watch.is_cancelled, watch.ended_by))

    expect timeline.terms.map(term => term.is_wiped_out)
      == keeper.watches.map(watch => watch.is_wiped_out)

    freed += timeline.terms.count(term => term.ended_by is not none and not term.is_wiped_out)
    wiped_out += timeline.terms.count(term => term.is_wiped_out)
    queued += timeline.terms.count(term => term.start > term.called)
    cancelled += timeline.terms.count(term => term.is_cancelled)
  }

  // The games were busy enough to mean something.
  expect freed > 500 and queued > 500 and cancelled > 500 and wiped_out > 100
}

test "goals that count against no penalty change no start or release" {
  var left_out = 0
  for seed in 0..1500 {
    (league, goals, penalties) = random_play(seed)
    whole = replay(league, goals, penalties)
    counting =
      whole.situations.filter(floor => floor.counted_against is not none).map(floor => floor.goal)
    expect replay(league, counting, penalties).terms.map(term => (term.start, term.end))
      == whole.terms.map(term => (term.start, term.end))
    left_out += goals.size - counting.size
  }

  expect left_out > 5000
}
