// Random games that go through `Sheet.new` as a scorer's do: an event at a time, in any order, and
// with some that can't have happened. The timekeeper says what should come of each.
import random
import ./clock { ClockTime }
import ./game { Game, Goal, Penalty, Side }
import ./model { Objection, Timekeeper, keep_time, random_penalty, random_rules, random_side }
import ./model { scoreboard }
import ./rules { Kind, Rules }
import ./samples
import ./sheet { Sheet }

// The numbers on each roster. Those that are drawn for an event go one beyond them.
const squad = 6

fn empty_game(rules: Rules) -> Game {
  players = List.filled_by(squad, number => game.Player { number, name: "Player{number}" })
  var empty = Game { ..samples.game_with(), rules }
  empty.home.players = players
  empty.visitors.players = players
  empty
}

// Often it's the time of a penalty that has been entered, and now and then there's no such time.
fn random_time(edit rng: random.Rng, entered: Game) -> ClockTime {
  if rng.below(3) == 0 and rng.choice(entered.penalties) is some(penalty) { return penalty.at }
  if rng.below(30) == 0 {
    return ClockTime { period: 1, reading: entered.rules.period_seconds + 1 }
  }

  times = scoreboard(entered.rules).flat_map(shown => shown)
  times[rng.below(times.size)]
}

fn with_random_event(edit rng: random.Rng, take entered: Game) -> Game {
  at = random_time(edit rng, entered)
  if rng.below(5) < 2 {
    entered.goals.push(Goal {
      at,
      side: random_side(edit rng),
      scorer: rng.below(squad + 1),
      assists: List.filled_by(rng.below(3), _ => rng.below(squad + 1)),
      is_penalty_shot: rng.below(9) == 0,
    })
  } else {
    var penalty = random_penalty(edit rng, at)
    if rng.below(40) == 0 { penalty.offender = squad }
    if rng.below(40) == 0 { penalty.served_by = squad }
    entered.penalties.push(penalty)
  }

  entered
}

// Whether the entries could be true, leaving aside who is in the box.
fn is_well_formed(entered: Game) -> Bool {
  seconds = scoreboard(entered.rules)
  for goal in entered.goals {
    // The first time shown for a second is the one that the clock ran to.
    has_clock_run = seconds[1..].any(shown => shown[0] == goal.at)
    if not has_clock_run or entered.goals.count(other => other.at == goal.at) > 1 { return false }
    if Set.of([goal.scorer] + goal.assists).size <= goal.assists.size { return false }
    if goal.scorer == squad or goal.assists.has(squad) { return false }
  }

  entered.penalties.all(
    penalty => seconds.any(shown => shown.has(penalty.at))
      and penalty.offender != squad
      and penalty.served_by != squad
      and (penalty.kind is not :game_misconduct or penalty.offender == some(penalty.served_by))
  )
}

// The game as a scorer who missed nothing would have written it down.
fn on_time(entered: Game) -> Game {
  var ordered = Game { ..entered, goals: [], penalties: [] }
  for shown in scoreboard(entered.rules) {
    ordered.goals.append(entered.goals.filter(goal => shown.has(goal.at)))
    called = entered.penalties.filter(penalty => shown.has(penalty.at))
    for kind in [Kind.major, :minor, :misconduct, :game_misconduct] {
      ordered.penalties.append(called.filter(penalty => penalty.kind == kind))
    }
  }

  ordered
}

fn timekeeper_of(entered: Game) -> Timekeeper {
  ordered = on_time(entered)
  keep_time(ordered.rules, ordered.goals, ordered.penalties)
}

fn accepted(entered: Game) -> Sheet? {
  Sheet(entered) catch _ { none }
}

test "a game is accepted unless the timekeeper objects, and then has the timekeeper's times" {
  var sheets = 0, malformed = 0, sole_objections = List<Objection>()
  for seed in 0..150 {
    var rng = random.new(u64(seed))
    var entered = empty_game(random_rules(edit rng))
    for _ in 0..40 {
      changed = with_random_event(edit rng, entered)
      if not is_well_formed(changed) {
        expect accepted(changed) is none
        malformed += 1
        continue
      }

      keeper = timekeeper_of(changed)
      if not keeper.objections.is_empty() {
        expect accepted(changed) is none
        if keeper.objections is [objection] { sole_objections.push(objection) }
        continue
      }

      made = Sheet(changed)
      expect made.game == on_time(changed)
      expect made.timeline.situations.map(floor => (floor.attackers, floor.defenders))
        == keeper.floors
      expect made.timeline.terms.map(
        term => (some(term.start), some(term.end), term.is_cancelled, term.ended_by)
      ) == keeper.watches.map(w => (w.start, w.end, w.is_cancelled, w.ended_by))

      sheets += 1
      entered = changed
    }
  }

  // Each reason for a refusal was often the only one.
  expect sheets > 2000 and malformed > 500
  expect Objection.all.all(kind => sole_objections.count(objection => objection == kind) > 20)
}
