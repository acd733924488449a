// Random games that go through `Sheet.new` as a scorer's do: an event at a time, in any order, and
// with some that can't have happened. The timekeeper says what should come of each.
import random
import /src/clock { ClockTime }
import /src/game { Game, Goal, GoalieChange, Number, Penalty, Player, Side }
import /src/rules { Kind, Rules }
import /src/sheet { Sheet }
import ./samples { game_with }
import ./timekeeper { Timekeeper, keep_time, scoreboard }

// Short periods and few players, so that events often overlap and tie.
pub fn random_rules(edit rng: random.Rng) -> Rules {
  Rules {
    period_seconds: 4 + rng.below(10),
    overtime_seconds: 1 + rng.below(6),
    clock: if rng.below(2) == 0 { :down } else { :up },
    fewest_runners: 2 + rng.below(3),
    minor_seconds: 1 + rng.below(6),
    major_seconds: 1 + rng.below(12),
    misconduct_seconds: 1 + rng.below(12),
    goals_to_end_minor: rng.below(3),
    goals_to_end_major: rng.below(3),
    matching_penalties_cancel: rng.below(4) > 0,
  }
}

pub fn random_side(edit rng: random.Rng) -> Side { Side.all[rng.below(2)] }

pub fn random_penalty(edit rng: random.Rng, at: ClockTime) -> Penalty {
  kinds: List<Kind> = [:minor, :minor, :minor, :major, :major, :misconduct, :game_misconduct]
  served_by = rng.below(5)
  offender: Number? = match rng.below(6) {
    0 => none
    1 => rng.below(5)
    else => served_by
  }

  Penalty {
    at,
    side: random_side(edit rng),
    offender,
    served_by,
    kind: kinds[rng.below(kinds.size)],
    is_delayed: rng.below(2) == 0,
  }
}

// The numbers on each roster. Those that are drawn for an event go one beyond them.
pub const squad = 6

pub fn empty_game(rules: Rules) -> Game {
  players = List.filled_by(squad, number => Player { number, name: "Player{number}" })
  var empty = Game { ..game_with(), rules }
  empty.home.players = players
  empty.visitors.players = players
  empty
}

// Often it's the time of an event that has been entered, and now and then there's no such time.
fn random_time(edit rng: random.Rng, game: Game) -> ClockTime {
  if rng.below(3) == 0 and rng.choice(game.penalties) is some(penalty) { return penalty.at }
  if rng.below(8) == 0 and rng.choice(game.goals) is some(goal) { return goal.at }
  if rng.below(8) == 0 and rng.choice(game.goalie_changes) is some(change) { return change.at }
  if rng.below(30) == 0 {
    return ClockTime { period: 1, reading: game.rules.period_seconds + 1 }
  }

  times = scoreboard(game.rules).flat_map(shown => shown)
  times[rng.below(times.size)]
}

pub fn with_random_event(edit rng: random.Rng, take game: Game) -> Game {
  at = random_time(edit rng, game)
  if rng.below(5) == 0 {
    goalie: Number? = if rng.below(5) < 2 { none } else { rng.below(squad + 1) }
    game.goalie_changes.push(GoalieChange { at, side: random_side(edit rng), goalie })
  } else if rng.below(5) < 2 {
    game.goals.push(Goal {
      at,
      side: random_side(edit rng),
      scorer: rng.below(squad + 1),
      assists: List.filled_by(rng.below(3), _ => rng.below(squad + 1)),
      is_penalty_shot: rng.below(9) == 0,
    })
  } else {
    var penalty = random_penalty(edit rng, at)
    if rng.below(40) == 0 { penalty.offender = squad }
    if rng.below(40) == 0 { penalty.served_by = squad }
    if penalty.offender is none and rng.below(3) == 0 { penalty.served_by = none }
    game.penalties.push(penalty)
  }

  game
}

// Whether the entries could be true, leaving aside who is in the box.
pub fn is_well_formed(game: Game) -> Bool {
  seconds = scoreboard(game.rules)
  for goal in game.goals {
    // The first time shown for a second is the one that the clock ran to.
    has_clock_run = seconds[1..].any(shown => shown[0] == goal.at)
    if not has_clock_run or game.goals.count(other => other.at == goal.at) > 1 { return false }
    if Set.of([goal.scorer] + goal.assists).size <= goal.assists.size { return false }
    if goal.scorer == squad or goal.assists.has(squad) { return false }
  }

  for change in game.goalie_changes {
    shown = seconds.first_where(times => times.has(change.at)) else return false
    together = game.goalie_changes.count(other => other.side == change.side and shown.has(other.at))
    if together > 1 or change.goalie == squad { return false }
  }

  game.penalties.all(
    penalty => seconds.any(shown => shown.has(penalty.at))
      and penalty.offender != squad
      and penalty.served_by != squad
      and (penalty.kind is not :game_misconduct or penalty.offender == penalty.served_by)
  )
}

// The game as a scorer who missed nothing would have written it down.
pub fn on_time(game: Game) -> Game {
  var ordered = Game { ..game, goals: [], penalties: [], goalie_changes: [] }
  for shown in scoreboard(game.rules) {
    ordered.goals.append(game.goals.filter(goal => shown.has(goal.at)))
    for side in [Side.home, :visitors] {
      ordered.goalie_changes.append(
        game.goalie_changes.filter(change => change.side == side and shown.has(change.at))
      )
    }

    called = game.penalties.filter(penalty => shown.has(penalty.at))
    for kind in [Kind.major, :minor, :misconduct, :game_misconduct] {
      for side in [Side.home, :visitors] {
        ordered.penalties.append(called.filter(given => given.kind == kind and given.side == side))
      }
    }
  }

  ordered
}

pub fn timekeeper_of(game: Game) -> Timekeeper {
  ordered = on_time(game)
  keep_time(ordered.rules, ordered.goals, ordered.penalties, ordered.goalie_changes)
}

pub fn accepted(game: Game) -> Sheet? {
  Sheet(game) catch _ { none }
}

// A game that the timekeeper has no objection to, with its events in the order that they were
// drawn.
pub fn random_game(edit rng: random.Rng) -> Game {
  var game = empty_game(random_rules(edit rng))
  for _ in 0..14 + rng.below(55) {
    changed = with_random_event(edit rng, game)
    if is_well_formed(changed) and timekeeper_of(changed).objections.is_empty() { game = changed }
  }

  game
}

pub fn with_more(game: Game, more: [Penalty]) -> Game {
  Game { ..game, penalties: game.penalties + more }
}

pub fn periods_of(game: Game) -> Size {
  has_overtime = game.goals.any(goal => goal.at.period == 4)
    or game.penalties.any(penalty => penalty.at.period == 4)
    or game.goalie_changes.any(change => change.at.period == 4)
  if has_overtime { 4 } else { 3 }
}

// The random games have three periods, and one of overtime.
pub const period_names: [Str; 4] = ["P1", "P2", "P3", "OT"]
