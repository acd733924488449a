// Who is in each team's net. Times are in seconds of play, and the game's events are in order.
//
// Nothing here is given to the replay, so a goalie change can't move a penalty.
part net_rules

import ./clock
import ./game { Game, Goal, GoalieChange, Number, Side }
import ./penalty_box { Term, during, is_final, is_owed_at }
import ./sheet {
  Sheet, final_second, has_ordered_changes, is_in_order, was_ejected_by, was_last_in,
}

// The latest change by this second that put a player in the team's net.
pub fn last_in(game: Game, side: Side, second: Int) -> read GoalieChange? {
  game.goalie_changes.last_where(
    change => change.side == side
      and change.goalie is not none
      and change.at.second(game.rules) <= second
  )
}

pub fn is_ejected(game: Game, side: Side, number: Number, second: Int) -> Bool {
  game.penalties.any(
    penalty => penalty.kind is :game_misconduct
      and penalty.side == side
      and penalty.served_by == some(number)
      and penalty.at.second(game.rules) <= second
  )
}

// The team's goalie as the clock starts again at this second, even if they're pulled. It's none if
// that isn't recorded.
pub fn goalie_at(game: Game, side: Side, second: Int) -> Number? {
  number = try last_in(game, side, second)?.goalie
  if is_ejected(game, side, number, second) { none } else { number }
}

// If the team's latest change by this second is a pull, the goal or the buzzer that would end it.
fn pull_end(game: Game, side: Side, second: Int) -> Int? {
  rules = game.rules
  change = try game.goalie_changes.last_where(
    change => change.side == side and change.at.second(rules) <= second
  )
  if change.goalie is not none { return none }
  buzzer = clock.next_buzzer(rules, change.at)
  goal = game.goals.first_where(goal => goal.at.second(rules) > change.at.second(rules))
    else return buzzer
  min(goal.at.second(rules), buzzer)
}

// Whether the team's net is empty as the clock starts again at this second.
pub fn is_empty_at(game: Game, side: Side, second: Int) -> Bool {
  pull_end(game, side, second) is some(end) and second < end
}

// Who answers for a team's net.
pub type Minder = goalie(Number) | empty_net | not_recorded

fn in_goal(goalie: Number?) -> Minder {
  if goalie is some(number) { :goalie(number) } else { :not_recorded }
}

pub fn minder_at(game: Game, side: Side, second: Int) -> Minder {
  if is_empty_at(game, side, second) { :empty_net } else { in_goal(goalie_at(game, side, second)) }
}

// A goal comes before all else at its second, so it finds the nets as they were in the one before.
pub fn scored_on(game: Game, goal: Goal) -> Minder {
  (side, before) = (goal.side.other(), goal.at.second(game.rules) - 1)
  if goal.is_penalty_shot { return in_goal(goalie_at(game, side, before)) }
  minder_at(game, side, before)
}

pub fn has_extra_attacker(game: Game, goal: Goal) -> Bool {
  not goal.is_penalty_shot and is_empty_at(game, goal.side, goal.at.second(game.rules) - 1)
}

// The first second after `now` at which the team's net may change hands, or else `limit`.
fn next_handover(game: Game, side: Side, now: Int, limit: Int) -> Int {
  proved require is_in_order(game), now < limit

  claim now < result <= limit
  claim every second in now..result { minder_at(game, side, second) == minder_at(game, side, now) }

  rules = game.rules
  change =
    game.goalie_changes.first_where(change => change.side == side and change.at.second(rules) > now)
  ejection = game.penalties.first_where(
    penalty => penalty.kind is :game_misconduct
      and penalty.side == side
      and penalty.at.second(rules) > now
  )

  var stop = limit
  if change is some(next) { stop = min(stop, next.at.second(rules)) }
  if ejection is some(next) { stop = min(stop, next.at.second(rules)) }
  if pull_end(game, side, now) is some(end) and end > now { stop = min(stop, end) }
  stop
}

pub data Spell { minder: Minder, seconds: Int }

// Who had the team's net and for how long, from the opening face-off to the last buzzer.
pub fn spells(game: Game, side: Side) -> List<Spell> {
  proved require is_in_order(game)

  claim result.sum(spell => spell.seconds) == final_second(game)
  claim every minder: Minder {
    seconds_of(result, minder) == seconds_minded(game, side, minder, final_second(game))
  }

  claim every spell in result { spell.seconds > 0 and can_mind(game, side, spell.minder) }

  end = clock.period_end(game.rules, game.last_period())
  var found = List<Spell>(), now = 0
  while now < end {
    invariant 0 <= now <= end and found.sum(spell => spell.seconds) == now
    invariant every minder: Minder {
      seconds_of(found, minder) == seconds_minded(game, side, minder, now)
    }

    invariant every spell in found { spell.seconds > 0 and can_mind(game, side, spell.minder) }

    stop = next_handover(game, side, now, end)
    prove every minder: Minder {
      seconds_minded(game, side, minder, stop)
        == seconds_minded(game, side, minder, now)
          + if minder_at(game, side, now) == minder { stop - now } else { 0 }
    } by {
      spell_is_counted(game, side, minder, now, stop)
    }

    found.push(Spell { minder: minder_at(game, side, now), seconds: stop - now })
    now = stop
  }

  found
}
