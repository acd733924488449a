// What's proved about who is in net, and the terms that it's said in.
part of nets

spec fn is_goalie(game: Game, side: Side, number: Number, second: Int) -> Bool {
  was_last_in(game, side, number, second) and not was_ejected_by(game, side, number, second)
}

// A pull lasts until the team's next change, the next goal by either team, or the buzzer.
spec fn is_pulled(game: Game, side: Side, second: Int) -> Bool {
  any pull in game.goalie_changes {
    pulled = pull.at.second(game.rules)
    pull.side == side
      and pull.goalie is none
      and pulled <= second < clock.next_buzzer(game.rules, pull.at)
      and not (any goal in game.goals { pulled < goal.at.second(game.rules) <= second })
      and not any other in game.goalie_changes {
        other.side == side and pulled < other.at.second(game.rules) <= second
      }
  }
}

// **Who is in net,** in every second.
pub proof fn nets_follow_the_changes(made: Sheet, side: Side, second: Int, number: Number) {
  spec game = made.game
  claim is_empty_at(game, side, second) == is_pulled(game, side, second)
  claim (goalie_at(game, side, second) == some(number)) == is_goalie(game, side, number, second)
  claim (minder_at(game, side, second) is :empty_net) == is_pulled(game, side, second)
  claim (minder_at(game, side, second) == :goalie(number))
    == (is_goalie(game, side, number, second) and not is_pulled(game, side, second))
}

// **Who is scored on.** A goal comes before the changes and ejections of its second, and a penalty
// shot takes no notice of a pull.
pub proof fn goals_find_the_nets(made: Sheet, goal: Goal, number: Number) {
  spec game = made.game
  spec before = goal.at.second(game.rules) - 1
  spec is_open = is_pulled(game, goal.side.other(), before) and not goal.is_penalty_shot
  claim has_extra_attacker(game, goal)
    == (is_pulled(game, goal.side, before) and not goal.is_penalty_shot)
  claim (scored_on(game, goal) is :empty_net) == is_open
  claim (scored_on(game, goal) == :goalie(number))
    == (is_goalie(game, goal.side.other(), number, before) and not is_open)

  nets_follow_the_changes(made, goal.side, before, number)
  nets_follow_the_changes(made, goal.side.other(), before, number)
}

// **Nobody is a team's goalie while serving a penalty, or after an ejection.**
pub proof fn no_goalie_is_off(made: Sheet, second: Int) {
  claim every term in made.timeline.terms {
    is_gone = term.penalty.kind is :game_misconduct and term.called <= second
    if is_gone or is_owed_at(term, during(second)) {
      goalie_at(made.game, term.penalty.side, second) != term.penalty.served_by
    }
  }
}

// Whether it's one of the rows that the team could have.
pub spec fn can_mind(game: Game, side: Side, minder: Minder) -> Bool {
  :goalie(number) = minder else return true
  any change in game.goalie_changes { change.side == side and change.goalie == some(number) }
}

// Counts the seconds one at a time, from the opening face-off.
pub spec fn seconds_minded(game: Game, side: Side, minder: Minder, until: Int) -> Int {
  range_list(0, until).count(second => minder_at(game, side, second) == minder)
}

pub spec fn seconds_of(spells: [Spell], minder: Minder) -> Int {
  spells.sum(spell => if spell.minder == minder { spell.seconds } else { 0 })
}

proof fn spell_is_counted(game: Game, side: Side, minder: Minder, from: Int, to: Int) {
  require 0 <= from <= to <= final_second(game)
  require every second in from..to { minder_at(game, side, second) == minder_at(game, side, from) }
  decreases to - from

  claim seconds_minded(game, side, minder, to)
    == seconds_minded(game, side, minder, from)
      + if minder_at(game, side, from) == minder { to - from } else { 0 }

  if from < to { spell_is_counted(game, side, minder, from, to - 1) }
}
