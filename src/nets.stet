// Who is in each team's net. Times are in seconds of play, and the goalie changes are in order.
//
// Nothing here is given to the replay, so a goalie change can't move a penalty.
import ./game { Game, GoalieChange, Number, Side }

// The latest change by this second that put a player in the team's net.
pub fn last_in(game: Game, side: Side, second: Int) -> read GoalieChange? {
  game.goalie_changes.last_where(
    change => change.side == side
      and change.goalie is not none
      and change.at.second(game.rules) <= second
  )
}

pub fn is_ejected(game: Game, side: Side, number: Number, second: Int) -> Bool {
  game.penalties.any(
    penalty => penalty.kind is :game_misconduct
      and penalty.side == side
      and penalty.served_by == number
      and penalty.at.second(game.rules) <= second
  )
}
