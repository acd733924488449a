// What a player or an event is called in a sentence.
import ./game { Game, Goal, GoalieChange, Number, Penalty, Side }

pub fn player_name(game: Game, side: Side, number: Number) -> Text {
  player = game.team(side).player(number) else panic("a sheet only names players on its rosters")
  "#{number} {player.name}"
}

pub fn goal_name(game: Game, goal: Goal) -> Text { "the goal at {goal.at.text(game.rules)}" }

pub fn change_name(game: Game, change: GoalieChange) -> Text {
  "the goalie change at {change.at.text(game.rules)}"
}

// A penalty is told from the others by whatever the rest of the sentence leaves out.
pub type ToldBy =
  | time           // the minor at P1 15:00
  | team_and_time  // the Hawks minor at P1 15:00
  | offender       // the minor to Hawks #4 Dean

pub fn penalty_name(game: Game, penalty: Penalty, told_by: ToldBy = :time) -> Text {
  kind = penalty.kind.noun()
  team = game.team(penalty.side).name
  match told_by {
    :time => "the {kind} at {penalty.at.text(game.rules)}"
    :team_and_time => "the {team} {kind} at {penalty.at.text(game.rules)}"
    :offender => {
      number = penalty.offender else return "the {kind} to the {team} bench"
      "the {kind} to {team} {player_name(game, penalty.side, number)}"
    }
  }
}

// One of these names, as it's written at the start of a sentence.
pub fn capitalized(name: Str) -> Text { name.first_bytes(1).upper_ascii() + name[1..] }
