// The league's rules. The defaults are the usual ones for senior box lacrosse.
import json { Json }

// A time that a scoreboard can show, up to 99:59.
pub type Seconds = Int where 0 <= it <= 5999
pub type Length = Int where 1 <= it <= 5999
pub type Count = Int where 1 <= it <= 9

// How many power-play goals end a penalty. With 0, it's always served in full.
pub type GoalsToEnd = Int where 0 <= it <= 9

pub table Direction | title: Str {
  down              | "Counts down"
  up                | "Counts up"
}

// Runners are the players on the floor other than the goalie.
pub data Rules {
  periods: Count = 3,
  period_seconds: Length = 1200,
  overtime_seconds: Seconds = 600,  // With 0, there's no overtime.
  clock: Direction = :down,
  runners: Count = 5,
  fewest_runners: Count = 3,
  minor_seconds: Length = 120,
  major_seconds: Length = 300,
  misconduct_seconds: Length = 600,
  goals_to_end_minor: GoalsToEnd = 1,
  goals_to_end_major: GoalsToEnd = 2,
  matching_penalties_cancel: Bool = true,
} where fewest_runners < runners, "the fewest runners must be below full strength"

pub Rules is Json { is_saved = true }

// Penalties that are called together are served in this order.
pub table Kind    | title: Str        | shortens_team: Bool {
  major           | "Major"           | true
  minor           | "Minor"           | true
  misconduct      | "Misconduct"      | false
  game_misconduct | "Game misconduct" | false
}

// The kind as it's written inside a sentence.
pub fn Kind.noun(self) -> Text { @title.lower_ascii() }

// A game misconduct isn't timed, since the player is out for the rest of the game.
pub fn Rules.length_of(self, kind: Kind) -> Seconds {
  match kind {
    :major => @major_seconds
    :minor => @minor_seconds
    :misconduct => @misconduct_seconds
    :game_misconduct => 0
  }
}

pub fn Rules.goals_to_end(self, kind: Kind) -> GoalsToEnd {
  match kind {
    :major => @goals_to_end_major
    :minor => @goals_to_end_minor
    :misconduct | :game_misconduct => 0
  }
}
