// What the scorer enters. Nothing here is worked out, or checked against the rest.
import json { Json }
import ./clock { ClockTime, Period }
import ./rules { Kind, Rules }

pub type Side = home | visitors

pub fn Side.other(self) -> Side {
  if self is :home { :visitors } else { :home }
}

// The number on a player's sweater.
pub type Number = Int where 0 <= it <= 99

pub type Line = Text
  where it.char_list().all(char => not char.is_unsafe_to_print()), "can't have control characters"

pub data Player { number: Number, name: Line }
pub data Team { name: Line, players: List<Player> = [] }

pub fn Team.player(self, number: Number) -> read Player? {
  @players.first_where(player => player.number == number)
}

pub type Assists = List<Number> where it.size <= 2

pub data Goal {
  at: ClockTime,
  side: Side,
  scorer: Number,
  assists: Assists = [],
  is_penalty_shot: Bool = false,
}

// The scorer, and then those who assisted.
pub fn Goal.credited(self) -> List<Number> {
  var numbers: List<Number> = [@scorer]
  numbers.extend(@assists)
  numbers
}

pub data Penalty {
  at: ClockTime,
  side: Side,
  offender: Number?,   // This is none for a bench penalty.
  served_by: Number?,  // A sheet lets this be none only while the penalty is wiped out.
  kind: Kind,
  offence: Line = "",
  is_delayed: Bool = false,  // Play went on until the whistle, which is the penalty's time.
}

pub data GoalieChange {
  at: ClockTime,
  side: Side,
  goalie: Number?,  // The player who goes in. This is none for a pull, which empties the net.
}

pub data Game {
  occasion: Line = "",  // Such as the date and the arena.
  rules: Rules = Rules {},
  home: Team = Team { name: "Home" },
  visitors: Team = Team { name: "Visitors" },
  goals: List<Goal> = [],
  penalties: List<Penalty> = [],
  goalie_changes: List<GoalieChange> = [],
}

pub Game is Json { is_saved = true }

pub fn Game.team(self, side: Side) -> edit Team {
  if side is :home { @home } else { @visitors }
}

// A player who gets a new number keeps their goals, assists, penalties and time in net.
pub fn Game.replace_player(edit self, side: Side, index: Size, take player: Player) {
  was = @team(side).players[index].number
  now = player.number
  @team(side).players[index] = player
  for edit goal in @goals {
    if goal.side != side { continue }
    if goal.scorer == was { goal.scorer = now }
    goal.assists = goal.assists.map(number => if number == was { now } else { number })
  }

  for edit penalty in @penalties {
    if penalty.side != side { continue }
    if penalty.offender == some(was) { penalty.offender = now }
    if penalty.served_by == some(was) { penalty.served_by = now }
  }

  for edit change in @goalie_changes {
    if change.side == side and change.goalie == some(was) { change.goalie = now }
  }
}

// The score is never stored, so it can't differ from the goals.
pub fn Game.score(self, side: Side) -> Size { @goals.count(goal => goal.side == side) }

// The latest period that has an event, or the first if there are none.
pub fn Game.latest_period(self) -> Period {
  claim @goals.all(goal => goal.at.period <= result)
  claim @penalties.all(penalty => penalty.at.period <= result)
  claim @goalie_changes.all(change => change.at.period <= result)
  claim result == 1
    or @goals.any(goal => goal.at.period == result)
    or @penalties.any(penalty => penalty.at.period == result)
    or @goalie_changes.any(change => change.at.period == result)

  var latest: Period = 1
  for goal in @goals { latest = max(latest, goal.at.period) }
  for penalty in @penalties { latest = max(latest, penalty.at.period) }
  for change in @goalie_changes { latest = max(latest, change.at.period) }
  latest
}

// The last period that has been played. That's the league's last, unless an overtime has an event.
pub fn Game.last_period(self) -> Period { max(@rules.periods, @latest_period()) }

// Why an entry or a change isn't accepted, in words for the scorer.
pub data Refusal { message: Text, cause: Cause = :entry }

pub type Cause =
  | entry  // It's impossible whoever is in the box.
  | player_off  // A player who's in the box, or ejected, would be credited or would serve.
  | goalie_off  // A goalie would be in the box, or ejected.
  | unnamed_server(Penalty)  // It would have to be served, and its "Served by" is blank.
