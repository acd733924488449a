// Short ways to write events in a test.
import /src/clock { ClockTime }
import /src/game { Game, Goal, GoalieChange, Number, Penalty, Player, Side, Team }
import /src/rules { Kind }
import /src/sheet { Sheet }

// Reads a time such as "2 14:05".
pub fn at(text: Str) -> ClockTime {
  parts = text.replace(":", " ").words().map(word => word.to_int() else panic("not a number"))
  ClockTime { period: parts[0], reading: parts[1] * 60 + parts[2] }
}

pub fn penalty(time: Str, side: Side, number: Number, kind: Kind = :minor) -> Penalty {
  Penalty { at: at(time), side, offender: number, served_by: number, kind }
}

pub fn delayed(time: Str, side: Side, number: Number, kind: Kind = :minor) -> Penalty {
  Penalty { ..penalty(time, side, number, kind), is_delayed: true }
}

pub fn bench_penalty(time: Str, side: Side, server: Number?, kind: Kind = :minor) -> Penalty {
  Penalty { at: at(time), side, offender: none, served_by: server, kind }
}

pub fn goal(time: Str, side: Side, scorer: Number = 9) -> Goal {
  Goal { at: at(time), side, scorer }
}

pub fn goes_in(time: Str, side: Side, number: Number) -> GoalieChange {
  GoalieChange { at: at(time), side, goalie: number }
}

pub fn pull(time: Str, side: Side) -> GoalieChange {
  GoalieChange { at: at(time), side, goalie: none }
}

// Each team has the numbers 1 to 9.
pub fn game_with(goals: [Goal] = [], penalties: [Penalty] = []) -> Game {
  names = "Ava Ben Cody Dean Eli Finn Gus Hank Ike".words().list()
  players = List.filled_by(names.size, index => Player { number: index + 1, name: names[index] })
  Game {
    home: Team { name: "Hawks", players },
    visitors: Team { name: "Wolves", players },
    goals: copy goals,
    penalties: copy penalties,
  }
}

// Each team has the numbers 1 to 20, 30 and 31, and every player has this name.
pub fn full_game(goals: [Goal] = [], penalties: [Penalty] = [], name: Str = "Jo") -> Game {
  numbers = List.filled_by(20, index => index + 1) + [30, 31]
  var game = game_with(goals, penalties)
  game.home.players = numbers.map(number => Player { number, name })
  game.visitors.players = game.home.players
  game
}

// Both teams' #30 goes in at the start, and then come these changes.
pub fn started_game(
  changes: [GoalieChange] = [],
  goals: [Goal] = [],
  penalties: [Penalty] = [],
) -> Game {
  var game = full_game(goals, penalties)
  game.goalie_changes = Side.all.map(side => goes_in("1 20:00", side, 30))
  game.goalie_changes.extend(changes)
  game
}

// Whether the two differ in nothing but the order of entry that they keep for later edits.
pub fn are_same_sheet(a: Sheet, b: Sheet) -> Bool {
  marks =
    [a, b].map(made => List.filled_by(made.game.penalties.size, at => made.blocks_signing(at)))
  a.game == b.game and a.timeline == b.timeline and marks[0] == marks[1]
}

pub fn busy_game() -> Game {
  game_with(
    [goal("1 14:00", :visitors), goal("2 19:30", :home, 4)],
    [
      penalty("1 15:00", :home, 4),
      penalty("1 14:30", :home, 5, :major),
      penalty("1 0:30", :visitors, 1),
    ],
  )
}

// Why the game is refused, or else "ok".
pub fn verdict(take game: Game) -> Text {
  _ = Sheet(game) catch refusal { return refusal.message }
  "ok"
}
