// The figures that are added up from a sheet. `wording` and `report` only put them into words.
part proofs/adding_up

import ./clock { Period }
import ./game { Game, Goal, Number, Player, Side }
import ./nets { Minder, Spell }
import ./penalty_box { Term, during, full_length, is_final, is_owed_at, is_running_at }
import ./sheet { Sheet, final_second }

// The league's periods, and any overtime up to the last that has an event.
pub fn periods_played(game: Game) -> List<Period> {
  claim every i, period in result { period == i + 1 }
  claim result.size >= game.rules.periods
  claim every goal in game.goals { goal.at.period <= result.size }
  claim every penalty in game.penalties { penalty.at.period <= result.size }
  claim every change in game.goalie_changes { change.at.period <= result.size }

  List.filled_by(game.last_period(), index => Period(index + 1))
}

// The team's goals in each of the periods played.
pub fn score_by_period(game: Game, side: Side) -> List<Size> {
  claim result.size == periods_played(game).size
  claim every i, goals in result {
    goals == game.goals.count(goal => goal.side == side and goal.at.period == i + 1)
  }

  // No goal is left out, or counted twice.
  claim result.sum() == game.score(side)

  by_period: List<Size> = periods_played(game)
    .map(period => game.goals.count(goal => goal.side == side and goal.at.period == period))
  proof periods_add_up(game.goals, side, by_period)
  by_period
}

// The team's score once that many of the game's goals have been scored.
pub fn running_score(game: Game, side: Side, goals: Size) -> Size {
  require goals <= game.goals.size

  game.goals[..goals].count(goal => goal.side == side)
}

// The running score starts at 0, goes up by one for just the team that scored, and ends at the
// score.
pub proof fn score_runs_true(game: Game, side: Side) {
  claim running_score(game, side, 0) == 0
  claim every i, goal in game.goals {
    running_score(game, side, i + 1) == running_score(game, side, i) + Int(goal.side == side)
  }

  claim running_score(game, side, game.goals.size) == game.score(side)
}

// A penalty that has time left as a period begins.
pub data Carried { term: Term, seconds: Int }

spec fn seconds_run(term: Term, from: Int, to: Int) -> Int {
  range_list(from, to).count(second => is_running_at(term, during(second)))
}

pub fn carried_into(sheet: Sheet, period: Period, side: Side) -> List<Carried> {
  spec face_off = clock.period_start(sheet.game.rules, period)

  // Each of the team's penalties that's still owed is listed once, and no other is.
  claim result.map(carried => carried.term) == sheet.timeline.terms.filter(
    term => term.penalty.side == side and is_owed_at(term, during(face_off))
  )

  // **To the second.** What was served and what's carried over add up to the penalty's length.
  claim every carried in result {
    seconds_run(carried.term, 0, face_off) + carried.seconds
      == full_length(sheet.game.rules, carried.term.penalty.kind)
  }

  // And that's just what the player goes on to serve, unless a goal frees them.
  claim every carried in result {
    served = seconds_run(carried.term, face_off, carried.term.end)
    if carried.term.ended_by is none { served == carried.seconds } else { served < carried.seconds }
  }

  rules = sheet.game.rules
  second = clock.period_start(rules, period)
  prove every term in sheet.timeline.terms {
    seconds_run(term, 0, second) == max(min(second, term.end) - term.start, 0)
      and seconds_run(term, second, term.end) == max(term.end - max(second, term.start), 0)
  } by {
    seconds_run_between(term, 0, second)
    seconds_run_between(term, second, term.end)
  }

  sheet.unserved_at(side, second)
    .map(term => Carried { term, seconds: term.time_left(rules, second) })
}

// A player's penalty time is what was given, whoever served it and however it ended.
pub data PlayerTotals {
  player: Player,
  goals: Size,
  assists: Size,
  penalty_seconds: Int,
  is_ejected: Bool,
}

pub fn player_totals(sheet: Sheet, side: Side) -> List<PlayerTotals> {
  spec game = sheet.game
  claim result.map(totals => totals.player) == game.team(side).players
  claim every totals in result { are_own_totals(game, side, totals) }

  // The columns add up to the team's own figures, so nothing is left out or counted twice.
  claim result.sum(totals => totals.goals) == game.score(side)
  claim result.sum(totals => totals.assists) == assists_of(game, side)

  rows = sheet.game.team(side).players.map(player => totals_of(sheet.game, side, player))
  proof players_add_up(game, side, rows)
  rows
}

spec fn assists_of(game: Game, side: Side) -> Int {
  game.goals.sum(goal => if goal.side == side { goal.assists.size } else { 0 })
}

spec fn are_own_totals(game: Game, side: Side, totals: PlayerTotals) -> Bool {
  number = totals.player.number
  totals.goals == game.goals.count(goal => goal.side == side and goal.scorer == number)
    and totals.assists == game.goals.count(goal => goal.side == side and goal.assists.has(number))
    and totals.penalty_seconds
      == game.penalties.sum(
        penalty => if penalty.side == side and penalty.offender == some(number) {
          full_length(game.rules, penalty.kind)
        } else {
          0
        }
      )
    and totals.is_ejected == any penalty in game.penalties {
      penalty.side == side and penalty.offender == some(number) and penalty.kind is :game_misconduct
    }
}

fn totals_of(game: Game, side: Side, player: Player) -> PlayerTotals {
  claim result.player == player and are_own_totals(game, side, result)

  own = game.penalties.filter(
    penalty => penalty.side == side and penalty.offender == some(player.number)
  )
  PlayerTotals {
    player,
    goals: game.goals.count(goal => goal.side == side and goal.scorer == player.number),
    assists: game.goals.count(goal => goal.side == side and goal.assists.has(player.number)),
    penalty_seconds: own.sum(penalty => Int(game.rules.length_of(penalty.kind))),
    is_ejected: own.any(penalty => penalty.kind is :game_misconduct),
  }
}

pub data NetTotals { minder: Minder, seconds: Int, goals_against: Size }

// The team's goalies in the order that they first went in, and then the empty net and "not
// recorded" if they have any time or goals.
pub fn net_totals(sheet: Sheet, side: Side) -> List<NetTotals> {
  // **Every goal is charged to exactly one row,** and it's that of whoever was scored on.
  claim every goal in sheet.game.goals {
    if goal.side != side {
      result.count(row => row.minder == nets.scored_on(sheet.game, goal)) == 1
    }
  }

  claim every row in result {
    row.goals_against == sheet.game.goals.count(
      goal => goal.side != side and nets.scored_on(sheet.game, goal) == row.minder
    )
  }

  claim result.sum(row => row.goals_against) == sheet.game.score(side.other())

  // **To the second.** Each row has just its own seconds, and they add up to the time played.
  claim every row in result {
    row.seconds == nets.seconds_minded(sheet.game, side, row.minder, final_second(sheet.game))
  }

  claim result.sum(row => row.seconds) == final_second(sheet.game)

  game = sheet.game
  spells = nets.spells(game, side)
  beaten = game.goals.filter(goal => goal.side != side).map(goal => nets.scored_on(game, goal))

  // Whoever was scored on has a row.
  prove every minder in beaten { nets.can_mind(game, side, minder) }
  prove every minder: Minder {
    beaten.count(other => other == minder)
      == game.goals.count(goal => goal.side != side and nets.scored_on(game, goal) == minder)
  }

  // Each of the other team's goals beat somebody.
  prove beaten.size == game.score(side.other())
  prove every goal in game.goals {
    if goal.side != side { beaten.has(nets.scored_on(game, goal)) }
  }

  net_rows(minders(game, side), spells, beaten)
}

// `beaten` has who was scored on, for each goal.
fn net_rows(minders: [Minder], spells: [Spell], beaten: [Minder]) -> List<NetTotals> {
  proved require every spell in spells { minders.count(other => other == spell.minder) == 1 }
  proved require every minder in beaten { minders.count(other => other == minder) == 1 }

  claim every row in result {
    row.seconds == nets.seconds_of(spells, row.minder)
      and row.goals_against == beaten.count(other => other == row.minder)
  }

  claim every minder in beaten { result.count(row => row.minder == minder) == 1 }
  claim result.sum(row => row.seconds) == spells.sum(spell => spell.seconds)
  claim result.sum(row => row.goals_against) == beaten.size

  rows = minders.map(minder => NetTotals {
    minder,
    seconds: spells.sum(spell => if spell.minder == minder { spell.seconds } else { 0 }),
    goals_against: beaten.count(other => other == minder),
  })

  proof nets_add_up(rows, spells, beaten)
  rows.filter(row => row.minder is :goalie(_) or row.seconds != 0 or row.goals_against != 0)
}

fn minders(game: Game, side: Side) -> List<Minder> {
  claim every minder: Minder {
    result.count(other => other == minder) == Int(nets.can_mind(game, side, minder))
  }

  var found = List<Minder>()
  for change in game.goalie_changes {
    if change.side == side and change.goalie is some(number) { found.push_unique(:goalie(number)) }
  }

  found + [:empty_net, :not_recorded]
}
