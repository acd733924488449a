// Why the totals add up.
part of totals

proof fn periods_add_up(goals: [Goal], side: Side, by_period: [Size]) {
  require every i, count in by_period {
    count == goals.count(goal => goal.side == side and goal.at.period == i + 1)
  }

  claim by_period.sum()
    == goals.count(goal => goal.side == side and goal.at.period <= by_period.size)

  if by_period.size > 0 { periods_add_up(goals, side, by_period[..by_period.size - 1]) }
}

proof fn seconds_run_between(term: Term, from: Int, to: Int) {
  require is_final(term), term.called <= term.start
  decreases max(to - from, 0)

  claim seconds_run(term, from, to) == max(min(to, term.end) - max(from, term.start), 0)

  if from < to { seconds_run_between(term, from, to - 1) }
}

proof fn one_wears(players: [Player], number: Number) {
  require every j, player in players {
    every i in 0..j { players[i].number != player.number }
  }

  claim players.count(player => player.number == number)
    == Int(any player in players { player.number == number })

  if players.size > 0 { one_wears(players[..players.size - 1], number) }
}

spec fn scored(goal: Goal, side: Side, player: Player) -> Int {
  Int(goal.side == side and goal.scorer == player.number)
}

spec fn assisted(goal: Goal, side: Side, player: Player) -> Int {
  Int(goal.side == side and goal.assists.has(player.number))
}

proof fn goal_is_shared_out(game: Game, goal: Goal, side: Side) {
  require sheet.has_possible_entries(game), game.goals.has(goal)

  spec players = game.team(side).players
  claim players.sum(player => scored(goal, side, player)) == Int(goal.side == side)
  claim players.sum(player => assisted(goal, side, player))
    == if goal.side == side { goal.assists.size } else { 0 }

  if goal.side != side { return }
  one_wears(players, goal.scorer)
  if goal.assists.size > 0 { one_wears(players, goal.assists[0]) }
  if goal.assists.size > 1 { one_wears(players, goal.assists[1]) }
}

proof fn players_add_up(game: Game, side: Side, rows: [PlayerTotals]) {
  spec players = game.team(side).players

  require sheet.has_possible_entries(game), rows.size == players.size
  require every i, row in rows { row.player == players[i] and are_own_totals(game, side, row) }

  claim rows.sum(row => row.goals) == game.score(side)
  claim rows.sum(row => row.assists) == assists_of(game, side)

  prove every goal in game.goals {
    rows.sum(row => scored(goal, side, row.player)) == Int(goal.side == side)
      and rows.sum(row => assisted(goal, side, row.player))
        == if goal.side == side { goal.assists.size } else { 0 }
  } by {
    goal_is_shared_out(game, goal, side)
  }

  sum_by_rows_or_columns(
    rows,
    game.goals,
    (row, goal) => scored(goal, side, row.player),
    row => row.goals,
    goal => Int(goal.side == side),
  )
  sum_by_rows_or_columns(
    rows,
    game.goals,
    (row, goal) => assisted(goal, side, row.player),
    row => row.assists,
    goal => if goal.side == side { goal.assists.size } else { 0 },
  )
}

proof fn nets_add_up(rows: [NetTotals], spells: [Spell], beaten: [Minder]) {
  require every spell in spells { rows.count(row => row.minder == spell.minder) == 1 }
  require every minder in beaten { rows.count(row => row.minder == minder) == 1 }
  require every row in rows {
    row.seconds == nets.seconds_of(spells, row.minder)
      and row.goals_against == beaten.count(other => other == row.minder)
  }

  claim rows.sum(row => row.seconds) == spells.sum(spell => spell.seconds)
  claim rows.sum(row => row.goals_against) == beaten.size

  prove every spell in spells {
    rows.sum(row => if spell.minder == row.minder { spell.seconds } else { 0 }) == spell.seconds
  } by {
    spell_is_shared_out(rows, spell)
  }

  sum_by_rows_or_columns(
    rows,
    spells,
    (row, spell) => if spell.minder == row.minder { spell.seconds } else { 0 },
    row => row.seconds,
    spell => spell.seconds,
  )
  sum_by_rows_or_columns(
    rows,
    beaten,
    (row, minder) => Int(minder == row.minder),
    row => row.goals_against,
    _ => 1,
  )
}

proof fn spell_is_shared_out(rows: [NetTotals], spell: Spell) {
  claim rows.sum(row => if spell.minder == row.minder { spell.seconds } else { 0 })
    == spell.seconds * rows.count(row => row.minder == spell.minder)

  if rows.size > 0 { spell_is_shared_out(rows[..rows.size - 1], spell) }
}
