// Why a game's entries have only one order.
part of sheet

proof fn has_one_order(game: Game, ordered: Game, draft: Game) {
  spec rules = game.rules

  require has_possible_entries(game), is_in_order(game), is_in_order(ordered)
  require has_same_entries(ordered, draft)
  require draft == Game {
    ..game,
    goals: draft.goals,
    penalties: draft.penalties,
    goalie_changes: draft.goalie_changes,
  }

  require is_permutation(draft.goals, game.goals)
  require is_permutation(draft.goalie_changes, game.goalie_changes)
  require keeps_ties(game.penalties, draft.penalties, (a, b) => is_listed_before(rules, a, b))
  require keeps_ties(ordered.penalties, draft.penalties, (a, b) => is_listed_before(rules, a, b))

  claim ordered == game

  prove every i in 1..game.goals.size {
    game.goals[i - 1].at.second(rules) < game.goals[i].at.second(rules)
  } by {
    one_time_per_second(rules, game.goals[i - 1].at, game.goals[i].at)
  }

  permutation_sorted(ordered.goals, game.goals, (a, b) => a.at.second(rules) < b.at.second(rules))
  permutation_sorted(
    ordered.goalie_changes,
    game.goalie_changes,
    (a, b) => is_change_before(rules, a, b),
  )
  stable_sorts_agree(
    ordered.penalties,
    game.penalties,
    draft.penalties,
    (a, b) => is_listed_before(rules, a, b),
  )
}

// Once its period's clock has started, a second has just one time on the scoreboard.
proof fn one_time_per_second(rules: Rules, a: ClockTime, b: ClockTime) {
  require a.exists(rules), a.second(rules) > clock.period_start(rules, a.period)
  require b.exists(rules), b.second(rules) > clock.period_start(rules, b.period)

  claim if a.second(rules) == b.second(rules) { a == b }
}
