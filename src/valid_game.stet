// What it takes for a game to be accepted, as a Sheet's claims say it.
part of sheet

spec fn has_unique_numbers(team: Team) -> Bool {
  every j, player in team.players {
    every i in 0..j { team.players[i].number != player.number }
  }
}

pub spec fn is_on_roster(team: Team, number: Number) -> Bool {
  any player in team.players { player.number == number }
}

spec fn is_possible_goal(game: Game, goal: Goal) -> Bool {
  team = if goal.side is :home { game.home } else { game.visitors }
  goal.at.exists(game.rules)
    and goal.at.second(game.rules) > clock.period_start(game.rules, goal.at.period)
    and is_on_roster(team, goal.scorer)
    and (every number in goal.assists { is_on_roster(team, number) and number != goal.scorer })
    and (goal.assists.size < 2 or goal.assists[0] != goal.assists[1])
}

spec fn is_possible_penalty(game: Game, penalty: Penalty) -> Bool {
  team = if penalty.side is :home { game.home } else { game.visitors }
  penalty.at.exists(game.rules)
    and (penalty.served_by is not some(server) or is_on_roster(team, server))
    and (penalty.offender is not some(number) or is_on_roster(team, number))
    and (penalty.kind is not :game_misconduct or penalty.offender == penalty.served_by)
}

spec fn is_possible_change(game: Game, change: GoalieChange) -> Bool {
  team = if change.side is :home { game.home } else { game.visitors }
  change.at.exists(game.rules) and (change.goalie is not some(number) or is_on_roster(team, number))
}

// A team has at most one in a second.
spec fn has_possible_changes(game: Game) -> Bool {
  changes = game.goalie_changes
  (every change in changes { is_possible_change(game, change) }) and every i in 1..changes.size {
    changes[i - 1].side != changes[i].side
      or changes[i - 1].at.second(game.rules) != changes[i].at.second(game.rules)
  }
}

// The goals and the goalie changes have to be in order.
pub spec fn has_possible_entries(game: Game) -> Bool {
  has_unique_numbers(game.home)
    and has_unique_numbers(game.visitors)
    and (every goal in game.goals { is_possible_goal(game, goal) })
    and (every i in 1..game.goals.size { game.goals[i - 1].at != game.goals[i].at })
    and has_possible_changes(game)
    and every penalty in game.penalties { is_possible_penalty(game, penalty) }
}

// What the checks of the box rely on in a term that the replay has made.
spec fn is_replayed(term: Term) -> Bool {
  is_ejection = term.penalty.kind is :game_misconduct
  is_final(term)
    and (term.end == term.called or not (is_ejection or term.is_wiped_out))
    and not (is_ejection and term.is_wiped_out)
}

// "Served by" may be blank only while a penalty is wiped out.
spec fn names_its_server(term: Term) -> Bool {
  term.is_wiped_out or term.penalty.served_by is not none
}

spec fn credits_player_in_box(rules: Rules, goal: Goal, term: Term) -> Bool {
  player = term.penalty.served_by else return false
  second = goal.at.second(rules)
  is_released = term.end <= second and term.penalty.kind is not :game_misconduct
  goal.side == term.penalty.side
    and (goal.scorer == player or goal.assists.has(player))
    and term.called < second
    and not is_released
}

// Whether `term` is given to a player who can't take it, because of `other`.
spec fn has_wrong_server(term: Term, other: Term) -> Bool {
  call = during(term.called)
  was_ejected = other.penalty.kind is :game_misconduct
    and other.called < term.called
    and term.penalty.kind is not :game_misconduct
    and not term.is_wiped_out
  is_sitting_out = is_running_at(other, call) and not costs_runner(other)
  stands_in_from_box = is_owed_at(other, call)
    and term.penalty.offender != term.penalty.served_by
    and term.penalty.offender != other.penalty.offender

  have_same_server(term, other)
    and (was_ejected or (costs_runner(term) and (is_sitting_out or stands_in_from_box)))
}

// Each team's changes are in order, and no two of them share a second.
pub spec fn has_ordered_changes(game: Game) -> Bool {
  every j, later in game.goalie_changes {
    every i in 0..j {
      game.goalie_changes[i].side != later.side
        or game.goalie_changes[i].at.second(game.rules) < later.at.second(game.rules)
    }
  }
}

// Whether the player has gone in by this second, and no teammate has since.
pub spec fn was_last_in(game: Game, side: Side, number: Number, second: Int) -> Bool {
  any change in game.goalie_changes {
    went_in = change.at.second(game.rules)
    change.side == side
      and change.goalie == some(number)
      and went_in <= second
      and not any other in game.goalie_changes {
        other.side == side
          and other.goalie is not none
          and went_in < other.at.second(game.rules) <= second
      }
  }
}

pub spec fn was_ejected_by(game: Game, side: Side, number: Number, second: Int) -> Bool {
  any penalty in game.penalties {
    penalty.kind is :game_misconduct
      and penalty.side == side
      and penalty.served_by == some(number)
      and penalty.at.second(game.rules) <= second
  }
}

// Whether the penalty's server is the goalie when it's called, or goes in while it keeps them off.
pub spec fn puts_goalie_off(game: Game, term: Term) -> Bool {
  side = term.penalty.side
  player = term.penalty.served_by else return false
  is_timed = term.penalty.kind is not :game_misconduct
  is_goalie = was_last_in(game, side, player, term.called)
    and not was_ejected_by(game, side, player, term.called - 1)
  goes_in = any change in game.goalie_changes {
    second = change.at.second(game.rules)
    change.side == side
      and change.goalie == some(player)
      and term.called < second
      and not (is_timed and term.end <= second)
  }

  not term.is_wiped_out and ((is_timed and is_goalie) or goes_in)
}

spec fn respects_the_box(game: Game, terms: [Term]) -> Bool {
  (every term in terms { names_its_server(term) })
    and (every term in terms { not puts_goalie_off(game, term) })
    and (every goal in game.goals {
      every term in terms { not credits_player_in_box(game.rules, goal, term) }
    })
    and every term in terms {
      every other in terms { not has_wrong_server(term, other) }
    }
}

// The very end of the last period that has been played.
pub spec fn final_second(game: Game) -> Int {
  clock.period_end(game.rules, max(game.rules.periods, game.latest_period()))
}

// Whether `other` ejects the player who serves `term`, at or after its call and before its release.
spec fn ejects_server(game: Game, term: Term, other: Term) -> Bool {
  other.penalty.kind is :game_misconduct
    and have_same_server(term, other)
    and is_owed_at(term, during(other.called))
    and other.called != final_second(game)
}

// Whether `term` is a bench penalty, and its server still owes `other` for the bench at its call.
spec fn doubles_up_for_bench(term: Term, other: Term) -> Bool {
  term.penalty.offender is none
    and other.penalty.offender is none
    and costs_runner(other)
    and have_same_server(term, other)
    and is_owed_at(other, during(term.called))
}

// Whether the server who's named for this penalty can't really have sat for it.
pub spec fn needs_substitute(game: Game, terms: [Term], index: Int) -> Bool {
  term = terms.get(index) else return false
  costs_runner(term) and any at, other in terms {
    ejects_server(game, term, other) or (at < index and doubles_up_for_bench(term, other))
  }
}

pub spec fn is_ready_to_sign(sheet: Sheet) -> Bool {
  every index in 0..sheet.timeline.terms.size {
    not needs_substitute(sheet.game, sheet.timeline.terms, index)
  }
}

// Whether `ordered` has just the entries of `draft`.
spec fn has_same_entries(ordered: Game, draft: Game) -> Bool {
  ordered.occasion == draft.occasion
    and ordered.rules == draft.rules
    and ordered.home.name == draft.home.name
    and ordered.visitors.name == draft.visitors.name
    and is_permutation(ordered.home.players, draft.home.players)
    and is_permutation(ordered.visitors.players, draft.visitors.players)
    and is_permutation(ordered.goals, draft.goals)
    and is_permutation(ordered.penalties, draft.penalties)
    and is_permutation(ordered.goalie_changes, draft.goalie_changes)
}

// Whether the team has a minor or major to serve that wasn't cancelled, even one that's waiting.
spec fn owes_runner(terms: [Term], side: Side, second: Int) -> Bool {
  any term in terms {
    term.penalty.side == side and costs_runner(term) and is_owed_at(term, during(second))
  }
}

// Penalties go by their time, then with majors first, and then with the home team's first.
spec fn is_listed_before(rules: Rules, a: Penalty, b: Penalty) -> Bool {
  if a.at.second(rules) != b.at.second(rules) { return a.at.second(rules) < b.at.second(rules) }
  if a.kind != b.kind { return Int(a.kind) < Int(b.kind) }
  a.side is :home and b.side is :visitors
}

// Whether these are the numbers below `count`, in some order.
spec fn has_each_once(numbers: [Size], count: Int) -> Bool {
  numbers.size == count
    and (every number in numbers { number < count })
    and every number in 0..count { numbers.count_of(number) == 1 }
}

// Whether `order` has the index of each penalty once. Penalties that are just alike can't be told
// apart in a draft, so those have to keep the order that they're listed in.
spec fn is_entry_order(order: [Size], penalties: [Penalty]) -> Bool {
  order.size == penalties.size
    and (every index in order { index < penalties.size })
    and every j, later in order {
      every i in 0..j { order[i] < later or penalties[order[i]] != penalties[later] }
    }
}

// Goalie changes go by their time, and then with the home team's first.
spec fn is_change_before(rules: Rules, a: GoalieChange, b: GoalieChange) -> Bool {
  if a.at.second(rules) != b.at.second(rules) { return a.at.second(rules) < b.at.second(rules) }
  a.side is :home and b.side is :visitors
}

pub spec fn is_in_order(game: Game) -> Bool {
  game.home.players.sorted((a, b) => a.number < b.number)
    and game.visitors.players.sorted((a, b) => a.number < b.number)
    and game.goals.sorted((a, b) => a.at.second(game.rules) < b.at.second(game.rules))
    and game.penalties.sorted((a, b) => is_listed_before(game.rules, a, b))
    and game.goalie_changes.sorted((a, b) => is_change_before(game.rules, a, b))
}
