// Every reason for which a game is refused. Each check fails with a Refusal.
part of sheet

// The checks that need no replay.
fn check_entries(game: Game) {
  claim succeeds == has_possible_entries(game)

  check_roster(game.home)
  check_roster(game.visitors)
  for index, goal in game.goals {
    check_goal(game, goal)
    if index > 0 and game.goals[index - 1].at == goal.at {
      fail Refusal { message: "There's already a goal at {goal.at.text(game.rules)}." }
    }
  }

  for penalty in game.penalties { check_penalty(game, penalty) }
  check_goalie_changes(game)
}

fn check_roster(team: Team) {
  claim succeeds == has_unique_numbers(team)

  var numbers = Set<Number>()
  for player in team.players {
    if not numbers.add(player.number) {
      fail Refusal { message: "{team.name} can't have two players who wear #{player.number}." }
    }
  }
}

fn check_goal(game: Game, goal: Goal) {
  claim succeeds == is_possible_goal(game, goal)

  name = goal_name(game, goal)
  check_time(game.rules, goal.at, name)
  if goal.at.second(game.rules) == clock.period_start(game.rules, goal.at.period) {
    fail Refusal { message: "The clock hadn't started for {name}." }
  }

  credited = goal.credited()
  for index, number in credited {
    check_number(game.team(goal.side), number, name)
    if credited[..index].has(number) {
      fail Refusal { message: "#{number} can't be credited twice for {name}." }
    }
  }
}

fn check_penalty(game: Game, penalty: Penalty) {
  claim succeeds == is_possible_penalty(game, penalty)

  name = penalty_name(game, penalty)
  check_time(game.rules, penalty.at, name)
  if penalty.offender is some(number) { check_number(game.team(penalty.side), number, name) }
  if penalty.served_by is some(number) { check_number(game.team(penalty.side), number, name) }
  if penalty.kind is :game_misconduct and penalty.offender != penalty.served_by {
    fail Refusal { message: "Nobody can serve a game misconduct for someone else." }
  }
}

fn check_goalie_changes(game: Game) {
  claim succeeds == has_possible_changes(game)

  rules = game.rules
  for index, change in game.goalie_changes {
    name = change_name(game, change)
    team = game.team(change.side)
    check_time(rules, change.at, name)
    if change.goalie is some(number) { check_number(team, number, name) }
    if index == 0 { continue }
    previous = game.goalie_changes[index - 1]
    if previous.side == change.side and previous.at.second(rules) == change.at.second(rules) {
      fail Refusal {
        message: "There's already a {team.name} goalie change at {previous.at.text(rules)}.",
      }
    }
  }
}

fn check_time(rules: Rules, time: ClockTime, event: Str) {
  if time.exists(rules) { return }
  length = clock.period_length(rules, time.period)
  if length == 0 {
    fail Refusal { message: "The rules have no overtime for {event}." }
  }

  fail Refusal { message: "A period of {clock.minutes_text(length)} has no room for {event}." }
}

fn check_number(team: Team, number: Number, event: Str) {
  if team.player(number) is none {
    fail Refusal { message: "#{number} has to be on the {team.name} roster for {event}." }
  }
}

// The checks of who is in the box, which need the replay's terms.
fn check_the_box(game: Game, terms: [Term]) {
  proved require has_ordered_changes(game)
  proved require every term in terms { is_replayed(term) }

  claim succeeds == respects_the_box(game, terms)

  // This comes first, so that the others can ask who serves any penalty that wasn't wiped out.
  for term in terms { check_server_is_named(game, term) }
  for term in terms { check_goalie(game, term) }
  for goal in game.goals { check_credit(game, goal, terms) }
  for term in terms { check_server_is_free(game, term, terms) }
}

fn check_server_is_named(game: Game, term: Term) {
  claim succeeds == names_its_server(term)

  penalty = term.penalty
  if term.is_wiped_out or penalty.served_by is not none { return }
  fail Refusal {
    message: "Somebody has to serve {penalty_name(game, penalty, :team_and_time)}, so fill in its \"Served by\" first.",
    cause: :unnamed_server(penalty),
  }
}

fn check_goalie(game: Game, term: Term) {
  proved require is_final(term), names_its_server(term), has_ordered_changes(game)

  claim fails == puts_goalie_off(game, term)

  if term.is_wiped_out { return }
  penalty = term.penalty
  side = penalty.side
  number = term.server()
  is_ejection = penalty.kind is :game_misconduct
  if not is_ejection
      and nets.last_in(game, side, term.called) is some(change)
      and change.goalie == some(number)
      and not nets.is_ejected(game, side, number, term.called - 1) {
    fail Refusal {
      message: "{game.team(side).name} #{number} went in as the goalie at {change.at.text(game.rules)}, so a teammate has to serve {penalty_name(game, penalty)}.",
      cause: :goalie_off,
    }
  }

  for change in game.goalie_changes {
    if change.side == side
        and change.goalie == some(number)
        and term.keeps_out(change.at.second(game.rules)) {
      fail Refusal {
        message: "{game.team(side).name} #{number} can't go in at {change.at.text(game.rules)} {if is_ejection { "after" } else { "while serving" }} {penalty_name(game, penalty)}.",
        cause: :goalie_off,
      }
    }
  }
}

fn check_credit(game: Game, goal: Goal, terms: [Term]) {
  proved require every term in terms { is_replayed(term) and names_its_server(term) }

  // Nobody else is refused.
  claim fails == any term in terms { credits_player_in_box(game.rules, goal, term) }

  for term in terms {
    if term.is_wiped_out { continue }
    number = term.server()
    is_credited = goal.scorer == number or goal.assists.has(number)
    if term.penalty.side == goal.side
        and is_credited
        and term.keeps_out(goal.at.second(game.rules)) {
      fail Refusal {
        message: "{game.team(goal.side).name} #{number} can't be credited with {goal_name(game, goal)} while serving {penalty_name(game, term.penalty)}.",
        cause: :player_off,
      }
    }
  }
}

fn check_server_is_free(game: Game, term: Term, terms: [Term]) {
  proved require names_its_server(term)
  proved require every other in terms { is_replayed(other) }

  claim fails == any other in terms { has_wrong_server(term, other) }

  if term.is_wiped_out { return }
  penalty = term.penalty
  for other in terms {
    if term.has_same_server(other) and is_ruled_out_by(term, other) {
      fail Refusal {
        message: "{game.team(penalty.side).name} #{term.server()} is off for {penalty_name(game, other.penalty)}, so a teammate has to serve {penalty_name(game, penalty)}.",
        cause: :player_off,
      }
    }
  }
}

// Whether a player who has `other` to serve can't take `term` as well. Most such penalties simply
// run one after the other, but in these cases that would spare the team a runner that it owes.
fn is_ruled_out_by(term: Term, other: Term) -> Bool {
  if term.penalty.kind is :game_misconduct { return false }
  if other.penalty.kind is :game_misconduct { return other.called < term.called }
  if not term.shortens_team() or not (other.called <= term.called < other.end) { return false }

  is_sitting_out = not other.shortens_team() and other.start <= term.called
  is_standing_in = term.penalty.offender != term.penalty.served_by
  is_sitting_out or (is_standing_in and other.penalty.offender != term.penalty.offender)
}
