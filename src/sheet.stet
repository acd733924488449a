// A game whose entries agree with each other, and all that's worked out from them.
//
// A Sheet never changes. To correct one, edit a copy of `entered` and make another, which replays
// the game from the opening face-off.
part valid_game, proofs/ordering, proofs/short_handed

import ./clock { ClockTime }
import ./game { Game, Goal, GoalieChange, Number, Penalty, Refusal, Side, Team }
import ./nets
import ./penalty_box {
  Term, Timeline, costs_runner, during, have_same_server, is_final, is_owed_at, is_running_at,
  is_fair_at, is_timed_right, replay, runners_on, serves_costly_first,
}
import ./rules { Rules }

pub type Sheet {
  pub readonly game: Game,
  // The same game with its penalties in the order of entry, which decides between those that an
  // edit brings to one stoppage. It's what the draft holds.
  pub readonly entered: Game,
  pub readonly timeline: Timeline,
  server_marks: List<Bool>,
}
  // **Never stale.** What's shown is the replay of the entries as they now stand.
  claim @timeline == replay(@game.rules, @game.goals, @game.penalties)

  // Penalties that tie are listed as they were entered.
  claim @entered == Game { ..@game, penalties: @entered.penalties }
  claim keeps_ties(
    @game.penalties,
    @entered.penalties,
    (a, b) => is_listed_before(@game.rules, a, b),
  )

  // **No credit in the box.**
  claim every goal in @game.goals {
    every term in @timeline.terms { not credits_player_in_box(@game.rules, goal, term) }
  }

  // A minor that's wiped out keeps nobody out, and is never owed.
  claim every term in @timeline.terms {
    if term.is_wiped_out {
      term.penalty.is_delayed and term.penalty.kind is :minor and term.end == term.called
    }
  }

  // **Somebody serves** each penalty that isn't wiped out.
  claim every term in @timeline.terms { term.is_wiped_out or term.penalty.served_by is not none }

  // **Who may serve.**
  claim every term in @timeline.terms {
    every other in @timeline.terms { not has_wrong_server(term, other) }
  }

  // **No goalie in the box.**
  claim every term in @timeline.terms { not puts_goalie_off(@game, term) }

  // **Who needs a server.**
  claim @server_marks
    == range_list(0, @timeline.terms.size).map(index => lacks_server(@game, @timeline.terms, index))

  claim has_possible_entries(@game) and is_in_order(@game)
  claim has_ordered_changes(@game)

  // What the replay promises of its terms, for the claims about the figures that are read off them.
  claim every term in @timeline.terms {
    is_final(term) and term.called >= 0 and is_timed_right(@game.rules, term)
  }
  claim every term in @timeline.terms {
    term.penalty.kind is not :game_misconduct or term.end == term.called
  }
  claim every second: Int {
    second < 0 or is_fair_at(@game.rules, @timeline.terms, during(second))
  }
  claim every term in @timeline.terms { @game.penalties.has(term.penalty) }
  claim serves_costly_first(@timeline.terms)
  claim @timeline.terms.sorted((a, b) => a.called < b.called)

// Puts the entries in order, and fails with a Refusal if they can't all be true.
pub fn Sheet.new(take entered: Game) -> Sheet {
  // **The score.** Each team has a point for each goal that was entered for it, and no others.
  claim if succeeds {
    every side: Side {
      result.game.score(side) == entered.goals.count(goal => goal.side == side)
    }
  }

  // **A valid game is accepted,** as it was entered, and no other is.
  spec ordered = in_order(old entered)
  claim succeeds
    == (has_possible_entries(ordered)
      and respects_the_box(ordered, replay(ordered.rules, ordered.goals, ordered.penalties).terms))
  claim if succeeds {
    result.game == ordered and has_same_entries(result.game, old entered)
  }

  // **The order of entry** is kept, for the next edit.
  claim if succeeds { result.entered.penalties == (old entered).penalties }

  game = in_order(entered)
  check_entries(game)
  timeline = replay(game.rules, game.goals, game.penalties)
  for term in timeline.terms { check_is_served(game, term) }
  for term in timeline.terms { check_goalie(game, term) }
  for goal in game.goals { check_credit(game, goal, timeline.terms) }
  for term in timeline.terms { check_server(game, term, timeline.terms) }
  server_marks =
    List.filled_by(timeline.terms.size, index => needs_server(game, timeline.terms, index))
  Sheet { game, entered: Game { ..game, penalties: entered.penalties }, timeline, server_marks }
}

// **Forgotten events.** A sheet's events give that same sheet again, in whatever order they're
// entered, so long as a team's penalties of one kind at one stoppage keep theirs.
pub proof fn order_of_entry_is_ignored(sheet: Sheet, entered: Game) {
  require entered == Game {
    ..sheet.game,
    goals: entered.goals,
    penalties: entered.penalties,
    goalie_changes: entered.goalie_changes,
  }

  require is_permutation(entered.goals, sheet.game.goals)
  require is_permutation(entered.goalie_changes, sheet.game.goalie_changes)
  require keeps_ties(
    sheet.game.penalties,
    entered.penalties,
    (a, b) => is_listed_before(entered.rules, a, b),
  )

  claim in_order(entered) == sheet.game
  claim Sheet.new(entered) == Sheet { ..sheet, entered: Sheet.new(entered).entered }

  has_one_order(sheet.game, in_order(entered), entered)
}

// **A draft opens as it was left,** with its order of entry too.
pub proof fn draft_gives_same_sheet(sheet: Sheet) {
  claim Sheet.new(sheet.entered) == sheet

  order_of_entry_is_ignored(sheet, sheet.entered)
}

// **No goalie change alters any penalty's start or release.**
pub proof fn goalies_leave_penalties_alone(sheet: Sheet, other: Sheet) {
  require other.game == Game { ..sheet.game, goalie_changes: other.game.goalie_changes }

  claim other.timeline == sheet.timeline
}

// **A minor that's wiped out** is in no box and costs no runner, in any second. It keeps nobody
// from being credited with any goal, and needs no server.
pub proof fn wiped_out_minor_costs_nothing(sheet: Sheet, index: Size, second: Int, goal: Goal) {
  require index < sheet.timeline.terms.size, sheet.timeline.terms[index].is_wiped_out

  spec term = sheet.timeline.terms[index]
  claim not sheet.unserved_at(term.penalty.side, second).has(term)
  claim not credits_player_in_box(sheet.game.rules, goal, term)
  claim not sheet.needs_server(index) and not puts_goalie_off(sheet.game, term)
  claim every other in sheet.timeline.terms {
    not has_wrong_server(term, other) and not has_wrong_server(other, term)
  }
}

pub fn Sheet.blank(rules: Rules) -> Sheet {
  Sheet.new(Game { rules }) catch _ { panic("a game with no entries has nothing to refuse") }
}

// A goal, a goalie change or a penalty, by its index.
pub type Event = goal(Size) | goalie_change(Size) | penalty(Size)

pub fn Sheet.second_of(self, event: Event) -> Int {
  match event {
    :goal(index) => @timeline.situations[index].second
    :goalie_change(index) => @game.goalie_changes[index].at.second(@game.rules)
    :penalty(index) => @timeline.terms[index].called
  }
}

pub fn Sheet.time_of(self, event: Event) -> ClockTime {
  match event {
    :goal(index) => @game.goals[index].at
    :goalie_change(index) => @game.goalie_changes[index].at
    :penalty(index) => @game.penalties[index].at
  }
}

pub fn Sheet.side_of(self, event: Event) -> Side {
  match event {
    :goal(index) => @game.goals[index].side
    :goalie_change(index) => @game.goalie_changes[index].side
    :penalty(index) => @game.penalties[index].side
  }
}

// The place in the order of entry of the penalty that's listed at this index.
pub fn Sheet.entry_of(self, index: Size) -> Size {
  same_penalty(@game.penalties, index, @entered.penalties)
}

// The penalty that has this place in the order of entry.
pub fn Sheet.penalty_entered(self, entry: Size) -> Event {
  :penalty(same_penalty(@entered.penalties, entry, @game.penalties))
}

// Finds one list's penalty in another order of that list. Those that are just alike keep theirs.
fn same_penalty(from: [Penalty], index: Size, to: [Penalty]) -> Size {
  require index < from.size

  claim result < to.size and to[result] == from[index]
  claim to[..result].count(other => other == from[index])
    == from[..index].count(other => other == from[index])

  var to_skip = from[..index].count(other => other == from[index])
  for at, penalty in to {
    if penalty != from[index] { continue }
    if to_skip == 0 { return at }
    to_skip -= 1
  }

  panic("both lists have the same penalties")
}

// The other team's penalty that cancels this one, if any does.
pub fn Sheet.match_of(self, index: Size) -> Size? {
  term = @timeline.terms[index]
  cancelled = List.filled_by(@timeline.terms.size, at => at).filter(at => {
    other = @timeline.terms[at]
    other.is_cancelled and other.called == term.called and other.penalty.kind == term.penalty.kind
  })

  // The first half of these are the home team's, and the second half their matches in turn.
  cancelled[((try cancelled.find(index)) + cancelled.size / 2) % cancelled.size]
}

// Every event, in the order that it happened. At one second, a goal comes first, then goalie
// changes, and then penalties.
pub fn Sheet.events(self) -> List<Event> {
  // The screen and sheet.txt list these, so none may be missing or there twice.
  claim result.size == @game.goals.size + @game.goalie_changes.size + @game.penalties.size
  claim every index in 0..@game.goals.size { result.has(:goal(index)) }
  claim every index in 0..@game.goalie_changes.size { result.has(:goalie_change(index)) }
  claim every index in 0..@game.penalties.size { result.has(:penalty(index)) }

  goals = List.filled_by(@game.goals.size, index => Event.goal(index))
  changes = List.filled_by(@game.goalie_changes.size, index => Event.goalie_change(index))
  penalties = List.filled_by(@game.penalties.size, index => Event.penalty(index))
  (goals + changes + penalties).sorted_by(event => @second_of(event))
}

// The team's penalties that have time left as the clock starts again at this second.
pub fn Sheet.unserved_at(self, side: Side, second: Int) -> List<Term> {
  claim result == @timeline.terms.filter(
    term => term.penalty.side == side and is_owed_at(term, during(second))
  )

  @timeline.terms.filter(term => term.penalty.side == side and term.called <= second < term.end)
}

// The runners that the penalties leave the team, as the clock starts again at this second.
pub fn Sheet.runners_at(self, side: Side, second: Int) -> Int {
  // It's the same count as that for a goal, and keeps to the league's limits.
  claim result == runners_on(@game.rules, @timeline.terms, side, during(second))
  claim if second >= 0 { @game.rules.fewest_runners <= result <= @game.rules.runners }

  // A team is at full strength exactly when it owes no runner, so the queue never lets one off.
  claim if second >= 0 {
    (result < @game.rules.runners) == owes_runner(@timeline.terms, side, second)
  }

  prove if second >= 0 {
    (runners_on(@game.rules, @timeline.terms, side, during(second)) < @game.rules.runners)
      == owes_runner(@timeline.terms, side, second)
  } by {
    short_while_it_owes(@game.rules, @timeline.terms, side, second)
  }

  @game.rules.runners
    - @unserved_at(side, second).count(term => term.shortens_team() and term.start <= second)
}

// Whether a teammate has yet to be named for this penalty. That doesn't make the game invalid,
// since a stoppage's penalties come in one at a time, but nobody can sign for it.
pub fn Sheet.needs_server(self, index: Size) -> Bool {
  require index < @timeline.terms.size

  claim result == lacks_server(@game, @timeline.terms, index)

  @server_marks[index]
}

fn needs_server(game: Game, terms: [Term], index: Size) -> Bool {
  require index < terms.size
  proved require every term in terms { is_final(term) }

  claim result == lacks_server(game, terms, index)

  term = terms[index]
  if not term.shortens_team() { return false }
  terms.any(other => loses_server(game, term, other))
    or terms[..index].any(earlier => shares_bench_server(term, earlier))
}

// Each bench penalty is a separate offence, and needs its own player.
fn shares_bench_server(term: Term, earlier: Term) -> Bool {
  term.penalty.offender is none
    and earlier.penalty.offender is none
    and earlier.shortens_team()
    and term.has_same_server(earlier)
    and earlier.called <= term.called < earlier.end
}

// Nobody sat for a player who's ejected at the last buzzer.
fn loses_server(game: Game, term: Term, other: Term) -> Bool {
  other.penalty.kind is :game_misconduct
    and term.has_same_server(other)
    and term.called <= other.called < term.end
    and other.called != clock.period_end(game.rules, game.last_period())
}

// Fails with a Refusal that names the first penalty that needs a server, if any does.
pub fn Sheet.check_ready_to_sign(self) {
  claim succeeds == has_every_server(self)

  for index, term in @timeline.terms {
    if @needs_server(index) {
      penalty = term.penalty
      fail Refusal {
        message: "The {@game.team(penalty.side).name} {penalty.kind.title.lower_ascii()} at {penalty.at.text(@game.rules)} needs a server before anyone can sign.",
      }
    }
  }
}

// Only a team's penalties of one kind at one stoppage stay in the order that they were entered.
fn in_order(take game: Game) -> Game {
  claim has_same_entries(result, old game) and is_in_order(result)
  claim keeps_ties(
    result.penalties,
    (old game).penalties,
    (a, b) => is_listed_before(result.rules, a, b),
  )

  rules = game.rules
  game.home.players.sort_by(player => player.number)
  game.visitors.players.sort_by(player => player.number)
  game.goals.sort_by(goal => goal.at.second(rules))
  game.goalie_changes.sort_by(change => (change.at.second(rules), Int(change.side)))
  game.penalties.sort_by(
    penalty => (penalty.at.second(rules), Int(penalty.kind), Int(penalty.side))
  )
  game
}

fn goal_name(game: Game, goal: Goal) -> Text { "the goal at {goal.at.text(game.rules)}" }

fn penalty_name(game: Game, penalty: Penalty) -> Text {
  "the {penalty.kind.title.lower_ascii()} at {penalty.at.text(game.rules)}"
}

// The checks that need no replay.
fn check_entries(game: Game) {
  claim succeeds == has_possible_entries(game)

  check_roster(game.home)
  check_roster(game.visitors)
  for index, goal in game.goals {
    check_goal(game, goal)
    if index > 0 and game.goals[index - 1].at == goal.at {
      fail Refusal { message: "There's already a goal at {goal.at.text(game.rules)}." }
    }
  }

  for penalty in game.penalties { check_penalty(game, penalty) }
  check_goalie_changes(game)
}

fn check_roster(team: Team) {
  claim succeeds == has_unique_numbers(team)

  var numbers = Set<Number>()
  for player in team.players {
    if not numbers.add(player.number) {
      fail Refusal { message: "{team.name} can't have two players who wear #{player.number}." }
    }
  }
}

fn check_goal(game: Game, goal: Goal) {
  claim succeeds == is_possible_goal(game, goal)

  name = goal_name(game, goal)
  check_time(game.rules, goal.at, name)
  if goal.at.second(game.rules) == clock.period_start(game.rules, goal.at.period) {
    fail Refusal { message: "The clock hadn't started for {name}." }
  }

  credited = goal.credited()
  for index, number in credited {
    check_number(game.team(goal.side), number, name)
    if credited[..index].has(number) {
      fail Refusal { message: "#{number} can't be credited twice for {name}." }
    }
  }
}

fn check_penalty(game: Game, penalty: Penalty) {
  claim succeeds == is_possible_penalty(game, penalty)

  name = penalty_name(game, penalty)
  check_time(game.rules, penalty.at, name)
  if penalty.offender is some(number) { check_number(game.team(penalty.side), number, name) }
  if penalty.served_by is some(number) { check_number(game.team(penalty.side), number, name) }
  if penalty.kind is :game_misconduct and penalty.offender != penalty.served_by {
    fail Refusal { message: "Nobody can serve a game misconduct for someone else." }
  }
}

fn check_goalie_changes(game: Game) {
  claim succeeds == has_possible_changes(game)

  rules = game.rules
  for index, change in game.goalie_changes {
    name = "the goalie change at {change.at.text(rules)}"
    team = game.team(change.side)
    check_time(rules, change.at, name)
    if change.goalie is some(number) { check_number(team, number, name) }
    if index == 0 { continue }
    previous = game.goalie_changes[index - 1]
    if previous.side == change.side and previous.at.second(rules) == change.at.second(rules) {
      fail Refusal {
        message: "There's already a {team.name} goalie change at {previous.at.text(rules)}.",
      }
    }
  }
}

fn check_time(rules: Rules, time: ClockTime, event: Str) {
  if time.exists(rules) { return }
  length = clock.period_length(rules, time.period)
  if length == 0 {
    fail Refusal { message: "The rules have no overtime for {event}." }
  }

  fail Refusal { message: "A period of {clock.minutes_text(length)} has no room for {event}." }
}

fn check_number(team: Team, number: Number, event: Str) {
  if team.player(number) is none {
    fail Refusal { message: "#{number} has to be on the {team.name} roster for {event}." }
  }
}

fn check_is_served(game: Game, term: Term) {
  claim succeeds == (term.is_wiped_out or term.penalty.served_by is not none)

  penalty = term.penalty
  if term.is_wiped_out or penalty.served_by is not none { return }
  fail Refusal {
    message: "Somebody has to serve the {game.team(penalty.side).name} {penalty.kind.title.lower_ascii()} at {penalty.at.text(game.rules)}, so fill in its \"Served by\" first.",
    cause: :no_server(penalty),
  }
}

fn check_goalie(game: Game, term: Term) {
  proved require is_final(term), has_ordered_changes(game)

  claim fails == puts_goalie_off(game, term)

  if term.is_wiped_out { return }
  penalty = term.penalty
  side = penalty.side
  number = penalty.served_by else return
  is_ejection = penalty.kind is :game_misconduct
  if not is_ejection
      and nets.last_in(game, side, term.called) is some(change)
      and change.goalie == some(number)
      and not nets.is_ejected(game, side, number, term.called - 1) {
    fail Refusal {
      message: "{game.team(side).name} #{number} went in as the goalie at {change.at.text(game.rules)}, so a teammate has to serve {penalty_name(game, penalty)}.",
      cause: :goalie_off,
    }
  }

  for change in game.goalie_changes {
    if change.side == side
        and change.goalie == some(number)
        and term.keeps_out(change.at.second(game.rules)) {
      fail Refusal {
        message: "{game.team(side).name} #{number} can't go in at {change.at.text(game.rules)} {if is_ejection { "after" } else { "while serving" }} {penalty_name(game, penalty)}.",
        cause: :goalie_off,
      }
    }
  }
}

fn check_credit(game: Game, goal: Goal, terms: [Term]) {
  // Nobody else is refused.
  claim fails == any term in terms { credits_player_in_box(game.rules, goal, term) }

  for term in terms {
    number = term.penalty.served_by else continue
    is_credited = goal.scorer == number or goal.assists.has(number)
    if term.penalty.side == goal.side
        and is_credited
        and term.keeps_out(goal.at.second(game.rules)) {
      fail Refusal {
        message: "{game.team(goal.side).name} #{number} can't be credited with {goal_name(game, goal)} while serving {penalty_name(game, term.penalty)}.",
        cause: :player_off,
      }
    }
  }
}

fn check_server(game: Game, term: Term, terms: [Term]) {
  proved require term.is_wiped_out or term.penalty.served_by is not none
  proved require every other in terms {
    is_final(other) and (other.penalty.kind is not :game_misconduct or other.end == other.called)
  }

  claim fails == any other in terms { has_wrong_server(term, other) }

  penalty = term.penalty
  number = penalty.served_by else return
  for other in terms {
    if term.has_same_server(other) and needs_another_server(term, other) {
      fail Refusal {
        message: "{game.team(penalty.side).name} #{number} is off for {penalty_name(game, other.penalty)}, so a teammate has to serve {penalty_name(game, penalty)}.",
        cause: :player_off,
      }
    }
  }
}

// Whether a player who has `other` to serve can't take `term` as well. Most such penalties simply
// run one after the other, but in these cases that would spare the team a runner that it owes.
fn needs_another_server(term: Term, other: Term) -> Bool {
  if term.penalty.kind is :game_misconduct or term.is_wiped_out { return false }
  if other.penalty.kind is :game_misconduct { return other.called < term.called }
  if not term.shortens_team() or not (other.called <= term.called < other.end) { return false }

  is_sitting_out = not other.shortens_team() and other.start <= term.called
  is_standing_in = term.penalty.offender != term.penalty.served_by
  is_sitting_out or (is_standing_in and other.penalty.offender != term.penalty.offender)
}
