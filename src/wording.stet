// The words that the screen and the saved sheet share.
import unicode
import ./clock { minutes_text }
import ./game { Game, Goal, GoalieChange, Penalty, Side }
import ./names { player_name }
import ./nets
import ./penalty_box { Term }
import ./rules { GoalsToEnd, Rules }
import ./sheet { Event, Sheet }
import ./totals { running_score }

// A name that's wider than `name_width` is cut short.
pub fn score_line(game: Game, name_width: Int? = none) -> Text {
  Side.all
    .map(side => {
      name = game.team(side).name
      "{name_width.map(width => unicode.truncate(name, width)) else name} {game.score(side)}"
    })
    .join(", ")
}

// Each side's name in this many columns, unless that's too few to tell them apart.
pub fn team_labels(game: Game, width: Int) -> List<Text> {
  starts = Side.all.map(side => unicode.truncate(game.team(side).name, width - 1, ""))
  if starts[0] == starts[1] { return ["Home", "Visitors"] }
  Side.all.map(side => unicode.truncate(game.team(side).name, width))
}

pub fn team_title(game: Game, side: Side) -> Text { "{game.team(side).name} ({side.name})" }

fn offender_name(game: Game, penalty: Penalty) -> Text {
  if penalty.offender is some(number) { player_name(game, penalty.side, number) } else { "Bench" }
}

// The scoreboard at this second of play. A time that the game won't reach is given as "end +1:30".
pub fn time_text(game: Game, second: Int) -> Text {
  var last = game.last_period()
  if game.score(:home) == game.score(:visitors) and last < 99 { last += 1 }
  if clock.time_at(game.rules, second, last) is some(time) { return time.text(game.rules) }
  "end +{minutes_text(second - clock.period_end(game.rules, last))}"
}

fn start_text(game: Game, term: Term) -> Text {
  if term.start == term.called {
    term.penalty.at.text(game.rules)
  } else {
    time_text(game, term.start)
  }
}

pub fn release_text(game: Game, term: Term) -> Text {
  if term.penalty.kind is :game_misconduct { "ejected" } else { time_text(game, term.end) }
}

// The score after this goal, with the home team's first.
fn score_after(game: Game, index: Size) -> Text {
  "{running_score(game, :home, index + 1)}-{running_score(game, :visitors, index + 1)}"
}

// The runners for a goal, with the scoring team's first, and the goal's label and tags. The label
// goes by the penalties alone.
fn strength_text(sheet: Sheet, index: Size) -> Text {
  floor = sheet.timeline.situations[index]
  label = match (floor.attackers - floor.defenders).sign() {
    _ if sheet.game.goals[index].is_penalty_shot => "penalty shot"
    1 => "power play"
    -1 => "short-handed"
    else => "even"
  }

  has_extra = nets.has_extra_attacker(sheet.game, floor.goal)
  is_empty = nets.scored_on(sheet.game, floor.goal) is :empty_net
  var text = "{floor.attackers + Int(has_extra)} on {floor.defenders + Int(is_empty)} {label}"
  if has_extra { text.add(" EA") }
  if is_empty { text.add(" EN") }
  text
}

pub fn is_tagged(sheet: Sheet, event: Event) -> Bool {
  :goal(index) = event else return false
  goal = sheet.game.goals[index]
  nets.has_extra_attacker(sheet.game, goal) or nets.scored_on(sheet.game, goal) is :empty_net
}

// What a goal did to a penalty, if anything.
fn goal_effect(sheet: Sheet, index: Size) -> Text? {
  term = sheet.timeline.terms[try sheet.timeline.situations[index].counted_against]
  if term.is_wiped_out {
    offender =
      term.penalty.offender.map(number => player_name(sheet.game, term.penalty.side, number))
    return "Wipes out the delayed minor to {offender else "the bench"}"
  }

  verb = if term.ended_by == some(index) { "Ends" } else { "Counts toward ending" }
  server = player_name(sheet.game, term.penalty.side, term.server())
  "{verb} the {term.penalty.kind.noun()} served by {server}"
}

// An event's line, on the Game page or in sheet.txt.
pub data EventRow {
  time: Text,
  team: Text,
  title: Text,    // What it was, such as "Minor #4".
  outcome: Text,  // What was worked out for it. This ends with the mark, if there is one.
  is_marked: Bool,
}

pub fn event_row(sheet: Sheet, event: Event) -> EventRow {
  game = sheet.game
  (title, outcome) = match event {
    :goal(index) => (goal_title(game.goals[index]), goal_outcome(sheet, index))
    :goalie_change(index) => (change_title(game.goalie_changes[index]), Text())
    :penalty(index) =>
      (penalty_title(game.penalties[index]), time_served(game, sheet.timeline.terms[index]))
  }

  is_marked = event is :penalty(index) and sheet.blocks_signing(index)
  EventRow {
    time: sheet.time_of(event).text(game.rules),
    team: game.team(sheet.side_of(event)).name,
    title,
    outcome: if is_marked { outcome + "  needs a server" } else { outcome },
    is_marked,
  }
}

fn goal_title(goal: Goal) -> Text {
  assists = goal.assists.map(number => "#{number}").join(", ")
  if assists.is_empty() { "GOAL #{goal.scorer}" } else { "GOAL #{goal.scorer} ({assists})" }
}

fn goal_outcome(sheet: Sheet, index: Size) -> Text {
  "{score_after(sheet.game, index)}  {strength_text(sheet, index)}"
}

fn change_title(change: GoalieChange) -> Text {
  if change.goalie is some(number) { "Goalie #{number} in" } else { "Goalie pulled" }
}

fn penalty_title(penalty: Penalty) -> Text {
  offender: Text = if penalty.offender is some(number) { "#{number}" } else { "bench" }
  "{penalty.kind.title} {offender}"
}

fn time_served(game: Game, term: Term) -> Text {
  if term.is_wiped_out { return "wiped out" }
  release = release_text(game, term)
  if term.penalty.kind is :game_misconduct {
    release
  } else {
    "{start_text(game, term)} → {release}"
  }
}

// The names, and whatever else the event's row has no room for. It may have several lines.
pub fn event_details(sheet: Sheet, event: Event) -> Text {
  match event {
    :goal(index) => goal_details(sheet, index)
    :goalie_change(index) => change_details(sheet.game, sheet.game.goalie_changes[index])
    :penalty(index) => penalty_details(sheet, index)
  }
}

fn goal_details(sheet: Sheet, index: Size) -> Text {
  goal = sheet.game.goals[index]
  assists = goal.assists.map(number => player_name(sheet.game, goal.side, number))
  var text = player_name(sheet.game, goal.side, goal.scorer)
  text.add(if assists.is_empty() { ", unassisted." } else { " from {assists.join(" and ")}." })
  if nets.has_extra_attacker(sheet.game, goal) { text.add(" Extra attacker.") }
  match nets.scored_on(sheet.game, goal) {
    :goalie(number) => text.add(" Scored on {player_name(sheet.game, goal.side.other(), number)}.")
    :empty_net => text.add(" Empty net.")
    :not_recorded => {}
  }

  if goal_effect(sheet, index) is some(effect) { text.add(" {effect}.") }
  text
}

fn change_details(game: Game, change: GoalieChange) -> Text {
  number = change.goalie else return "The net is left open, for an extra runner."
  "{player_name(game, change.side, number)} goes in."
}

fn penalty_details(sheet: Sheet, index: Size) -> Text {
  game = sheet.game
  term = sheet.timeline.terms[index]
  penalty = term.penalty
  var text = offender_name(game, penalty)
  if not penalty.offence.is_empty() { text.add(", {penalty.offence}") }
  if not term.is_wiped_out and penalty.offender != penalty.served_by {
    text.add(", served by {player_name(game, penalty.side, term.server())}")
  }

  text.add(".")
  if penalty.is_delayed and not term.is_wiped_out { text.add(" Delayed.") }
  if term.is_cancelled { text.add(" Cancelled by a matching penalty.") }
  if term.start > term.called { text.add(" Queued behind another penalty.") }
  if term.ended_by is some(goal) {
    verb = if term.is_wiped_out { "Wiped out" } else { "Ended" }
    text.add(" {verb} by the goal at {game.goals[goal].at.text(game.rules)}.")
  }

  if sheet.blocks_signing(index) {
    text.add("\nEdit it and fill in \"Served by\" with the teammate who really sat.")
  }

  text
}

// Each rule's name and its setting.
pub fn rule_lines(rules: Rules) -> List<(Text, Text)> {
  overtime = if rules.overtime_seconds == 0 { "None" } else { minutes_text(rules.overtime_seconds) }
  matching = if rules.matching_penalties_cancel { "Cancel" } else { "Don't cancel" }
  [
    ("Periods", "{rules.periods} of {minutes_text(rules.period_seconds)}"),
    ("Overtime", overtime),
    ("Clock", "{rules.clock.title}"),
    ("Runners", "{rules.runners}, and never fewer than {rules.fewest_runners}"),
    ("Minor", "{minutes_text(rules.minor_seconds)}, {early_release(rules.goals_to_end_minor)}"),
    ("Major", "{minutes_text(rules.major_seconds)}, {early_release(rules.goals_to_end_major)}"),
    ("Misconduct", "{minutes_text(rules.misconduct_seconds)}, served in full"),
    ("Matching penalties", "{matching}"),
  ]
}

fn early_release(goals: GoalsToEnd) -> Text {
  if goals == 0 { return "served in full" }
  "ended by {goals.with_noun("power-play goal", "power-play goals")}"
}
