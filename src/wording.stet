// The words that the screen and the saved sheet share.
import ./clock { minutes_text }
import ./game { Game, Side }
import ./rules { GoalsToEnd, Rules }

pub fn score_line(game: Game) -> Text {
  "{game.home.name} {game.score(:home)}, {game.visitors.name} {game.score(:visitors)}"
}

pub fn team_title(game: Game, side: Side) -> Text { "{game.team(side).name} ({side.name})" }

// Each rule's name and its setting.
pub fn rule_lines(rules: Rules) -> List<(Text, Text)> {
  overtime = if rules.overtime_seconds == 0 { "None" } else { minutes_text(rules.overtime_seconds) }
  matching = if rules.matching_penalties_cancel { "Cancel" } else { "Don't cancel" }
  [
    ("Periods", "{rules.periods} of {minutes_text(rules.period_seconds)}"),
    ("Overtime", overtime),
    ("Clock", "{rules.clock.title}"),
    ("Runners", "{rules.runners}, and never fewer than {rules.fewest_runners}"),
    ("Minor", "{minutes_text(rules.minor_seconds)}, {early_release(rules.goals_to_end_minor)}"),
    ("Major", "{minutes_text(rules.major_seconds)}, {early_release(rules.goals_to_end_major)}"),
    ("Misconduct", "{minutes_text(rules.misconduct_seconds)}, served in full"),
    ("Matching penalties", "{matching}"),
  ]
}

fn early_release(goals: GoalsToEnd) -> Text {
  if goals == 0 { return "served in full" }
  "ended by {goals.with_noun("power-play goal", "power-play goals")}"
}
