// The form for the league's rules.
import ./clock
import ./form { Choice, Field, Form, Question, mistake, yes_or_no }
import ./rules { Direction, Length, Rules, Seconds }

pub fn rules_form(rules: Rules) -> Form {
  Form {
    title: "Rules for this game",
    fields: [
      Field { question: :periods, text: "{rules.periods}" },
      length_field(:period_length, rules.period_seconds),
      length_field(:overtime_length, rules.overtime_seconds),
      Field {
        question: :direction,
        choices: Direction.all.map(way => Choice { key: Char(way.name[0]), title: way.title }),
        chosen: Int(rules.clock),
      },
      Field { question: :runners, text: "{rules.runners}" },
      Field { question: :fewest_runners, text: "{rules.fewest_runners}" },
      length_field(:minor_length, rules.minor_seconds),
      Field { question: :minor_goals, text: "{rules.goals_to_end_minor}" },
      length_field(:major_length, rules.major_seconds),
      Field { question: :major_goals, text: "{rules.goals_to_end_major}" },
      length_field(:misconduct_length, rules.misconduct_seconds),
      yes_or_no(:matching_cancel, rules.matching_penalties_cancel),
    ],
  }
}

pub fn read_rules(form: Form) -> Rules {
  runners = form.whole_number(:runners, 2, 9)
  Rules {
    periods: form.whole_number(:periods, 1, 9),
    period_seconds: read_length(form, :period_length),
    overtime_seconds: read_seconds(form, :overtime_length),
    clock: Direction.all[form.choice(:direction)],
    runners,
    fewest_runners: form.whole_number(:fewest_runners, 1, runners - 1),
    minor_seconds: read_length(form, :minor_length),
    goals_to_end_minor: form.whole_number(:minor_goals, 0, 9),
    major_seconds: read_length(form, :major_length),
    goals_to_end_major: form.whole_number(:major_goals, 0, 9),
    misconduct_seconds: read_length(form, :misconduct_length),
    matching_penalties_cancel: form.is_yes(:matching_cancel),
  }
}

fn length_field(question: Question, seconds: Seconds) -> Field {
  Field { question, text: clock.minutes_text(seconds) }
}

// A plain number here is minutes, since a "2" for a minor never means two seconds.
fn read_seconds(form: Form, question: Question) -> Seconds {
  text = form.text(question)
  seconds = if text.is_empty() {
    none
  } else {
    clock.parse_reading(if text.has(':') { "{text}" } else { "{text}:00" })
  }

  seconds else fail mistake(question, "type minutes, or minutes and seconds such as 1:30")
}

fn read_length(form: Form, question: Question) -> Length {
  Length.of(read_seconds(form, question)) else fail mistake(question, "this can't be 0")
}

test "rules that are opened and entered again are unchanged" (rules: Rules) {
  expect read_rules(rules_form(rules)) == rules
}
