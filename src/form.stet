// A form that's being filled in, and the ways to read its fields.
import unicode
import ./game { Line, Number, Refusal }

pub table Question  | label: Str {
  home_name         | "Home team"
  visitors_name     | "Visiting team"
  occasion          | "Date and arena"
  number            | "Number"
  name              | "Name"
  period            | "Period"
  reading           | "Clock"
  team              | "Team"
  scorer            | "Scorer"
  first_assist      | "Assist"
  second_assist     | "Second assist"
  penalty_shot      | "Penalty shot"
  offender          | "Player"
  kind              | "Penalty"
  offence           | "Offence"
  served_by         | "Served by"
  delayed           | "Delayed"
  delete_both       | "Delete both"
  goalie            | "Goalie"
  periods           | "Periods"
  period_length     | "Period length"
  overtime_length   | "Overtime (0 for none)"
  direction         | "Clock"
  runners           | "Runners at full strength"
  fewest_runners    | "Fewest runners"
  minor_length      | "Minor"
  minor_goals       | "Goals to end a minor (0 for never)"
  major_length      | "Major"
  major_goals       | "Goals to end a major (0 for never)"
  misconduct_length | "Misconduct"
  matching_cancel   | "Matching penalties cancel"
  coach             | "Coach's name"
}

// An answer that's chosen by one key.
pub data Choice { key: Char, title: Text }

// A field with choices is answered by choosing one, and any other by typing. `hint` is shown while
// the text is empty.
pub data Field {
  question: Question,
  text: Text = "",
  hint: Text = "",
  choices: List<Choice> = [],
  chosen: Size? = none,
}

pub fn yes_or_no(question: Question, is_yes: Bool) -> Field {
  choices: List<Choice> = [Choice { key: 'n', title: "No" }, Choice { key: 'y', title: "Yes" }]
  Field { question, choices, chosen: if is_yes { 1 } else { 0 } }
}

// `note` is shown above the fields.
pub data Form { title: Text, note: Text = "", fields: List<Field> }

// Why a form can't be entered, and the field to correct.
pub data Mistake { question: Question, message: Text }

pub fn mistake(question: Question, advice: Str) -> Mistake {
  Mistake { question, message: "{question.label}: {advice}." }
}

// A refusal is about no one field, so the scorer starts again from the first.
pub fn Form.refused(self, refusal: Refusal) -> Mistake {
  Mistake { question: @fields[0].question, message: refusal.message }
}

fn Form.field(self, question: Question) -> read Field {
  @fields.first_where(field => field.question == question) else panic("the form asks that")
}

pub fn Form.text(self, question: Question) -> Str { unicode.trim(@field(question).text) }

pub fn Form.line(self, question: Question) -> Line {
  Line.of(Text(@text(question))) else fail mistake(question, "leave out control characters")
}

pub fn Form.name(self, question: Question) -> Line {
  if @text(question).is_empty() { fail mistake(question, "this can't be blank") }
  @line(question)
}

pub fn Form.whole_number(self, question: Question, low: Int, high: Int) -> Int {
  claim if succeeds { low <= result <= high }

  if @text(question).to_int() is some(number) and low <= number <= high { return number }
  fail mistake(question, "type a number from {low} to {high}")
}

pub fn Form.sweater(self, question: Question) -> Number { @whole_number(question, 0, 99) }

pub fn Form.optional_sweater(self, question: Question) -> Number? {
  if @text(question).is_empty() { none } else { @sweater(question) }
}

// The position of the chosen answer.
pub fn Form.choice(self, question: Question) -> Size {
  field = @field(question)
  keys = field.choices.map(choice => "{choice.key}")
  field.chosen else fail mistake(question, "press {keys.join(" or ")}")
}

pub fn Form.is_yes(self, question: Question) -> Bool { @choice(question) == 1 }
