// A form that's being filled in, and the ways to read its fields.
import unicode
import ./game { Line, Number }

pub table Question | label: Str {
  home_name        | "Home team"
  visitors_name    | "Visiting team"
  occasion         | "Date and arena"
  number           | "Number"
  name             | "Name"
}

// `hint` is shown while the field is empty.
pub data Field { question: Question, text: Text = "", hint: Text = "" }

pub data Form { title: Text, fields: List<Field> }

// A field that can't be read.
pub data Mistake { question: Question, message: Text }

pub fn mistake(question: Question, advice: Str) -> Mistake {
  Mistake { question, message: "{question.label}: {advice}." }
}

fn Form.field(self, question: Question) -> read Field {
  @fields.first_where(field => field.question == question) else panic("the form asks that")
}

pub fn Form.text(self, question: Question) -> Str { unicode.trim(@field(question).text) }

pub fn Form.line(self, question: Question) -> Line {
  Line.of(Text(@text(question))) else fail mistake(question, "leave out control characters")
}

pub fn Form.name(self, question: Question) -> Line {
  if @text(question).is_empty() { fail mistake(question, "this can't be blank") }
  @line(question)
}

pub fn Form.whole_number(self, question: Question, low: Int, high: Int) -> Int {
  claim if succeeds { low <= result <= high }

  if @text(question).to_int() is some(number) and low <= number <= high { return number }
  fail mistake(question, "type a number from {low} to {high}")
}

pub fn Form.sweater(self, question: Question) -> Number { @whole_number(question, 0, 99) }
