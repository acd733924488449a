// Ways to read back a screen, or the text of a sheet.
import /src/game { Side }

// The text's words, without the spaces that line them up.
pub fn words_of(text: Str) -> Text { text.words().list().join(" ") }

pub fn as_minutes(seconds: Int) -> Text { "{seconds / 60}:{seconds % 60 / 10}{seconds % 10}" }

// What the Game page gives for each goal, after its score.
pub fn strengths(screen: Str) -> List<Text> {
  rows = screen.lines().filter(line => line.contains("GOAL #"))
  rows.map(row => row.replace("│", "").words().list()[6..].join(" "))
}

// The lines of a team's box, without their releases.
pub fn box_of(screen: Str, side: Side) -> List<Text> {
  lines = screen.cut_text("╭ Then").1?.lines() else panic("there are no boxes")
  rows =
    lines.filter(line => line.contains("││")).map(line => line.split_text("││").list()[Int(side)])
  rows
    .map(row => words_of(row.replace("│", "").cut_text(" out ").0))
    .filter(row => not row.is_empty())
}

pub fn rows_that_need_a_server(screen: Str) -> List<Text> {
  rows = screen.lines().filter(line => line.starts_with("│") and line.contains("needs a server"))
  rows.map(row => words_of(row.cut_text("needs a server").0.replace("│", "")))
}

// The lines under a heading of the sheet, without the spaces that line them up. A detail that was
// wrapped is on one line again.
pub fn section_of(text: Str, heading: Str) -> List<Text> {
  (_, some(rest)) = text.cut_text("\n{heading}\n") else panic("there's no {heading}")
  var lines = List<Text>(), follows_detail = false
  for line in rest.cut_text("\n\n").0.lines() {
    words = words_of(line)
    is_detail = line.starts_with("    ")
    if is_detail and follows_detail and not words.starts_with("Edit it") {
      lines[lines.size - 1].add(" {words}")
    } else {
      lines.push(words)
    }

    follows_detail = is_detail
  }

  lines
}

// A team's rows under GOALIES, without the spaces that line them up.
pub fn net_rows(text: Str, team: Str) -> List<Text> {
  (_, some(rest)) = text.cut_text("\nGOALIES\n") else return []
  table = rest.split_text("\n\n").first_where(part => part.starts_with("{team} "))
    else panic("there are no rows for {team}")
  table.lines()[1..].map(line => words_of(line))
}
