// Long details, on the Review page and in sheet.txt.
import random
import unicode
import server/scenarios { HostProcess, read_file }
import /src/game { Game, Goal, Penalty }
import /src/main { on_machine }
import /src/report { report }
import /src/sheet { Sheet }
import ./helpers/keys { home_signs, visitors_sign }
import ./helpers/machine { open, press, quit, screen, write_draft }
import ./helpers/samples { full_game, game_with, goal, penalty }

const long_name = "Tehoronhiathe Thompson-Hill"

pub fn game_with_long_names() -> Game {
  scored = Goal { ..goal("1 14:00", :visitors), assists: [3, 5] }
  full_game([scored], [penalty("1 15:00", :home, 4)], long_name)
}

const wrapped_detail: [Str; 3] = [
  "    #9 Tehoronhiathe Thompson-Hill from #3 Tehoronhiathe Thompson-Hill and #5",
  "    Tehoronhiathe Thompson-Hill. Ends the minor served by #4 Tehoronhiathe",
  "    Thompson-Hill.",
]

pub fn shows_wrapped_detail(program: HostProcess) -> Bool {
  wrapped_detail.all(line => screen(program).contains("│{line}"))
}

test "a long detail is wrapped and indented, on the Review page and in sheet.txt" with scenarios {
  on_machine(() => {
    write_draft(game_with_long_names())
    program = open("game")
    press(program, "4", "not signed")
    expect shows_wrapped_detail(program)
    press(program, "{home_signs}{visitors_sign}", "saved as sheet.txt")
    quit(program)

    saved = read_file("game/sheet.txt") else panic("it wasn't saved")
    expect saved.contains("power play\n{wrapped_detail.join("\n")}\n\n")
    expect saved.lines().all(line => line.char_count() <= 80) and not saved.contains("GOALIES")
  })
}

// Some of these are wide, some have accents of their own, and some join into very long words.
const syllables: [Str; 7] = ["Te", "horon", "hiá:ke", "-", "熊", "e\u{301}", "thompson"]

test "a detail of any length fits the Review page, and loses nothing" (seed: u64) {
  var rng = random.new(seed)
  longest = 1 + rng.below(40)
  words = List.filled_by(1 + rng.below(30), _ => {
    List.filled_by(1 + rng.below(longest), _ => syllables[rng.below(syllables.size)]).join("")
  })

  given = Penalty { ..penalty("1 15:00", :home, 1), offence: words.join(" ") }
  text = report(Sheet(game_with([], [given])))
  (_, some(rest)) = text.cut_text("→ P1 13:00\n") else panic("there's no penalty")
  lines = rest.cut_text("\n\n").0.lines()
  for line in lines {
    expect line.starts_with("    ") and line[4] != ' ' and unicode.display_width(line) <= 77
    expect not line.starts_with("    \u{301}")
  }

  expect lines.join("").replace(" ", "") == "#1Ava,{words.join("")}."
  if words.all(word => unicode.display_width(word) < 73) {
    expect lines.map(line => line.trim()).join(" ") == "#1 Ava, {given.offence}."
  }
}
