// These tests run the real main on a simulated machine, where waiting takes no time.
import random
import server/scenarios { read_file }
import ./game { Game, Penalty }
import ./report { report }
import ./sheet { Sheet }
import ./tests/helpers/keys { both_sign, clear, done, penalty_keys, select }
import ./tests/helpers/machine { open, press, quit, screen, write_draft }
import ./tests/helpers/random_games { accepted }
import ./tests/helpers/reading { words_of }
import ./tests/helpers/samples { delayed, full_game, goal }

pub fn on_machine(story: fn()) { scenarios.run(main, autostart: false, story) }

test "a penalty whose time is corrected keeps its place, even after reopening" with scenarios {
  on_machine(() => {
    write_draft(full_game())
    first = open("game")
    press(first, "2p\r1500\rh\r4\r\r\r\ry\rp\r1600\rh\r5\r\r\r\ry\r", "Minor #5")
    quit(first)

    second = open("game")
    press(second, "{select(0)}\r\r{clear}1500{done}g\r1500\rv\r9{done}", "wiped out")
    expect words_of(screen(second)).contains("Minor #4 wiped out")
    expect words_of(screen(second)).contains("Minor #5 P1 15:00 → P1 13:00")
    press(second, both_sign, "saved as sheet.txt")
    press(second, "{select(1)}\r\r{clear}1400{done}", "P1 14:00 → P1 12:00")
    press(second, "\r\r{clear}1500{done}", "P1 15:00 → P1 13:00")
    expect words_of(screen(second)).contains("Minor #4 wiped out")
    press(second, "4", "Signed by both coaches, and saved as sheet.txt.")
    quit(second)
  })
}

// There are few enough of these that they often share a stoppage, and are sometimes just alike.
fn look_alike_penalty(edit rng: random.Rng) -> Penalty {
  time = ["1 15:00", "1 15:00", "1 0:00", "2 20:00"][rng.below(4)]
  side: Side = if rng.below(4) == 0 { :visitors } else { :home }
  delayed(time, side, 1 + rng.below(3), if rng.below(4) == 0 { :major } else { :minor })
}

// The keys that select the game's penalty with this index, where they're listed as entered.
fn select_entry(entered: Game, index: Size) -> Text {
  given = entered.penalties[index]
  made = Sheet(entered)
  rows = made.events().filter(event => event is :penalty(at) and made.game.penalties[at] == given)
  row = made.events().find(rows[entered.penalties[..index].count(other => other == given)])
  select(row else panic("it's listed"))
}

test "whatever is corrected, deleted or undone, the sheet is that of the entries typed right"
    with scenarios {
  on_machine(() => {
    var rng = random.new(u64(each(0..20))), earlier = List<Game>()
    var right = full_game([goal("1 15:00", :visitors), goal("1 0:00", :visitors)])
    write_draft(right)
    var program = open("game")
    for _ in 0..25 {
      given = look_alike_penalty(edit rng)
      index = rng.below(max(right.penalties.size, 1))
      typed = penalty_keys(right, given)
      var changed = copy right, keys = Text()
      match rng.below(10) {
        0..=3 if not right.penalties.is_empty() => {
          changed.penalties[index] = given
          keys = "{select_entry(right, index)}\r{typed}"
        }
        4 if not right.penalties.is_empty() => {
          _ = changed.penalties.remove(index)
          keys = "{select_entry(right, index)}d"
        }
        5 => {
          right = earlier.pop() else continue
          program.type_text("u")
          continue
        }
        6 => {
          quit(program)
          program = open("game")
          earlier.clear()
        }
        else => {
          changed.penalties.push(given)
          keys = "2p{typed}"
        }
      }

      if changed == right or accepted(changed) is none { continue }
      program.type_text(keys)
      earlier.push(replace(edit right, changed))
    }

    press(program, both_sign, "saved as sheet.txt")
    quit(program)
    expect read_file("game/sheet.txt") is some(saved) and saved.starts_with(report(Sheet(right)))
  })
}
