// When sheet.txt is written, and what the program says about it.
import random
import server/scenarios { HostProcess, read_file, remove_file, set_disk_fault, wait, write_file }
import /src/game { Side }
import /src/main { on_machine }
import /src/report { report }
import /src/sheet { Sheet }
import ./helpers/keys { add_goal, add_players, both_sign, home_signs, visitors_sign }
import ./helpers/machine {
  fail_after_replacing, names_sheet, open, press, quit, reopen, screen, write_draft,
}
import ./helpers/samples { full_game, goal }

test "the sheet is saved only when both coaches have signed it as it stands" with scenarios {
  on_machine(() => {
    program = open("game")
    press(program, "{add_players}4{home_signs}", "Home: signed by A. Hill")
    press(program, "{add_goal}4{visitors_sign}", "Home: not signed")
    wait(1s)
    expect read_file("game/sheet.txt") is none

    press(program, home_signs, "saved as sheet.txt")
    saved = read_file("game/sheet.txt") else panic("it wasn't saved")
    expect saved.contains("Home 0, Visitors 1")
    expect saved.ends_with("SIGNED\nA. Hill, for Home\nB. Jacobs, for Visitors\n")
    quit(program)
    expect program.terminal_output().contains(names_sheet)

    reopened = open("game")
    press(reopened, "4", "saved as sheet.txt")
    press(reopened, "2d4{home_signs}", "This has changed since it was saved.")
    quit(reopened)
    expect read_file("game/sheet.txt") == saved
    expect reopened.terminal_output().contains("isn't saved until both coaches sign it")
  })
}

test "a sheet that was signed is saved once a change to it is undone" with scenarios {
  on_machine(() => {
    program = open("game")
    set_disk_fault(:full)
    press(program, "{add_players}{both_sign}", "Not written to disk")
    press(program, "{add_goal}4", "Home: not signed")
    set_disk_fault(:ok)
    wait(1s)
    expect read_file("game/sheet.txt") is none

    press(program, "u", "saved as sheet.txt")
    expect read_file("game/sheet.txt") is some(saved) and saved.contains("Home 0, Visitors 0")
    quit(program)
  })
}

test "it doesn't say that a sheet is saved until it is" with scenarios {
  on_machine(() => {
    program = open("game")
    set_disk_fault(:full)
    press(program, both_sign, "Not written to disk")
    expect not screen(program).contains("saved as")
    set_disk_fault(:ok)
    press(program, "", "saved as sheet.txt")
    quit(program)
  })
}

test "it doesn't vouch for a sheet.txt that a failed write may have replaced" with scenarios {
  on_machine(() => {
    program = open("game")
    press(program, "{add_players}{both_sign}", "saved as sheet.txt")
    press(program, "{add_goal}4{home_signs}", "Home: signed by A. Hill")
    wait(1s)
    fail_after_replacing()
    press(program, visitors_sign, "Not written to disk")
    press(program, "uu", "Home 0, Visitors 0")
    set_disk_fault(:ok)
    wait(1s)
    expect read_file("game/sheet.txt") is some(saved) and saved.contains("Home 0, Visitors 1")
    expect not screen(program).contains("saved as sheet.txt")
    quit(program)
  })
}

// Returns the text of sheet.txt too.
fn open_and_sign() -> (HostProcess, Text) {
  write_draft(full_game([goal("1 15:00", :visitors)]))
  program = open("game")
  press(program, both_sign, "saved as sheet.txt")
  (program, read_file("game/sheet.txt") else panic("it wasn't saved"))
}

test "signing again writes the sheet, whatever became of the old file" with scenarios {
  on_machine(() => {
    (first, saved) = open_and_sign()
    program = if each(false, true) { reopen(first) } else { first }
    if each(false, true) {
      write_file("game/sheet.txt", "notes")
    } else {
      remove_file("game/sheet.txt")
    }

    program.type_text(both_sign)
    wait(1s)
    expect read_file("game/sheet.txt") == saved and screen(program).contains("saved as sheet.txt")
    quit(program)
    expect program.terminal_output().contains(names_sheet)
  })
}

test "one coach can correct their name, but after reopening both must sign" with scenarios {
  on_machine(() => {
    (first, saved) = open_and_sign()
    first.type_text("hA. Hall\r")
    wait(1s)
    expect read_file("game/sheet.txt") == saved.replace("A. Hill", "A. Hall")

    second = reopen(first)
    second.type_text("4hA. Hull\r")
    wait(1s)
    third = reopen(second)
    expect read_file("game/sheet.txt") == saved.replace("A. Hill", "A. Hall")

    third.type_text("4hA. Hull\r{visitors_sign}")
    quit(third)
    expect read_file("game/sheet.txt") == saved.replace("A. Hill", "A. Hull")
  })
}

test "quitting doesn't say that a sheet which was moved is there" with scenarios {
  on_machine(() => {
    (program, _) = open_and_sign()
    remove_file("game/sheet.txt")
    quit(program)
    expect not program.terminal_output().contains(names_sheet)
    expect read_file("game/sheet.txt") is none
  })
}

test "whatever is done to sheet.txt, signing brings it back, and quitting names it only if it's there"
    with scenarios {
  on_machine(() => {
    var rng = random.new(u64(each(0..20))), game = full_game(), signers = Set<Side>()
    write_draft(game)
    var program = open("game")
    for _ in 0..30 {
      signed =
        report(Sheet(game)) + "\nREVIEWED AND SIGNED\nA. Hill, for Hawks\nB. Jacobs, for Wolves\n"
      step = rng.below(12)
      match step {
        0 => remove_file("game/sheet.txt")
        1 => write_file("game/sheet.txt", "notes")
        2 => write_file("game/sheet.txt", signed[..signed.size - 2 - rng.below(60)])
        3 => {
          program.type_text(if game.goals.is_empty() { add_goal } else { "2d" })
          game.goals = if game.goals.is_empty() { [goal("1 14:00", :visitors)] } else { [] }
        }
        4 | 5 => {
          quit(program)
          expect program.terminal_output().contains(names_sheet)
            == (read_file("game/sheet.txt") == signed)
          program = open("game")
        }
        else => {
          side = Side.all[step % 2]
          program.type_text(if side is :home { "4{home_signs}" } else { "4{visitors_sign}" })
          _ = signers.add(side)
        }
      }

      if step is 3..=5 { signers.clear() }
      wait(1s)
      if step > 5 and signers.size == 2 { expect read_file("game/sheet.txt") == signed }
    }

    quit(program)
  })
}
