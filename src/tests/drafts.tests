// Opening a game, and keeping its draft whatever fails.
import server/scenarios {
  becomes_true, power_loss, read_file, remove_file, run_command, set_disk_fault, start_command,
  wait, write_file,
}
import /src/main { on_machine }
import ./helpers/keys { add_goal, add_players, both_sign, clear, done, interrupt }
import ./helpers/machine { fail_after_replacing, open, press, quit, screen }

test "a game carries on after the program ends, however it ends" with scenarios {
  on_machine(() => {
    first = open("game")
    press(first, "{add_players}{add_goal}", "Home 0, Visitors 1")
    match each("quit", "Ctrl-C", "SIGTERM", "power") {
      "quit" => quit(first)
      "Ctrl-C" => {
        first.type_text(interrupt)
        expect first.wait_for_exit(2s) == 130
      }
      "SIGTERM" => {
        first.signal(:term)
        expect first.wait_for_exit(2s) is not none
      }
      else => {
        wait(1s)
        power_loss()
      }
    }

    second = open("game")
    expect screen(second).contains("#9 Ike, unassisted")
    quit(second)
  })
}

test "only one of two scorers who open a game at once gets it" with scenarios {
  on_machine(() => {
    both = [start_command("game", has_terminal: true), start_command("game", has_terminal: true)]
    wait(1s)
    winners = both.filter(program => screen(program).contains("Rosters"))
    expect winners.size == 1
    expect both.count(program => program.wait_for_exit(1s) == 1) == 1
    quit(winners[0])
  })
}

test "a file that can't be used is left alone" with scenarios {
  on_machine(() => {
    (path, contents, message) = each(
      ("game/draft.json", "shopping list", "draft.json isn't a valid game"),
      (
        "game/draft.json",
        `{"goals":[{"at":{"period":1,"reading":5},"side":"home","scorer":9}]}`,
        "#9 has to be on the Home roster",
      ),
      ("league-rules.json", `{"runners":3}`, "the fewest runners must be below full strength"),
      ("league-rules.json", `{"minor_secnods":60}`, "minor_secnods"),
    )

    write_file(path, contents)
    result = run_command("game")
    expect result.exit_code == 1 and result.stderr.contains(message) and read_file(path) == contents
  })
}

test "it says so if there's no terminal, or no file where --rules says" with scenarios {
  on_machine(() => {
    (arguments, message) =
      each(("game", "can't use the terminal"), ("game --rules typo.json", "no such file of rules"))
    result = run_command(arguments)
    expect result.exit_code == 1 and result.stderr.contains(message)
  })
}

test "it names a draft only if there is one" with scenarios {
  on_machine(() => {
    keys = each("", add_players)
    program = open("game")
    program.type_text(keys)
    wait(1s)
    if each(false, true) and read_file("game/draft.json") is not none {
      remove_file("game/draft.json")
    }

    quit(program)
    expect program.terminal_output().contains("Its draft is in game.")
      == (read_file("game/draft.json") is not none)
  })
}

test "scoring goes on while the disk is full, and is written when there's room" with scenarios {
  on_machine(() => {
    program = open("game")
    set_disk_fault(:full)
    press(program, add_players, "Not written to disk")
    press(program, add_goal, "Home 0, Visitors 1")
    set_disk_fault(:ok)
    expect becomes_true(1s, () => not screen(program).contains("Not written"))
    expect read_file("game/draft.json") is some(draft) and draft.contains(`"scorer": 9`)
    quit(program)
  })
}

test "a draft that can't be written is printed at the end" with scenarios {
  on_machine(() => {
    program = open("game")
    set_disk_fault(:full)
    program.type_text("{add_players}q")
    expect program.wait_for_exit(2s) == 1 and program.terminal_output().contains(`"name": "Ike"`)
    set_disk_fault(:ok)
  })
}

test "a change that's undone after its write failed doesn't come back" with scenarios {
  on_machine(() => {
    program = open("game")
    press(program, add_players, "Ike")
    wait(1s)
    fail_after_replacing()
    press(program, add_goal, "Not written to disk")
    press(program, "u", "Home 0, Visitors 0")
    set_disk_fault(:ok)
    quit(program)

    reopened = open("game")
    expect screen(reopened).contains("Home 0, Visitors 0")
    quit(reopened)
  })
}

test "a change that's undone after a panic in its write doesn't come back" with scenarios {
  on_machine(() => {
    program = open("game")
    press(program, add_players, "Ike")
    wait(1s)
    simulate(replay: "task_panic(Disk.sync_yielding, 2)", () => {
      program.type_text(add_goal)
      wait(300ms)
      program.type_text("u")
      wait(1s)
    })

    quit(program)
    expect read_file("game/draft.json") is some(draft) and not draft.contains("scorer")
  })
}

test "whatever fails, the game opens again, and a saved sheet is whole and agrees with it"
    with scenarios {
  on_machine(() => {
    simulate(() => {
      program = start_command("game", has_terminal: true)
      for keys in [add_players, add_goal, both_sign, "q"] {
        wait(1s)
        program.type_text(keys)
      }

      _ = program.wait_for_exit(1m)
    })

    reopened = open("game")
    if read_file("game/sheet.txt") is some(saved) {
      expect saved.contains("Home 0, Visitors 1") and saved.ends_with("B. Jacobs, for Visitors\n")
      press(reopened, "4", "saved as sheet.txt")
    }

    quit(reopened)
  })
}

test "whatever fails, a clean exit means that the files are as the scorer left them"
    with scenarios {
  on_machine(() => {
    first = open("game")
    press(first, "{add_players}{both_sign}", "saved as sheet.txt")
    quit(first)

    // Each of these changes a file, and is taken back before a failed write would be tried again.
    (change, change_back) =
      each((add_goal, "u"), ("{add_goal}{both_sign}", "uu"), ("3\r\r{clear}15{done}l", "uul"))

    program = open("game")
    exit_code = simulate(() => {
      for keys in [change, change_back, "q"] {
        program.type_text(keys)
        wait(300ms)
      }

      program.wait_for_exit(1m)
    })

    if exit_code != 0 { return }
    if program.terminal_output().contains("The signed sheet is in") {
      expect read_file("game/sheet.txt") is some(saved) and saved.contains("Home 0, Visitors 0")
    }

    for folder in ["game", "newer"] {
      reopened = open(folder)
      press(reopened, "3", "3 of 20:00")
      expect screen(reopened).contains("Home 0, Visitors 0")
      quit(reopened)
    }
  })
}
