// Games that earlier versions saved. The files in old_games/ stand for what those versions wrote,
// so they must stay exactly as they are.
import server/scenarios { read_file, write_file }
import /src/main { on_machine }
import /src/report { report }
import /src/sheet { Sheet }
import ./helpers/keys { to_bottom }
import ./helpers/machine { names_sheet, open, press, quit, screen, write_draft }
import ./helpers/reading { words_of }
import ./helpers/samples { game_with, penalty }
import ./wrapping { game_with_long_names, shows_wrapped_detail }

// This was saved for `game_with_long_names`, before details were wrapped.
const sheet_before_wrapping: Str = embed "old_games/before_wrapping/sheet.txt"

test "a sheet that was saved before details were wrapped is still saved" with scenarios {
  on_machine(() => {
    write_draft(game_with_long_names())
    write_file("game/sheet.txt", sheet_before_wrapping)
    program = open("game")
    press(program, "4", "saved as sheet.txt")
    expect shows_wrapped_detail(program)
    press(program, to_bottom, "B. Jacobs, for Wolves")
    press(program, "2d4", "This has changed since it was saved.")
    press(program, "u", "saved as sheet.txt")
    quit(program)
    expect program.terminal_output().contains(names_sheet)
    expect read_file("game/sheet.txt") == sheet_before_wrapping
  })
}

// The entries and the sheet that were saved for one game before penalties could be delayed.
const draft_before_delays: Str = embed "old_games/before_delays/draft.json"

const sheet_before_delays: Str = embed "old_games/before_delays/sheet.txt"

test "a sheet that was saved before penalties could be delayed is still saved" with scenarios {
  on_machine(() => {
    write_file("game/draft.json", draft_before_delays)
    write_file("game/sheet.txt", sheet_before_delays)
    program = open("game")
    press(program, "", "P1 15:00 → P1 13:00")
    press(program, "4", "saved as sheet.txt")
    quit(program)
    expect read_file("game/draft.json") == draft_before_delays
    expect read_file("game/sheet.txt") == sheet_before_delays
  })
}

// What was saved before drafts kept the order of entry, once #5's minor had been moved to P1 15:00.
// #4's was entered first.
const draft_before_entry_order: Str = embed "old_games/before_entry_order/draft.json"

const sheet_before_entry_order: Str = embed "old_games/before_entry_order/sheet.txt"

test "a game that was saved before drafts kept the order of entry opens as it was" with scenarios {
  on_machine(() => {
    write_file("game/draft.json", draft_before_entry_order)
    write_file("game/sheet.txt", sheet_before_entry_order)
    program = open("game")
    expect words_of(screen(program)).contains("Minor #5 wiped out")
    press(program, "4", "saved as sheet.txt")
    quit(program)
    expect program.terminal_output().contains(names_sheet)
    expect read_file("game/draft.json") == draft_before_entry_order
    expect read_file("game/sheet.txt") == sheet_before_entry_order
  })
}

test "a sheet that was saved before it needed a server is left alone" with scenarios {
  on_machine(() => {
    given = [penalty("1 15:00", :home, 4, :major), penalty("1 15:00", :home, 4, :game_misconduct)]
    game = game_with([], given)
    lines = report(Sheet(game)).replace("  needs a server", "").lines().map(line => Text(line))
    unmarked = lines.filter(line => not line.contains("Served by")).join("\n")
    saved = "{unmarked}\n\nREVIEWED AND SIGNED\nA. Hill, for Hawks\nB. Jacobs, for Wolves\n"
    write_draft(game)
    write_file("game/sheet.txt", saved)

    program = open("game")
    press(program, "4h", "The Hawks major at P1 15:00 needs a server")
    expect not screen(program).contains("saved as sheet.txt")
    quit(program)
    expect read_file("game/sheet.txt") == saved
  })
}
