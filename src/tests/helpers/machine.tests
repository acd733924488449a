// Running the whole program inside `on_machine`, which is in main.tests.
import extra/tui
import server/scenarios { HostProcess, becomes_true, set_disk_fault, start_command, write_file }
import /src/game { Game }
import /src/storage

pub fn screen(program: HostProcess) -> Text {
  var pane = tui.Pane.new(80, 24, 0)
  _ = pane.push(program.terminal_output().bytes)
  pane.frame(0).text()
}

// Types the keys, and waits for the screen to show the text.
pub fn press(program: HostProcess, keys: Str, expected: Str) {
  program.type_text(keys)
  expect becomes_true(2s, () => screen(program).contains(expected))
}

pub fn open(arguments: Str) -> HostProcess {
  program = start_command(arguments, has_terminal: true)
  expect becomes_true(2s, () => screen(program).contains("Rosters"))
  program
}

pub fn quit(program: HostProcess) {
  program.type_text("q")
  expect program.wait_for_exit(2s) == 0
}

pub fn reopen(program: HostProcess) -> HostProcess {
  quit(program)
  open("game")
}

pub fn write_draft(game: Game) { write_file("game/draft.json", storage.draft_text(game)) }

// The next file to be saved gets its new contents, but then the sync of its folder fails.
pub fn fail_after_replacing() { set_disk_fault(:error_after(1)) }

// What quitting prints if the signed sheet is there.
pub const names_sheet = "The signed sheet is in game/sheet.txt."
