// gamesheet FOLDER [--rules FILE]
//
// A scorer's form for a game of box lacrosse.
import cli
import io
import screen_io { ScreenIo }
import system
import terminal
import extra/term_ui as ui
import ./app { App }
import ./game { Side }
import ./storage { Failure, Storage }
import ./view

// Keeps the sheet for one game of box lacrosse in FOLDER, or carries on with the game that's there.
data Options {
  folder: cli.File,
  rules: cli.File?,  // the league's rules, in place of league-rules.json
}

Options is cli.Cli { folder as "FOLDER", rules as "--rules FILE" }

// Only these write files, and the signed sheet is written only by `write_changes`.
claim never uses files except [
  files.read,
  storage.lock,
  Storage.keep_draft,
  Storage.keep_league_rules,
  Storage.save_sheet,
]

claim never uses Storage.save_sheet except [State.write_changes]

// How long the program has to finish after a signal such as SIGTERM.
const time_to_stop = 5s
const save_interval = 200ms

type State { app: App, files: Storage }

fn State.has_changes(self) -> Bool {
  not @files.holds(@app.sheet) or @app.has_rules_to_save or @app.sheet_to_save() is not none
}

fn State.write_changes(edit self) {
  // **Signed as it stands.** What's saved is the sheet on the screen, and both coaches have signed
  // it.
  spec shown = old @app
  claim before Storage.save_sheet(_, signed) {
    signed.sheet == shown.sheet
      and every side: Side { shown.review.signer(side, shown.sheet) is not none }
  }

  @files.keep_draft(@app.sheet)
  if @app.sheet_to_save() is some(signed) { @app.note_sheet_file(@files.save_sheet(signed)) }
  if @app.has_rules_to_save {
    @files.keep_league_rules(@app.league_rules)
    @app.has_rules_to_save = false
  }
}

// The game won't wait for a full disk, so scoring goes on after a failure, and the write is tried
// again.
fn autosave(edit state: State) {
  // A save can fail or panic after it has replaced its file. A panic also undoes what its event did
  // to the state, so this is done at the change itself, and not with the save.
  state.files.doubt_draft_unless(state.app.sheet)
  is_pending = state.has_changes() or state.app.disk_problem is not none
  if is_pending and ui.every("save", save_interval) {
    state.app.disk_problem = none
    state.write_changes() catch e { state.app.disk_problem = "Not written to disk: {e}" }
  }
}

// Takes over the terminal, runs the view until it ends, and then puts the terminal back.
fn run_on_screen(edit state: State) -> ui.Ending {
  // A quick scorer's Esc and next key aren't Alt with that key.
  options = ui.Options { uses_alt: false }
  (ending, received) = terminal.full_screen(time_to_stop, screen => with ScreenIo = screen.io() {
    ui.run(edit state, options, (edit draft, edit provider) => with ui.View = edit provider {
      view.show(edit draft.app)
      autosave(edit draft)
    })
  }) catch e {
    fail Failure { message: "can't use the terminal: {e}" }
  }

  // If a signal stopped the program, it exits by that signal once main has returned.
  if received is some(signal) { Signals.exit_with_signal(signal) }
  ending
}

// Where the game has been left. This looks at the files, which others may have moved or changed.
fn State.whereabouts(self, folder: Path) -> Text {
  was_saved = @app.saved_copy() is not none
  if was_saved and @files.read_saved_sheet() is some(text) and @app.sheet_file == :holding(text) {
    return "The signed sheet is in {@files.sheet_file().display()}."
  }

  if not was_saved and not @files.remembers_a_draft() {
    return "Nothing was entered, so there's no draft."
  }

  sheet = if was_saved {
    "This sheet was signed, but sheet.txt has been moved or changed since."
  } else {
    "This sheet isn't saved until both coaches sign it."
  }

  verb = if @files.finds_draft_on_disk() { "is" } else { "isn't" }
  "{sheet} Its draft {verb} in {folder.display()}."
}

fn run(options: Options) -> ui.Ending {
  folder = options.folder.path()
  _lock = storage.lock(folder)
  rules_file: Path = options.rules?.path() else "league-rules.json"
  league_rules = storage.read_league_rules(rules_file, needs_rules_file: options.rules is not none)
  files = Storage.open(folder, rules_file, league_rules)
  var state = State { app: App.new(files.kept, league_rules), files }
  if state.files.read_saved_sheet() is some(text) { state.app.note_sheet_file(text) }
  ending = run_on_screen(edit state)
  state.write_changes() catch e {
    if state.files.holds(state.app.sheet) { fail Failure { message: "can't write {e}" } }

    Console.print(storage.draft_text(state.app.sheet.draft()))
    fail Failure { message: "can't write the draft, so it's printed above: {e}" }
  }

  Console.print(state.whereabouts(folder))
  ending
}

fn main() -> u8 {
  options = cli.read<Options>("gamesheet") catch e { return cli.report(e) }
  ending = run(options) catch failure {
    return io.report(1, "gamesheet: {system.unquoted_line(failure.message)}")
  }

  match ending {
    :quit => 0
    :interrupted => 130  // as a shell reports Ctrl-C
  }
}
