// The files: a folder for each game, and one file of rules that the league's games share.
import io
import json
import ./game { Game, Refusal }
import ./review { SignedSheet }
import ./rules { Rules }
import ./sheet { Sheet }

pub data Failure { message: Text }

type FileState = missing | written | in_doubt

// `kept` is the sheet that draft.json opens as, or would if it weren't missing.
pub type Storage {
  folder: Path,
  rules_file: Path,
  pub readonly kept: Sheet,
  draft_state: FileState,
}

// Keeps other runs out of the game's folder, where they'd overwrite each other's entries.
pub fn lock(folder: Path) -> io.Lock {
  {
    io.make_folders(folder)
    io.lock("{folder}/", 0s)
  } catch e {
    if e.reason is :busy {
      fail Failure { message: "that game is already open in another window" }
    }

    fail Failure { message: "can't use the game's folder: {e}" }
  }
}

pub fn read_league_rules(rules_file: Path, needs_rules_file: Bool) -> Rules {
  match read_if_there(rules_file) {
    some(bytes) => json.decode_saved<Rules>(bytes) catch e {
      fail Failure { message: "the league's rules can't be read: {json_problem(e)}" }
    }
    none if needs_rules_file => fail Failure { message: "there's no such file of rules" }
    none => Rules {}
  }
}

// A new game starts with the league's rules. After that it keeps its own copy of them.
pub fn Storage.open(folder: Path, rules_file: Path, league_rules: Rules) -> Storage {
  (kept, draft_state) = match read_if_there(draft_file(folder)) {
    some(bytes) => (read_draft(bytes), FileState.written)
    none => (Sheet.blank(league_rules), FileState.missing)
  }

  Storage { folder, rules_file, kept, draft_state }
}

fn draft_file(folder: Path) -> Path { "{folder}/draft.json" }

// An Error's own text hides a misspelled name, which is just what the reader needs to see.
fn json_problem(error: json.Error) -> Text {
  if error.path.is_empty() { "{error}" } else { "{error.path}: {error.reason}" }
}

fn read_if_there(path: Path) -> List<u8>? {
  io.read(path) catch e {
    if e.reason is :missing { return none }
    fail Failure { message: "can't read {e}" }
  }
}

// A draft may have been edited by hand, so it's checked like anything that the scorer enters.
fn read_draft(bytes: [u8]) -> Sheet {
  Sheet.new(json.decode_saved<Game>(bytes)) catch e {
    reason: Text = match e {
      json.Error(error) => json_problem(error)
      Refusal(refusal) => refusal.message
    }

    fail Failure { message: "draft.json isn't a valid game: {reason}" }
  }
}

pub fn draft_text(game: Game) -> Text { json.pretty(json.encode(game)) + "\n" }

// Whether this is the game that the folder would open with.
pub fn Storage.holds(self, sheet: Sheet) -> Bool {
  @draft_state is not :in_doubt and sheet.has_same_draft(@kept)
}

// Whether this window has read or written draft.json, which may have been moved since.
pub fn Storage.remembers_a_draft(self) -> Bool { @draft_state is :written }

pub fn Storage.finds_draft_on_disk(self) -> Bool { read_if_there(draft_file(@folder)) is not none }

// Once the draft is due to be replaced, it's in doubt until a save succeeds.
pub fn Storage.doubt_draft_unless(edit self, sheet: Sheet) {
  if not @holds(sheet) { @draft_state = :in_doubt }
}

pub fn Storage.keep_draft(edit self, sheet: Sheet) {
  if @holds(sheet) { return }
  io.save(draft_file(@folder), draft_text(sheet.draft()))
  @kept = sheet
  @draft_state = :written
}

// Other games share this file, so there's no knowing what it holds by now.
pub fn Storage.keep_league_rules(self, rules: Rules) {
  io.save(@rules_file, json.pretty(json.encode(rules)) + "\n")
}

pub fn Storage.sheet_file(self) -> Path { "{@folder}/sheet.txt" }

pub fn Storage.read_saved_sheet(self) -> Text? {
  read_if_there(@sheet_file()).map(bytes => bytes.utf8_lossy())
}

// Returns the text that was saved.
pub fn Storage.save_sheet(self, signed: SignedSheet) -> Text {
  claim before io.save(_, bytes, _) { bytes == signed.text().bytes }

  text = signed.text()
  io.save(@sheet_file(), text)
  text
}
