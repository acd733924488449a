// The state of the interface, and what the scorer can do to it. It knows nothing about the screen.
part entering, pairs

import ./event_forms
import ./form { Field, Form, Mistake, Question }
import ./game { Game, Line, Penalty, Refusal, Side }
import ./review { Review, SignedSheet, signed_copy }
import ./roster_forms
import ./rules { Rules }
import ./rules_form
import ./sheet { Edited, Event, Sheet }

pub table Page | key: Char | title: Str {
  rosters      | '1'       | "Rosters"
  game         | '2'       | "Game"
  rules        | '3'       | "Rules"
  review       | '4'       | "Review"
}

// What a form is for. An index is none for something new.
pub type Purpose =
  | names
  | rules
  | player(side: Side, index: Size?)
  | goal(index: Size?)
  | goalie_change(index: Size?)
  | penalty(index: Size?)
  | match_for(first: Penalty)  // The first of the pair isn't in the game yet.
  | pair_deletion(index: Size, other: Size)
  | signature(side: Side)

pub data Dialog { purpose: Purpose, form: Form, problem: Text = "", offer: MatchOffer? = none }

// The answer to the scorer's last action.
pub type Notice = done(Text) | refused(Text)

// What this window knows of sheet.txt.
pub type SheetFile =
  | missing
  | due            // Both coaches have signed since it was last read or written.
  | holding(Text)  // This is what was last read or written.

pub type App {
  pub readonly sheet: Sheet,
  earlier: List<Frozen<Sheet>> = [],  // For undo.
  // The last thing done, if undo can't take it back and hasn't said so.
  irreversible: Text? = none,
  pub readonly review: Review = Review.new(),
  pub readonly sheet_file: SheetFile = :missing,
  pub readonly league_rules: Rules,  // What a new game starts with.
  pub has_rules_to_save: Bool = false,
  pub disk_problem: Text? = none,
  pub page: Page = :rosters,
  pub dialog: Dialog? = none,
  pub notice: Notice? = none,
  // The selected row of each side's roster. The row below the last player adds one.
  pub roster_rows: [Size; 2] = [0, 0],
  pub event_row: Size = 0,
}

// A game that's under way opens at its latest event.
pub fn App.new(take sheet: Sheet, league_rules: Rules) -> App {
  last_row = Size.of(sheet.events().size - 1) else return App { sheet, league_rules }
  App { sheet, league_rules, page: :game, event_row: last_row }
}

// Records that sheet.txt was just read or written with this text.
pub fn App.note_sheet_file(edit self, take text: Text) { @sheet_file = :holding(text) }

// The signed sheet that's on disk, unless the game has changed since.
pub fn App.saved_copy(self) -> Text? {
  if @sheet_file is :holding(text) { signed_copy(text, @sheet) } else { none }
}

// The sheet, if both coaches have signed it and it hasn't been written since.
pub fn App.sheet_to_save(self) -> SignedSheet? {
  if @sheet_file is :due { @review.signed(@sheet) } else { none }
}

fn App.sign(edit self, side: Side, take coach: Line) {
  // **Signing asks for a write,** even of a sheet that was saved before.
  claim if succeeds and @review.signer(side.other(), @sheet) is not none {
    @sheet_to_save() is not none
  }

  @review.sign(side, coach, @sheet)
  @irreversible = "A signature"

  // The old file may have been moved, and a write that fails may still replace it.
  if @review.signed(@sheet) is not none { @sheet_file = :due }
}

// Every change to the game comes through here.
fn App.change_to(edit self, take next: Sheet) {
  if next.has_same_draft(@sheet) { return }
  @earlier.push(Frozen.of(replace(edit @sheet, next)))
  @irreversible = none
}

pub fn App.undo(edit self) {
  if @irreversible.take() is some(action) {
    next = if @earlier.is_empty() {
      "There's no change to the game to undo."
    } else {
      "Another u undoes the last change to the game."
    }

    return @refuse("{action} can't be undone. {next}")
  }

  previous = @earlier.pop() else return @refuse("There's nothing to undo.")
  @sheet = previous.value
  @report("Undid the last change.")
}

pub fn App.keep_rules_for_league(edit self) {
  @league_rules = @sheet.game.rules
  @has_rules_to_save = true
  @irreversible = "Pressing l"
}

fn App.report(edit self, message: Str) { @notice = :done(message) }
fn App.refuse(edit self, message: Str) { @notice = :refused(message) }

pub fn App.open(edit self, purpose: Purpose, problem: Str = "") {
  form = match purpose {
    :rules => rules_form.rules_form(@sheet.game.rules)
    :names => roster_forms.names_form(@sheet.game)
    :player(side, index) => roster_forms.player_form(@sheet.game, side, index)
    :goal(index) => event_forms.goal_form(@sheet.game, index)
    :goalie_change(index) => event_forms.goalie_form(@sheet.game, index)
    :penalty(index) => event_forms.penalty_form(@sheet.game, index)
    :match_for(first) => event_forms.match_form(@sheet.game, first)
    :pair_deletion(_, other) =>
      event_forms.pair_deletion_form(@sheet.game, @sheet.game.penalties[other])
    :signature(side) => Form {
      title: "Sign for {@sheet.game.team(side).name}",
      fields: [Field { question: :coach, hint: "type it to agree that the sheet is right" }],
    }
  }

  @dialog = Dialog { purpose, form, problem }
}

// Opens the form for a coach's name, unless the sheet can't be signed yet.
pub fn App.open_signature(edit self, side: Side) {
  @sheet.check_ready_to_sign() catch refusal { return @refuse(refusal.message) }
  @open(:signature(side))
}

// Opens a form for one more penalty at the stoppage of this event.
pub fn App.open_penalty_with(edit self, event: Event) {
  form = event_forms.penalty_form(@sheet.game, none, @sheet.time_of(event))
  @dialog = Dialog { purpose: :penalty(none), form }
}
