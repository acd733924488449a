// The state of the interface, and what the scorer can do to it. It knows nothing about the screen.
import ./form { Form, Mistake, Question }
import ./game { Game, Refusal, Side }
import ./roster_forms
import ./sheet { Sheet }

pub table Page | key: Char | title: Str {
  rosters      | '1'       | "Rosters"
  game         | '2'       | "Game"
  rules        | '3'       | "Rules"
}

// What a form is for. An index is none for something new.
pub type Purpose = names | player(side: Side, index: Size?)

pub data Dialog { purpose: Purpose, form: Form, problem: Text = "" }

// The answer to the scorer's last action.
pub type Notice = done(Text) | refused(Text)

pub type App {
  pub readonly sheet: Sheet,
  earlier: List<Frozen<Sheet>> = [],  // For undo.
  pub page: Page = :rosters,
  pub dialog: Dialog? = none,
  pub notice: Notice? = none,
  // The selected row of each side's roster. The row below the last player adds one.
  pub roster_rows: [Size; 2] = [0, 0],
  pub event_row: Size = 0,
}

// A game that's under way opens at its latest event.
pub fn App.new(take sheet: Sheet) -> App {
  last_row = Size.of(sheet.events().size - 1) else return App { sheet }
  App { sheet, page: :game, event_row: last_row }
}

// Every change to the game comes through here. It fails with a Refusal, and changes nothing, if the
// game can't have gone that way.
fn App.change_to(edit self, take changed: Game) {
  next = Sheet.new(changed)
  if next.game != @sheet.game { @earlier.push(Frozen.of(replace(edit @sheet, next))) }
}

pub fn App.undo(edit self) {
  previous = @earlier.pop() else return @refuse("There's nothing to undo.")
  @sheet = previous.value
  @report("Undid the last change.")
}

fn App.report(edit self, message: Str) { @notice = :done(message) }
fn App.refuse(edit self, message: Str) { @notice = :refused(message) }

pub fn App.open(edit self, purpose: Purpose) {
  form = match purpose {
    :names => roster_forms.names_form(@sheet.game)
    :player(side, index) => roster_forms.player_form(@sheet.game, side, index)
  }

  @dialog = Dialog { purpose, form }
}

// Enters the open form. If a form is open afterward, returns the field to go to.
pub fn App.submit(edit self) -> Question? {
  var dialog = try @dialog.take()
  @enter(dialog.purpose, dialog.form) catch e {
    (question, problem) = match e {
      Mistake(mistake) => (mistake.question, mistake.message)
      Refusal(refusal) => (dialog.form.fields[0].question, refusal.message)
    }

    @dialog = Dialog { ..dialog, problem }
    return question
  }

  @dialog.map(next => next.form.fields[0].question)
}

fn App.enter(edit self, purpose: Purpose, form: Form) {
  var changed = copy @sheet.game
  match purpose {
    :names => {
      roster_forms.enter_names(form, edit changed)
      @change_to(changed)
    }
    :player(side, index) => {
      number = roster_forms.enter_player(form, edit changed, side, index)
      @change_to(changed)
      players = @sheet.game.team(side).players
      @roster_rows[Int(side)] = players.find_where(player => player.number == number)
        else panic("the player was just entered")

      // A roster is entered in one go.
      if index is none { @open(purpose) }
    }
  }
}

pub fn App.remove_player(edit self, side: Side, index: Size) {
  var changed = copy @sheet.game
  player = changed.team(side).players.remove(index)
  @change_to(changed) catch refusal { return @refuse(refusal.message) }
  @report("Removed #{player.number} {player.name}. Press u to undo.")
}
