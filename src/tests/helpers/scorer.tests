// A scorer at the keys, whose Session runs the view with no terminal and no files.
import extra/term_ui as ui
import extra/tui
import /src/app { App }
import /src/game { Game }
import /src/report { report }
import /src/rules { Rules }
import /src/sheet { Sheet }
import /src/view
import ./keys { both_sign }
import ./reading { net_rows }

pub data Scorer { state: App, session: ui.Session }

pub fn Scorer.new(take game: Game) -> Scorer {
  Scorer { state: App.new(Sheet(game), Rules {}), session: ui.Session.new((80, 24)) }
}

pub fn Scorer.render(edit self) -> tui.Frame {
  edit state = @state
  @session.render((edit provider) => with ui.View = edit provider { view.show(edit state) })
}

// Types the keys, and returns the screen.
pub fn Scorer.press(edit self, keys: Str) -> Text {
  @session.send_keys(keys, uses_alt: false)
  @render().text()
}

pub fn Scorer.game(self) -> Game { @state.sheet.game }

// What the Game page gives for each penalty, from its team on.
pub fn Scorer.penalty_rows(edit self) -> List<Text> {
  rows = @press("2").lines().filter(line => line.starts_with("│P") and line.contains(" M"))
  rows.map(row => row.replace("│", "").words().list()[2..].join(" "))
}

pub fn Scorer.net_rows(self, team: Str) -> List<Text> { net_rows(report(@state.sheet), team) }

pub fn Scorer.expect_signatures(edit self) {
  _ = @press("{both_sign}2")
  expect @state.sheet_to_save() is not none
}
