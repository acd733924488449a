// A Session runs the view with no terminal.
import ./game { Game, Goal, Player }
import ./samples { game_with, goal, penalty }
import ./sheet { Sheet }

const escape = "\x1b"
const down = "\x1b[B"
const clear = "\x15"  // Ctrl-U
const done = "\x13"   // Ctrl-S

type Scorer { state: App, session: ui.Session }

fn Scorer.new(take entered: Game) -> Scorer {
  Scorer { state: App.new(Sheet(entered)), session: ui.Session.new((80, 24)) }
}

// Types the keys, and returns the screen.
fn Scorer.press(edit self, keys: Str) -> Text {
  @session.send_keys(keys, uses_alt: false)
  edit state = @state
  @session.render((edit provider) => with ui.View = edit provider { show(edit state) }).text()
}

fn Scorer.game(self) -> Game { @state.sheet.game }

test "the screen shows the league's rules" {
  var scorer = Scorer(Game {})
  expect scorer.press("3").contains("Major               5:00, ended by 2 power-play goals")
}

test "each roster is entered in one go, and kept in order of number" {
  var scorer = Scorer(Game {})
  _ = scorer.press("1n{clear}Hawks\r{clear}Wolves\r\r")
  _ = scorer.press("a22\rKaronhiá:ke\r7\r Ben \r{escape}")
  screen = scorer.press("\ta7\rCody\r{escape}")
  expect scorer.game().home.players
    == [Player { number: 7, name: "Ben" }, Player { number: 22, name: "Karonhiá:ke" }]
  expect scorer.game().visitors.players == [Player { number: 7, name: "Cody" }]
  expect screen.contains("22  Karonhiá:ke") and screen.contains("Hawks 0, Wolves 0")
}

test "a form that's refused stays open, at the field to correct" {
  var scorer = Scorer(game_with())
  expect scorer.press("1a100\rJo\r").contains("Number: type a number from 0 to 99.")
  expect scorer.press("{clear}3{done}").contains("Hawks can't have two players who wear #3.")
  expect scorer.game() == game_with()
  expect scorer.press("0{done}{escape}").contains("30  Jo")
}

test "a player who gets a new number keeps their events" {
  var scorer = Scorer(
    game_with(
      [
        goal("1 9:00", :home, 1),
        goal("1 8:00", :visitors, 1),
        Goal { ..goal("1 7:00", :home), assists: [2, 1] },
      ],
      [penalty("1 5:00", :home, 1)],
    )
  )

  _ = scorer.press("1\r5{done}")
  expect scorer.game().goals.map(scored => scored.credited()) == [[15], [1], [9, 2, 15]]
  expect scorer.game().penalties == [penalty("1 5:00", :home, 15)]
}

test "a player can be removed unless an event names them, and undo brings them back" {
  entered = game_with([goal("1 9:00", :home, 1)])
  var scorer = Scorer(entered)
  expect scorer.press("1d").contains("#1 has to be on the Hawks roster for the goal at P1 9:00.")
  expect scorer.press("{down}d").contains("Removed #2 Ben.")
    and scorer.game().home.players.size == 8
  expect scorer.press("uu").contains("There's nothing to undo.") and scorer.game() == entered
}
