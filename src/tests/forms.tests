// Typing events into their forms.
import /src/game { Goal, Penalty }
import ./helpers/keys { backspace, clear, done, down, escape, go_on, up }
import ./helpers/reading { words_of }
import ./helpers/samples { bench_penalty, busy_game, game_with, goal, penalty }
import ./helpers/scorer { Scorer }

test "goals and penalties are typed in, and the period carries on from the latest event" {
  var scorer = Scorer(game_with())
  _ = scorer.press("2p2\r1500\rh\r4\rm\rSlashing\r\r\r")
  _ = scorer.press("g\r14:00\rv\r9\r3\r\r\r")
  expect scorer.game() == game_with(
    [Goal { ..goal("2 14:00", :visitors), assists: [3] }],
    [Penalty { ..penalty("2 15:00", :home, 4), offence: "Slashing" }],
  )
}

test "a number is shown with its player's name as it's typed" {
  var scorer = Scorer(game_with())
  screen = words_of(scorer.press("2g\r100\rh\r4\r44"))
  expect screen.contains("Scorer 4 Dean") and screen.contains("Assist 44 not on the roster")
}

test "the team has to be chosen, and a bench penalty needs a player to serve it" {
  var scorer = Scorer(game_with())
  expect scorer.press("2p\r500\r\rb{done}").contains("Team: press h or v.")
  expect scorer.press("v{done}").contains("Served by: type a number")
  _ = scorer.press("2\r\r")
  expect scorer.game().penalties == [bench_penalty("1 5:00", :visitors, 2)]
}

test "a form that's refused stays open, at the field to correct" {
  var scorer = Scorer(game_with())
  expect scorer.press("1a100\rJo\r").contains("Number: type a number from 0 to 99.")
  expect scorer.press("{clear}3{done}").contains("Hawks can't have two players who wear #3.")
  expect scorer.game() == game_with()
  expect scorer.press("0{done}{escape}").contains("30  Jo")
}

test "another penalty at the same stoppage needs no time" {
  var scorer = Scorer(game_with([], [penalty("2 9:00", :home, 1)]))
  screen = words_of(scorer.press("av\r2{done}"))
  expect screen.contains("P2 9:00 Wolves Minor #2 P2 9:00 → P2 7:00 cancelled")
}

test "an event that's opened and entered again is unchanged" {
  game = game_with(
    [Goal { ..goal("4 1:00", :visitors), assists: [3, 2], is_penalty_shot: true }],
    [
      Penalty { ..penalty("1 15:00", :home, 4, :major), served_by: 5, offence: "Fighting" },
      bench_penalty("2 0:00", :visitors, 4),
    ],
  )

  var scorer = Scorer(game)
  for _ in 0..3 {
    _ = scorer.press("\r{done}{up}")
    expect scorer.state.dialog is none and scorer.game() == game
  }
}

test "when a penalty is moved to another player, so is its time in the box" {
  var scorer = Scorer(game_with([], [penalty("1 15:00", :home, 4)]))
  _ = scorer.press("\r\r\r\r{clear}5{done}")
  expect scorer.game().penalties == [penalty("1 15:00", :home, 5)]
}

// Whole entries are among these, since single random keys would seldom get through a form.
const strokes: [Str; 29] = [
  "1",
  "2",
  "3",
  "4",
  "a",
  "d",
  "g",
  "k",
  "p",
  "h",
  "v",
  "u",
  "n",
  "\r",
  "\t",
  escape,
  down,
  up,
  clear,
  done,
  backspace,
  "{escape}2g1\r1430\rh\r1{done}",
  "{escape}2p1\r1500\rv\r2{done}",
  "{escape}2p3\r1\rh\r2\rc{done}",
  "{escape}2k1\r1440\rv\r2{done}",
  "{escape}2k1\r1445\rh\re{done}",
  "{escape}2p1\r1500\rv\r9{done}{go_on}",
  "y",
  "{escape}4hX\rvY\r",
]

test "no keys cause a panic, and the screen's score is the recorded goals" (choices: List<u8>) {
  var scorer = Scorer(busy_game())
  for choice in choices.first_items(60) { _ = scorer.press(strokes[choice % strokes.size]) }
  goals = scorer.game().goals
  home = goals.count(scored => scored.side is :home)
  top = scorer.press("{escape}2").lines()[0]
  if scorer.game().home.name == "Hawks" and scorer.game().visitors.name == "Wolves" {
    expect top.trim() == "Hawks {home}, Wolves {goals.size - home}"
  }
}
