// Goalie changes, and that no goalie serves a penalty.
import random
import server/scenarios { read_file }
import /src/game { Game, Penalty }
import /src/main { on_machine }
import /src/sheet { Sheet }
import ./helpers/keys { both_sign, clear, done, down, escape, up }
import ./helpers/machine { open, press, quit, screen, write_draft }
import ./helpers/random_games { random_game }
import ./helpers/reading { net_rows, words_of }
import ./helpers/samples { full_game, goal, goes_in, penalty, pull, started_game, verdict }
import ./helpers/scorer { Scorer }

test "goalie changes are typed in, and each has a row" {
  var scorer = Scorer(full_game())
  expect words_of(scorer.press("2k\r2000\rh\r30")).contains("Goalie 30 Jo")
  expect scorer.press("\r").contains("#30 Jo goes in.")
  expect scorer.press("k3\r130\rv\r\r").contains("Goalie: type a number from 0 to 99, or e to")
  screen = words_of(scorer.press("{each("e", "E")}\r"))
  expect screen.contains("P1 20:00 Hawks Goalie #30 in")
  expect screen.contains("P3 1:30 Wolves Goalie pulled")
  expect scorer.game().goalie_changes == [goes_in("1 20:00", :home, 30), pull("3 1:30", :visitors)]
}

test "a goalie change is edited, deleted and followed up like any other event" {
  game = started_game([pull("3 1:30", :home)])
  var scorer = Scorer(game)
  _ = scorer.press("{up}\r{done}{down}\r{done}")
  expect scorer.state.dialog is none and scorer.game() == game
  _ = scorer.press("\r\r\r\r{clear}31\r")
  expect scorer.game() == started_game([goes_in("3 1:30", :home, 31)])
  expect scorer.press("d").contains("Deleted the event at P3 1:30.")
  expect scorer.game() == started_game()

  _ = scorer.press("u{down}av\r4{done}")
  expect scorer.game().penalties == [penalty("3 1:30", :visitors, 4)]

  // A blank period is the change's.
  _ = scorer.press("dg\r100\rh\r9{done}")
  expect scorer.game().goals == [goal("3 1:00", :home)]
}

test "a goalie change that's brought back by undo is there after reopening" with scenarios {
  on_machine(() => {
    write_draft(started_game())
    first = open("game")
    press(first, "k\r1000\rh\r31\r", "Goalie #31 in")
    press(first, "d", "Deleted")
    press(first, "uk\r30\rv\re\r", "Goalie pulled")
    quit(first)

    second = open("game")
    expect screen(second).contains("Goalie #31 in") and screen(second).contains("Goalie pulled")
    press(second, both_sign, "saved as sheet.txt")
    quit(second)
    saved = read_file("game/sheet.txt") else panic("it wasn't saved")
    expect net_rows(saved, "Hawks") == ["#30 Jo 10:00 0", "#31 Jo 50:00 0"]
  })
}

test "a goalie change that can't have happened is refused" {
  expect verdict(started_game([pull("1 20:01", :home)]))
    == "A period of 20:00 has no room for the goalie change at P1 20:01."
  expect verdict(started_game([goes_in("1 9:00", :visitors, 44)]))
    == "#44 has to be on the Wolves roster for the goalie change at P1 9:00."
  expect verdict(started_game([
    pull("1 0:00", :home),
    pull("1 0:00", :visitors),
    goes_in(each("1 0:00", "2 20:00"), :home, 31),
  ])) == "There's already a Hawks goalie change at P1 0:00."
}

test "a change that's moved into a break names the one that's already there" {
  var scorer = Scorer(started_game([pull("1 9:00", :home), pull("1 0:00", :home)]))
  expect scorer.press("{up}\r{clear}2\r{clear}2000{done}")
    .contains("There's already a Hawks goalie change at P1 0:00.")
}

test "a goalie change that alters nothing is accepted" {
  expect verdict(started_game([goes_in("1 9:00", :home, 30)])) == "ok"
  expect verdict(started_game([pull("1 9:00", :home), pull("1 8:00", :home)])) == "ok"
}

test "at one second, a goal comes first, then goalie changes, and then penalties" {
  changes = [pull("1 9:00", :visitors), pull("1 9:00", :home)]
  made = Sheet(started_game(changes, [goal("1 9:00", :home)], [penalty("1 9:00", :home, 4)]))
  expect made.events()[2..] == [:goal(0), :goalie_change(2), :goalie_change(3), :penalty(0)]
  expect made.side_of(:goalie_change(2)) == :home
}

test "goalie changes alter no start or release" (seed: u64) {
  var rng = random.new(seed)
  game = random_game(edit rng)
  expect Sheet(Game { ..game, goalie_changes: [] }).timeline == Sheet(game).timeline
}

test "a teammate serves the goalie's minor, and can't go in until its release" {
  var scorer = Scorer(started_game(each([], [pull("1 15:10", :home)])))
  screen = scorer.press("p\r1500\rh\r30{done}")
  expect screen.contains("Hawks #30 went in as the goalie at P1 20:00")
  expect screen.contains("› Served by") and scorer.game().penalties.is_empty()
  _ = scorer.press("7\r\r")
  expect scorer.game().penalties == [Penalty { ..penalty("1 15:00", :home, 30), served_by: 7 }]

  expect scorer.press("k\r1400\rh\r7\r")
    .contains("Hawks #7 can't go in at P1 14:00 while serving the minor at P1 15:00.")
  expect words_of(scorer.press("\r{clear}1300{done}")).contains("P1 13:00 Hawks Goalie #7 in")
}

test "a goalie serves no timed penalty, even one that's cancelled or comes with an ejection" {
  own = penalty("1 15:00", :home, 30, each(:minor, :major, :misconduct))
  other = each(
    Penalty { ..own, side: :visitors, offender: 4, served_by: 4 },
    Penalty { ..own, kind: :game_misconduct },
  )
  expect verdict(started_game([], [], [other, own]))
    == "Hawks #30 went in as the goalie at P1 20:00, so a teammate has to serve the {own.kind.name} at P1 15:00."
  expect verdict(started_game([], [], [other, Penalty { ..own, served_by: 7 }])) == "ok"
  expect verdict(started_game([goes_in("1 15:00", :home, 31)], [], [other, own])) == "ok"
}

test "a goalie who's replaced may serve, and then the change can't be deleted" {
  var scorer = Scorer(started_game([goes_in("1 15:00", :home, 31)]))
  _ = scorer.press("ah\r30{done}")
  game = started_game([goes_in("1 15:00", :home, 31)], [], [penalty("1 15:00", :home, 30)])
  expect scorer.game() == game
  screen = words_of(scorer.press("{up}d"))
  expect screen.contains("Not deleted") and screen.contains("has to serve the minor at P1 15:00.")
  expect scorer.game() == game
}

test "a penalty that a later goalie would still be off for is refused, at Served by" {
  var scorer = Scorer(started_game([goes_in("1 14:00", :home, 31)]))
  screen = scorer.press("p\r1500\rh\r31\r{each("m", "g")}{done}")
  expect screen.contains("Hawks #31 can't go in at P1 14:00") and screen.contains("› Served by")
}

test "a player can go in at the goal that frees them, and not while their penalty is queued" {
  change = goes_in("1 14:00", :home, 4)
  minor = penalty("1 15:00", :home, 4)
  expect verdict(started_game([change], [goal("1 14:00", :visitors)], [minor])) == "ok"

  full_box = [penalty("1 15:30", :home, 1, :major), penalty("1 15:30", :home, 2, :major)]
  expect verdict(started_game([change], [], full_box + [minor]))
    == "Hawks #4 can't go in at P1 14:00 while serving the minor at P1 15:00."
}

test "an ejected goalie can't go back in, and the next isn't recorded until one does" {
  var scorer = Scorer(started_game([], [goal("2 8:00", :visitors)]))
  _ = scorer.press("p\r1000\rh\r30\rg{done}")
  expect scorer.net_rows("Hawks") == ["#30 Jo 30:00 0", "Not recorded 30:00 1"]
  expect scorer.press("k3\r2000\rh\r30\r")
    .contains("Hawks #30 can't go in at P3 20:00 after the game misconduct at P2 10:00.")
  _ = scorer.press("{escape}k\r1000\rh\r31\r")
  expect scorer.net_rows("Hawks") == ["#30 Jo 30:00 0", "#31 Jo 30:00 1"]
}
