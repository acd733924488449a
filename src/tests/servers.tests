// Who may serve a penalty, and the mark "needs a server", which stops the coaches from signing.
import random
import server/scenarios { read_file }
import /src/game { Penalty, Side }
import /src/main { on_machine }
import /src/report { report }
import /src/rules { Kind }
import /src/sheet { Sheet }
import ./helpers/keys { both_sign, done, down, escape, served_by, up }
import ./helpers/machine { open, press, quit }
import ./helpers/random_games {
  accepted, empty_game, random_game, random_rules, timekeeper_of, with_random_event,
}
import ./helpers/reading { box_of, rows_that_need_a_server, section_of, strengths, words_of }
import ./helpers/samples { bench_penalty, full_game, game_with, goal, penalty, verdict }
import ./helpers/scorer { Scorer }

test "a player who is off can't take the place of a runner" {
  minor = penalty("1 14:00", :home, 4)
  expect verdict(game_with([], [penalty("1 15:00", :home, 4, :misconduct), minor]))
    == "Hawks #4 is off for the misconduct at P1 15:00, so a teammate has to serve the minor at P1 14:00."

  expect verdict(game_with([], [penalty("1 15:00", :home, 4, :game_misconduct), minor])) != "ok"
  expect verdict(game_with([], [minor, bench_penalty("1 14:00", :home, 4)])) != "ok"
  expect verdict(game_with([], [penalty("1 15:00", :home, 4), minor])) == "ok"
  expect verdict(game_with([], [Penalty { ..minor, kind: each(Kind.all) }, minor])) == "ok"
}

// The Game and Review pages mark just these rows.
fn Scorer.expect_marks(edit self, rows: [Text]) {
  @session.resize((80, 50))
  for page in ["4", "2"] { expect rows_that_need_a_server(@press(page)) == rows }
  @session.resize((80, 24))
}

const ejected_major = "P1 15:00 Hawks Major #4 P1 15:00 → P1 10:00"

// The major is selected.
fn with_ejected_server() -> Scorer {
  var scorer = Scorer(
    game_with(
      [],
      [penalty("1 15:00", :home, 4, :major), penalty("1 15:00", :home, 4, :game_misconduct)],
    )
  )
  _ = scorer.press(up)
  scorer
}

test "what was called by a player's ejection is accepted, and needs a server" {
  ejection = penalty("1 15:00", :home, 4, :game_misconduct)
  major = penalty(each("1 15:00", "1 16:00"), :home, 4, :major)
  expect verdict(game_with([], [major, ejection])) == "ok"
  expect Sheet(game_with([], [major, ejection])).blocks_signing(0)
}

test "an ejected player's major needs a server, and nobody signs until it has one" {
  var scorer = Scorer(game_with())
  for kind in each(["j", "g"], ["g", "j"]) { _ = scorer.press("2p\r1500\rh\r4\r{kind}{done}") }
  scorer.expect_marks([ejected_major])
  for key in ["h", "v"] {
    expect scorer.press("4{key}").contains("The Hawks major at P1 15:00 needs a server")
    expect scorer.state.dialog is none
  }

  expect scorer.press("2{up}").contains(`Edit it and fill in "Served by"`)
  expect not scorer.press(served_by(7)).contains("Served by")
  scorer.expect_marks([])
  expect scorer.press("g\r1400\rh\r7{done}").contains("Hawks #7 can't be credited")
  _ = scorer.press(escape)
  scorer.expect_signatures()
}

test "a teammate who was credited meanwhile can't be named as the server" {
  var scorer = with_ejected_server()
  expect scorer.press("g\r1400\rh\r7{done}").contains("4 on 5 short-handed")
  expect scorer.press("{up}{up}{served_by(7)}")
    .contains("Hawks #7 can't be credited with the goal at P1 14:00")
  _ = scorer.press("{escape}{served_by(8)}")
  scorer.expect_marks([])
  _ = scorer.press("u")
  scorer.expect_marks([ejected_major])
}

test "an ejected player's major needs no server while it's cancelled" {
  var scorer = with_ejected_server()
  expect scorer.press("av\r9\rj{done}").count("cancelled") == 2
  scorer.expect_marks([])
  scorer.expect_signatures()
  _ = scorer.press("d")
  scorer.expect_marks([ejected_major])
  expect scorer.state.sheet_to_save() is none
}

test "an ejected player is still listed as serving a cancelled major" {
  given = [Kind.major, :game_misconduct].flat_map(kind => [
    penalty("1 1:00", :home, 4, kind),
    penalty("1 1:00", :visitors, 3, kind),
  ])
  var scorer = Scorer(full_game([], given))
  expect scorer.penalty_rows() == [
    "Hawks Major #4 P1 1:00 → P2 16:00 cancelled",
    "Wolves Major #3 P1 1:00 → P2 16:00 cancelled",
  ]

  screen = scorer.press("")
  expect Side.all.map(side => box_of(screen, side)) == [["#4 Major 5:00"], ["#3 Major 5:00"]]
  expect screen.count("Then 5 runners") == 2
  scorer.expect_signatures()
  expect section_of(report(scorer.state.sheet), "TIME CARRIED OVER")
    == ["Into P2 Hawks #4 Jo Major 4:00", "Into P2 Wolves #3 Jo Major 4:00"]
}

test "a later ejection counts only if it comes before the release" {
  minor = penalty("1 15:00", :home, 4)
  var scorer = Scorer(game_with([], [minor, penalty("1 14:00", :home, 4, :game_misconduct)]))
  scorer.expect_marks(["P1 15:00 Hawks Minor #4 P1 15:00 → P1 13:00"])
  expect scorer.press("g\r1400\rv\r9{done}").contains("Ends the minor served by #4 Dean")
  scorer.expect_marks([])

  scorer = Scorer(game_with([], [minor, penalty("1 13:00", :home, 4, :game_misconduct)]))
  scorer.expect_marks([])
}

test "an ejection at a buzzer counts if a period follows, even one that has no event" {
  (time, is_needed) = each(
    ("1 0:00", true),
    ("3 0:01", true),
    ("3 0:00", false),
    ("4 10:00", true),
    ("4 0:00", false),
  )
  given = [penalty(time, :home, 4, :major), penalty(time, :home, 4, :game_misconduct)]
  expect Sheet(game_with([], given)).blocks_signing(0) == is_needed
}

test "nobody sits for a player who's ejected at the last buzzer, unless there's overtime" {
  var scorer = Scorer(
    game_with(
      [],
      [penalty("3 0:00", :home, 4, :major), penalty("3 0:00", :home, 4, :game_misconduct)],
    )
  )
  scorer.expect_marks([])
  scorer.expect_signatures()
  expect scorer.press("gOT\r900\rv\r9{done}").contains("5 on 4")
  scorer.expect_marks(["P3 0:00 Hawks Major #4 P3 0:00 → OT 5:00"])
}

test "two bench minors run one after the other if one player serves both" {
  first = bench_penalty("1 15:00", :home, 2)
  (server, defenders) = each((2, 4), (3, 3))
  second = bench_penalty("1 14:00", :home, server)
  made = Sheet(game_with([goal("1 13:30", :visitors)], [first, second]))
  expect made.timeline.situations[0].defenders == defenders
  expect not made.blocks_signing(0) and made.blocks_signing(1) == (server == 2)
}

test "a second bench minor needs a player of its own" {
  var scorer = Scorer(
    game_with(
      [goal("1 14:30", :visitors)],
      [bench_penalty("1 15:00", :home, 7), bench_penalty("1 14:40", :home, 7)],
    )
  )
  scorer.expect_marks(["P1 14:40 Hawks Minor bench P1 14:30 → P1 12:30"])
  expect scorer.press("").contains("5 on 4")
  expect scorer.press("4{each("h", "v")}").contains("The Hawks minor at P1 14:40 needs a server")

  _ = scorer.press("2{up}{served_by(8)}")
  scorer.expect_marks([])
  screen = words_of(scorer.press(down))
  expect screen.contains("P1 14:40 Hawks Minor bench P1 14:40 → P1 12:40")
  expect screen.contains("5 on 3") and screen.contains("Ends the minor served by #7 Gus")
  scorer.expect_signatures()
}

test "one player may serve a second bench minor once the first is over" {
  var scorer =
    Scorer(game_with([], [bench_penalty("1 15:00", :home, 7), bench_penalty("1 13:00", :home, 7)]))
  scorer.expect_marks([])
  scorer.expect_signatures()
}

test "of two bench minors that are just alike, only the second needs a server" {
  var scorer =
    Scorer(game_with([], [bench_penalty("1 15:00", :home, 7), bench_penalty("1 15:00", :home, 7)]))
  scorer.expect_marks(["P1 15:00 Hawks Minor bench P1 13:00 → P1 11:00"])
}

test "a teammate serves two of a goalie's minors in turn, with no mark" {
  var scorer = Scorer(full_game())
  _ = scorer.press("2k\r2000\rh\r30\r")
  for time in ["1500", "1430"] { _ = scorer.press("p\r{time}\rh\r30\r\r\r7{done}") }
  expect strengths(scorer.press("g\r1400\rv\r9{done}")) == ["5 on 4 power play"]
  expect scorer.penalty_rows()
    == ["Hawks Minor #30 P1 15:00 → P1 14:00 goal", "Hawks Minor #30 P1 14:00 → P1 12:00 queued"]

  scorer.expect_marks([])
  scorer.expect_signatures()
}

// Bench penalties are rare in the other games, so most of these penalties are made into them.
test "a bench penalty needs a server just when the timekeeper says so" {
  var marked = 0, unmarked = 0
  for seed in 0..150 {
    var rng = random.new(u64(seed))
    var game = empty_game(random_rules(edit rng))
    for _ in 0..55 {
      var changed = with_random_event(edit rng, game)
      if edit changed.penalties.last() is some(penalty) and rng.below(4) > 0 {
        penalty.offender = none
      }

      if accepted(changed) is not none { game = changed }
    }

    made = Sheet(game)
    for index, watch in timekeeper_of(game).watches {
      expect made.blocks_signing(index) == watch.needs_server
      if watch.penalty.offender is not none { continue }
      if watch.needs_server { marked += 1 } else { unmarked += 1 }
    }
  }

  expect marked > 100 and unmarked > 100
}

test "the coaches can sign a random game unless the timekeeper misses a server" {
  set_time_limit(120s)
  var signed = 0, refused = 0
  for seed in 0..200 {
    var rng = random.new(u64(seed))
    game = random_game(edit rng)
    var scorer = Scorer(game)
    marked = timekeeper_of(game).watches.filter(watch => watch.needs_server)
    scorer.session.resize((80, 80))
    expect rows_that_need_a_server(scorer.press("")).size == marked.size
    scorer.session.resize((80, 24))
    first = marked.first()?.penalty else {
      scorer.expect_signatures()
      signed += 1
      continue
    }

    team = game.team(first.side).name
    name = "The {team} {first.kind.name} at {first.at.text(game.rules)}"
    for key in ["h", "v"] {
      expect scorer.press("4{key}").contains("{name} needs a server")
      expect scorer.state.dialog is none
    }

    refused += 1
  }

  expect signed > 30 and refused > 30
}

test "no sheet is saved while a penalty needs a server, even after reopening" with scenarios {
  on_machine(() => {
    for entries in ["a4\rDean\r7\rGus\r{escape}2p\r1500\rh\r4\rj{done}ah\r4\rg{done}", ""] {
      program = open("game")
      press(program, entries, "P1 15:00 → P1 10:00  needs a server")
      press(program, "4{each("h", "v")}", "The Home major at P1 15:00 needs a server")
      quit(program)
      expect read_file("game/sheet.txt") is none
    }

    program = open("game")
    press(program, "{up}\r\r\r\r\r\r\r7\r\r{both_sign}", "saved as sheet.txt")
    quit(program)
  })
}
