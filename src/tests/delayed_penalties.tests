// Delayed penalties, and the minors that a goal wipes out. The replay's own examples are in
// penalty_box.tests.
import random
import server/scenarios { read_file }
import /src/game { Game, Penalty, Player, Side }
import /src/main { on_machine }
import /src/report { Report, report }
import /src/sheet { Sheet }
import ./helpers/keys { both_sign, clear, done, down, penalty_keys, select, to_top, up }
import ./helpers/machine { open, press, quit, reopen, screen, write_draft }
import ./helpers/random_games { accepted, random_game, random_penalty, timekeeper_of, with_more }
import ./helpers/reading { box_of, strengths, words_of }
import ./helpers/samples { bench_penalty, delayed, full_game, goal, penalty, started_game }
import ./helpers/scorer { Scorer }

test "a penalty is delayed only if the scorer says so, and is served like any other" {
  var scorer = Scorer(full_game())
  form = words_of(scorer.press("2p\r1500\rh\r4\r\r\r\r"))
  expect form.contains("› Delayed [n] No [y] Yes")
  expect not scorer.press("\r").contains("Delayed")
  expect scorer.game().penalties == [penalty("1 15:00", :home, 4)]

  screen = scorer.press("\r{down.repeat(7)}y\r")
  expect screen.contains("P1 15:00 → P1 13:00") and screen.contains("#4 Jo. Delayed.")

  // It stays delayed when it's edited, and the next at its stoppage isn't.
  _ = scorer.press("\r{done}ah\r5{done}")
  expect scorer.game().penalties == [delayed("1 15:00", :home, 4), penalty("1 15:00", :home, 5)]
}

test "a delay that no goal wipes out changes only the penalty's detail" (seed: u64) {
  var rng = random.new(seed)
  made = Sheet(random_game(edit rng))
  var prompt = copy made.game
  for index, term in made.timeline.terms { prompt.penalties[index].is_delayed = term.is_wiped_out }
  expect Report(made).unwrapped_text().replace(" Delayed.", "")
    == Report(Sheet(prompt)).unwrapped_text()
}

// Hawks #4 has a delayed minor at P1 15:00, and Wolves #9 scores then. The minor is selected.
fn with_wiped_out_minor() -> Scorer {
  Scorer(full_game([goal("1 15:00", :visitors)], [delayed("1 15:00", :home, 4)]))
}

const wiped_out_row = "Hawks Minor #4 wiped out"
const served_row = "Hawks Minor #4 P1 15:00 → P1 13:00"

test "a goal wipes out a delayed minor, in either order of entry" {
  entries: List<Text> = ["2p\r1500\rh\r4\r\r\r\ry\r", "2g\r1500\rv\r9{done}"]
  var scorer = Scorer(full_game())
  for at in each([0, 1], [1, 0]) { _ = scorer.press(entries[at]) }
  expect scorer.penalty_rows() == [wiped_out_row]
  expect scorer.press(to_top).contains("unassisted. Wipes out the delayed minor to #4 Jo.")

  screen = scorer.press(down)
  expect strengths(screen) == ["5 on 5 even"]
  expect screen.contains("#4 Jo. Wiped out by the goal at P1 15:00.")
  expect screen.contains("Then 5 runners: Hawks") and box_of(screen, :home).is_empty()

  expect strengths(scorer.press("g\r1430\rh\r4{done}")) == ["5 on 5 even", "5 on 5 even"]
  expect words_of(scorer.press("{to_top}d"))
    .contains("Not deleted, because then: Hawks #4 can't be credited with the goal at P1 14:30")
  expect scorer.game().goals.size == 2
}

test "a delayed minor is served if its goal is deleted, or comes later" {
  var scorer = with_wiped_out_minor()
  expect scorer.press("{up}d").contains("#4 Jo. Delayed.") and scorer.penalty_rows() == [served_row]
  _ = scorer.press("u")
  expect scorer.penalty_rows() == [wiped_out_row]
  expect strengths(scorer.press("\r\r{clear}1459{done}")) == ["5 on 4 power play"]
  expect scorer.penalty_rows() == ["Hawks Minor #4 P1 15:00 → P1 14:59 goal"]
}

test "a minor is served unless it's delayed, the other team scores in play, and one goal ends it" {
  var scorer = with_wiped_out_minor()
  _ = scorer.press(
    each(
      "\r{down.repeat(7)}n{done}",
      "{up}\r\r\rh\r{clear}8{done}",
      "{up}\r{down.repeat(6)}y{done}",
      "3\r{down.repeat(7)}{clear}0{done}",
      "3\r{down.repeat(7)}{clear}2{done}",
    )
  )

  expect scorer.penalty_rows() == [served_row]
}

test "a goal at its call doesn't count against a delayed major" {
  var scorer = with_wiped_out_minor()
  expect scorer.press("\r{down.repeat(4)}j{done}").contains("#4 Jo. Delayed.")
  expect scorer.press("g\r1400\rv\r9{done}").contains("Counts toward ending the major")
  expect scorer.penalty_rows() == ["Hawks Major #4 P1 15:00 → P1 10:00"]
}

test "a goal that wipes out a minor keeps its extra attacker" {
  var scorer = with_wiped_out_minor()
  expect strengths(scorer.press("k\r2000\rv\r30\rk\r1510\rv\re\r")) == ["6 on 5 even EA"]
  expect scorer.penalty_rows() == [wiped_out_row]
}

test "a short-handed goal wipes out a minor, which cancels none of the other team's" {
  var scorer = with_wiped_out_minor()
  expect strengths(scorer.press("p\r1600\rv\r3{done}")) == ["4 on 5 short-handed"]
  expect scorer.penalty_rows() == ["Wolves Minor #3 P1 16:00 → P1 14:00", wiped_out_row]

  screen = scorer.press("\r\r{clear}1500{done}")
  expect strengths(screen) == ["5 on 5 even"] and screen.contains("Then 4 runners: Wolves")
  expect scorer.penalty_rows() == [wiped_out_row, "Wolves Minor #3 P1 15:00 → P1 13:00"]
}

test "a bench minor that's wiped out at the buzzer carries nothing over" {
  var scorer = with_wiped_out_minor()
  _ = scorer.press("\r\r{clear}0\r\r{clear}b\r\r\r7{done}{up}")
  expect scorer.press("\r\r{clear}0{done}").contains("Wipes out the delayed minor to the bench.")
  expect scorer.penalty_rows() == ["Hawks Minor bench wiped out"]
  expect report(scorer.state.sheet).contains("TIME CARRIED OVER\nNone\n")
  expect strengths(scorer.press("g2\r1950\rh\r7{done}")) == ["5 on 5 even", "5 on 5 even"]
}

test "a minor that's wiped out affects no other penalty, and no goal's runners" {
  var wiped_out = 0
  for seed in 0..400 {
    var rng = random.new(u64(seed))
    whole = Sheet(random_game(edit rng))
    for index, term in whole.timeline.terms {
      if not term.is_wiped_out { continue }

      // Without the minor, its goal would go on to another penalty, which a penalty shot can't.
      var without = copy whole.game, others = copy whole.timeline.terms
      _ = without.penalties.remove(index)
      _ = others.remove(index)
      without.goals[term.ended_by else panic("a goal ended it")].is_penalty_shot = true
      timeline = Sheet(without).timeline
      expect timeline.terms == others
      expect timeline.situations.map(floor => (floor.attackers, floor.defenders))
        == whole.timeline.situations.map(floor => (floor.attackers, floor.defenders))
      wiped_out += 1
    }
  }

  expect wiped_out > 30
}

test "a minor is still wiped out after reopening, and is in its offender's time" with scenarios {
  on_machine(() => {
    write_draft(full_game())
    first = open("game")
    press(first, "2p\r1500\rh\r4\r\r\r\ry\rg\r1500\rv\r9{done}", "wiped out")
    press(first, "g\r1430\rh\r4{done}", "Hawks 1, Wolves 1")
    quit(first)

    second = open("game")
    expect screen(second).count("5 on 5 even") == 2
    press(second, up, "Wiped out by the goal at P1 15:00.")
    expect screen(second).contains("Then 5 runners: Hawks")
    press(second, "{up}d", "Hawks #4 can't be credited")
    press(second, both_sign, "saved as sheet.txt")
    quit(second)

    saved = read_file("game/sheet.txt") else panic("it wasn't saved")
    expect saved.contains("unassisted. Wipes out the delayed minor to #4 Jo.\n")
    expect saved.contains("Minor #4  wiped out\n    #4 Jo. Wiped out by the goal at P1 15:00.\n")
    expect saved.contains("\n 4  Jo        1        0       2:00\n")
  })
}

fn can_be_signed(take game: Game) -> Bool {
  Sheet(game).check_ready_to_sign() catch _ { return false }
  true
}

test "nobody has to serve a minor that's wiped out, whoever it's given to" {
  bench = bench_penalty("1 16:00", :home, 4, :major)
  (minor, others): (Penalty, List<Penalty>) = each(
    (delayed("1 15:00", :home, 30), []),
    (delayed("1 15:00", :home, 4), [penalty("1 16:00", :home, 4, :misconduct)]),
    (delayed("1 15:00", :home, 4), [penalty("1 16:00", :home, 4, :game_misconduct)]),
    (delayed("1 15:00", :home, 4), [penalty("1 15:00", :home, 4, :game_misconduct)]),
    (Penalty { ..delayed("1 15:00", :home, 5), served_by: 4 }, [bench]),
    (Penalty { ..bench_penalty("1 15:00", :home, 4), is_delayed: true }, [bench]),
  )

  expect can_be_signed(started_game([], [goal("1 15:00", :visitors)], others + [minor]))
  expect not can_be_signed(started_game([], [], others + [minor]))
}

test "the teammate who's named for a goalie's minor isn't shown while it's wiped out" {
  var scorer = Scorer(started_game())
  expect scorer.press("p\r1500\rh\r30\r\r\r7\ry\r").contains("#30 Jo, served by #7 Jo. Delayed.")
  expect scorer.press("g\r1500\rv\r9{done}{down}").contains("#30 Jo. Wiped out by the goal")
}

test "a bench minor that's wiped out needs no server, and names none" with scenarios {
  on_machine(() => {
    detail = "Bench. Wiped out by the goal at P1 15:00."
    write_draft(full_game())
    first = open("game")
    press(first, "2g\r1500\rv\r9{done}p\r1500\rh\rb\r\r\r\ry\r", detail)

    second = reopen(first)
    press(second, both_sign, "saved as sheet.txt")
    expect read_file("game/sheet.txt") is some(saved)
      and saved.contains("Minor bench  wiped out\n    {detail}\n")
    press(second, "{select(0)}d", "Not deleted, because then: Somebody has to serve the Hawks")
    press(second, "{select(1)}\r{down.repeat(6)}7{done}", detail)

    third = reopen(second)
    press(third, "", detail)
    press(third, "{select(0)}d", "Bench, served by #7 Jo. Delayed.")
    expect words_of(screen(third)).contains("Minor bench P1 15:00 → P1 13:00")
    quit(third)
  })
}

test "the form asks who serves a bench penalty just when somebody has to" {
  set_time_limit(120s)
  var wiped_out = 0, served = 0
  for seed in 0..60 {
    var rng = random.new(u64(seed))
    var game = random_game(edit rng)

    // This player has no other event, so naming them could upset none.
    for side in Side.all {
      game.team(side).players.push(Player { number: 77, name: "Jo" })
    }

    for scored in game.goals {
      given = Penalty {
        ..random_penalty(edit rng, scored.at),
        side: scored.side.other(),
        offender: none,
        served_by: 77,
      }

      whole = accepted(with_more(game, [given])) else continue
      is_wiped_out = timekeeper_of(whole.game).watches
        .any(watch => watch.penalty == given and watch.is_wiped_out)
      var scorer = Scorer(game)
      screen = scorer.press("2p{penalty_keys(game, given).replace("77", "")}")
      expect (scorer.state.dialog is none) == is_wiped_out
      expect screen.contains("Served by: type a number") == not is_wiped_out
      expect not screen.contains("Ctrl-O")
      if is_wiped_out { wiped_out += 1 } else { served += 1 }
    }
  }

  expect wiped_out > 10 and served > 10
}
