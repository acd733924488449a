// Pulls and the extra runner, and each goalie's time in net and goals against.
import random
import /src/game { Side }
import /src/report { report }
import /src/sheet { Sheet }
import ./helpers/keys { clear, done, down, escape, to_bottom, up }
import ./helpers/random_games { on_time, periods_of, random_game, timekeeper_of }
import ./helpers/reading { as_minutes, net_rows, strengths }
import ./helpers/samples { delayed, full_game, goal, penalty, pull, started_game }
import ./helpers/scorer { Scorer }
import ./helpers/timekeeper { Net }

test "a goal ends a pull, and a pull at its second comes after it" {
  var scorer = Scorer(started_game([pull("3 1:30", :home)]))
  expect scorer.press("").contains("Then 6 runners: Hawks")
  screen = scorer.press("g\r100\rh\r9{done}")
  expect screen.contains("Extra attacker. Scored on #30 Jo.")
    and screen.contains("Then 5 runners: Hawks")
  later = scorer.press("g\r40\rv\r9{done}")
  expect strengths(later) == ["6 on 5 even EA", "5 on 5 even"]
  expect later.contains("unassisted. Scored on #30 Jo.")

  again = scorer.press("k\r100\rh\re\r{down}")
  expect strengths(again) == ["6 on 5 even EA", "5 on 6 even EN"]
  expect again.contains("unassisted. Empty net.") and not again.contains("Scored on")
  expect scorer.net_rows("Hawks") == ["#30 Jo 59:10 0", "Empty net 0:50 1"]
}

test "an extra runner changes no label, and no release" {
  var scorer = Scorer(started_game([pull("2 9:30", :home)], [], [penalty("2 10:00", :home, 4)]))
  screen = scorer.press("g\r900\rv\r9{done}")
  expect strengths(screen) == ["5 on 5 power play EN"] and screen.contains("P2 10:00 → P2 9:00")
  expect strengths(scorer.press("\r\r\rh\r{clear}8{done}")) == ["5 on 5 short-handed EA"]

  even = scorer.press("p\r950\rv\r9{done}")
  expect strengths(even) == ["5 on 4 even EA"]
  expect even.contains("P2 10:00 → P2 8:00") and even.contains("P2 9:50 → P2 7:50")
}

test "a pull lasts to the buzzer, and a penalty shot is still scored on the goalie" {
  var scorer = Scorer(started_game([pull("1 0:20", :home)], [goal("1 0:00", :visitors)]))
  expect strengths(scorer.press("")) == ["5 on 6 even EN"]
  expect strengths(scorer.press("\r{clear}2\r{clear}1950{done}")) == ["5 on 5 even"]
  expect scorer.net_rows("Hawks") == ["#30 Jo 59:40 1", "Empty net 0:20 0"]
  shot = scorer.press("\r{clear}1\r{clear}10\r\r\r\r\ry\r")
  expect strengths(shot) == ["5 on 5 penalty shot"] and shot.contains("Scored on #30 Jo.")
  expect scorer.net_rows("Hawks") == ["#30 Jo 59:50 1", "Empty net 0:10 0"]
}

test "a pull in the break applies to the next period, and no further" {
  (time, goal_time, strength) = each(
    ("1 0:00", "2 0:00", "5 on 6 even EN"),
    ("2 20:00", "2 0:00", "5 on 6 even EN"),
    ("3 0:00", "4 0:00", "5 on 6 even EN"),
    ("1 0:00", "1 0:00", "5 on 5 even"),
    ("1 0:00", "3 19:59", "5 on 5 even"),
    ("3 0:00", "5 9:59", "5 on 5 even"),
  )
  var scorer = Scorer(started_game([pull(time, :home)], [goal(goal_time, :visitors)]))
  expect strengths(scorer.press("")) == [strength]
}

test "a pull before overtime makes it count as played only if it's typed as OT" {
  var scorer = Scorer(full_game())
  _ = scorer.press("2k\r2000\rh\r30\rkOT\r1000\rh\re\r")
  expect report(scorer.state.sheet).contains("P3  OT  Total")
  expect scorer.net_rows("Hawks") == ["#30 Jo 60:00 0", "Empty net 10:00 0"]
  expect scorer.net_rows("Wolves") == ["Not recorded 70:00 0"]

  _ = scorer.press("\r{clear}3\r{clear}0{done}")
  expect report(scorer.state.sheet).contains("P3  Total")
  expect scorer.net_rows("Hawks") == ["#30 Jo 60:00 0"]
  expect scorer.net_rows("Wolves") == ["Not recorded 60:00 0"]
}

test "a whistle doesn't end a pull, even after a delayed penalty" {
  given = [delayed("1 15:00", :home, 4)]
  var scorer = Scorer(started_game([pull("1 15:10", :visitors)], [goal("1 10:00", :home)], given))
  expect strengths(scorer.press("")) == ["5 on 6 even EN"]
}

test "a team whose goalie isn't recorded can pull them, and sign" {
  minors = [
    penalty("1 15:00", :home, 4),
    penalty("1 14:50", :home, 5),
    penalty("1 14:40", :home, 6),
  ]
  var scorer = Scorer(full_game([], minors))
  screen = scorer.press("k\r1430\rh\re\r")
  expect screen.contains("Then 4 runners: Hawks") and screen.contains("P1 13:00 → P1 11:00")
  expect scorer.net_rows("Hawks") == ["Empty net 14:30 0", "Not recorded 45:30 0"]
  expect scorer.net_rows("Wolves") == ["Not recorded 60:00 0"]
  scorer.expect_signatures()

  _ = scorer.press("kOT\r800\rv\r30\r")
  expect scorer.net_rows("Wolves") == ["#30 Jo 8:00 0", "Not recorded 62:00 0"]
  expect scorer.state.sheet_to_save() is none
}

test "a goal at the second of a change is scored on the goalie who came off" {
  entries: List<Text> = ["k1\r1000\rh\r31\r", "g1\r1000\rv\r9{done}", "g2\r500\rv\r9{done}"]
  var scorer = Scorer(started_game())
  for at in each([0, 1, 2], [0, 2, 1], [1, 0, 2], [1, 2, 0], [2, 0, 1], [2, 1, 0]) {
    _ = scorer.press(entries[at])
  }

  rows: List<Text> = ["#30 Jo 10:00 1", "#31 Jo 50:00 1"]
  expect scorer.net_rows("Hawks") == rows and scorer.net_rows("Wolves") == ["#30 Jo 60:00 0"]
  expect scorer.press("k1\r1000\rh\re\r").contains("already a Hawks goalie change at P1 10:00.")
  expect scorer.press("{escape}1{down.repeat(21)}d")
    .contains("#31 has to be on the Hawks roster for the goalie change at P1 10:00.")

  _ = scorer.press("2{to_bottom}{up}d")
  expect scorer.net_rows("Hawks") == ["#30 Jo 60:00 2"]
  _ = scorer.press("u")
  expect scorer.net_rows("Hawks") == rows
}

test "an overtime that a goal decided counts in full" {
  scorer = Scorer(started_game([], [goal("4 9:00", :visitors)]))
  expect scorer.net_rows("Hawks") == ["#30 Jo 70:00 1"]
}

fn net_name(net: Net) -> Text {
  if net.is_empty { return "Empty net" }
  net.goalie.map(number => "#{number} Player{number}") else "Not recorded"
}

test "the time in net and the goals against are the timekeeper's, and add up" {
  var empty_net_goals = 0, ejected = 0, idle = 0
  for seed in 0..400 {
    var rng = random.new(u64(seed))
    game = on_time(random_game(edit rng))
    keeper = timekeeper_of(game)
    text = report(Sheet(game))
    expect text.contains("GOALIES") == not game.goalie_changes.is_empty()
    if game.goalie_changes.is_empty() { continue }

    rules = game.rules
    played = 3 * rules.period_seconds + (periods_of(game) - 3) * rules.overtime_seconds
    for side in Side.all {
      seconds = keeper.restarts[..played].map(restart => net_name(restart.nets[Int(side)]))
      var beaten = List<Text>(), names = List<Text>(), rows = List<Text>()
      for index, goal in game.goals {
        if goal.side != side { beaten.push(net_name(keeper.goal_nets[index].1)) }
      }

      for change in game.goalie_changes {
        if change.side == side and change.goalie is not none {
          names.push_unique(net_name(Net { goalie: change.goalie }))
        }
      }

      for name in [Text("Empty net"), "Not recorded"] {
        if seconds.has(name) or beaten.has(name) { names.push(name) }
      }

      expect (seconds + beaten).all(name => names.has(name))
      for name in names {
        time = seconds.count(other => other == name)
        rows.push("{name} {as_minutes(time)} {beaten.count(other => other == name)}")
        if time == 0 { idle += 1 }
      }

      expect net_rows(text, game.team(side).name) == rows
      empty_net_goals += beaten.count(name => name == "Empty net")
      first_in = seconds.find_where(name => name.starts_with("#")) else continue
      if seconds[first_in..].has("Not recorded") { ejected += 1 }
    }
  }

  expect empty_net_goals > 50 and ejected > 20 and idle > 10
}
