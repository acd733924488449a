// Starts, releases and time carried over, as the boxes and the sheet show them. The replay's own
// examples are in penalty_box.tests.
import random
import /src/clock { ClockTime }
import /src/game { Game, Goal, Penalty, Side }
import /src/report { report }
import /src/rules { Kind, Rules }
import /src/sheet { Sheet }
import ./helpers/keys { up }
import ./helpers/random_games { period_names, periods_of, random_game, timekeeper_of }
import ./helpers/reading { as_minutes, box_of, section_of, words_of }
import ./helpers/samples { at, full_game, game_with, goal, penalty }
import ./helpers/scorer { Scorer }
import ./helpers/timekeeper { Timekeeper, scoreboard }

test "a goal at the second when a minor runs out doesn't move the misconduct behind it" {
  penalties = [
    penalty("1 15:00", :home, 4),
    penalty("1 15:00", :home, 4, :misconduct),
    Penalty { ..penalty("1 13:00", :home, 4), served_by: each(5, 4) },
  ]

  goals: List<Goal> = each([], [goal("1 13:00", :visitors)])
  misconduct = Sheet(game_with(goals, penalties)).timeline.terms[1]
  expect misconduct.start == at("1 11:00").second(Rules {})
  expect misconduct.end == at("1 1:00").second(Rules {})
}

test "a goal at the second when a queued minor begins ends it" {
  minor = penalty("1 15:00", :home, 4)
  second = Sheet(game_with([goal("1 13:00", :visitors)], [minor, minor])).timeline.terms[1]
  expect second.start == second.end and second.ended_by == 0
}

test "a penalty gives up its place in the queue only while its player owes an earlier one" {
  var passed = 0
  for seed in 0..300 {
    var rng = random.new(u64(seed))
    terms = Sheet(random_game(edit rng)).timeline.terms
    for side in Side.all {
      queue = terms.filter(term => term.penalty.side == side and term.shortens_team())
      for index, term in queue {
        for later in queue[index + 1..].filter(other => other.start < term.start) {
          passed += 1
          expect queue[..index].any(
            own => own.penalty.served_by == term.penalty.served_by and own.end >= later.start
          )
        }
      }
    }
  }

  expect passed > 20
}

test "at every second, the runners and the time left are the timekeeper's" {
  var fewest = 0
  for seed in 0..300 {
    var rng = random.new(u64(seed))
    game = random_game(edit rng)
    made = Sheet(game)
    for second, restart in timekeeper_of(game).restarts {
      for side in Side.all {
        runners = made.runners_at(side, second)
        expect runners == restart.runners[Int(side)]
        expect game.rules.fewest_runners <= runners <= game.rules.runners
        if runners == game.rules.fewest_runners { fewest += 1 }

        unserved = made.unserved_at(side, second)
        watches = restart.watches.filter(watch => watch.is_owed_by(side))
        expect unserved.map(term => (term.penalty, term.time_left(game.rules, second)))
          == watches.map(watch => (watch.penalty, watch.left))

        // The harm that the queue mustn't do: a full floor for a team that owes a runner.
        if unserved.any(term => term.shortens_team()) { expect runners < game.rules.runners }
      }
    }
  }

  expect fewest > 500
}

test "the box shows who is serving and who is waiting" {
  var scorer = Scorer(
    game_with(
      [],
      [penalty("1 1:00", :home, 1), penalty("1 0:50", :home, 2), penalty("1 0:20", :home, 3)],
    )
  )
  screen = words_of(scorer.press(""))
  expect screen.contains("Then 3 runners: Hawks") and screen.contains("Then 5 runners: Wolves")
  expect screen.contains("#1 Minor 1:20 out P2 19:00")
    and screen.contains("#3 Minor waits out P2 17:00")
}

test "a crowded box lists the minor, and says how many more there are" {
  misconducts = List.filled_by(8, index => penalty("1 15:00", :home, index + 1, :misconduct))
  var scorer = Scorer(full_game([], misconducts + [penalty("1 14:00", :home, 12)]))
  rows = List.filled_by(6, index => "#{index + 1} Misconduct 9:00")
  expect box_of(scorer.press(""), :home) == rows[..5] + ["#12 Minor 2:00", "+3 more"]
  expect box_of(scorer.press("{up}d{up}d"), :home) == rows + ["#12 Minor 2:00"]
}

// What the timekeeper would list for a team as the clock starts again at this second.
fn expected_box(keeper: Timekeeper, side: Side, second: Int) -> List<Text> {
  watches = keeper.restarts[second].watches
  starts = keeper.watches.map(watch => watch.start else panic("every watch has run"))
  owed = List.filled_by(watches.size, index => index).filter(at => watches[at].is_owed_by(side))
  ranks = List.filled_by(watches.size, at => (not watches[at].costs_runner(), starts[at], at))
  var rows = List<Text>()
  for index in owed.sorted_by(at => starts[at]) {
    if owed.size > 7 and owed.count(other => ranks[other] < ranks[index]) >= 6 { continue }
    watch = watches[index]
    left: Text = if watch.start is none { "waits" } else { as_minutes(watch.left) }
    server = watch.penalty.served_by else panic("somebody owes it")
    rows.push("#{server} {watch.penalty.kind.title} {left}")
  }

  if owed.size > 7 { rows.push("+{owed.size - 6} more") }
  rows
}

// Up to twenty Hawks are sent off within five seconds.
fn crowded_game(edit rng: random.Rng) -> Game {
  kinds: List<Kind> = [:minor, :major, :misconduct, :misconduct, :misconduct]
  var game = full_game()
  game.rules = Rules {
    period_seconds: 9,
    overtime_seconds: 9,
    minor_seconds: 3,
    major_seconds: 6,
    misconduct_seconds: 9,
  }

  for number in 1..=8 + rng.below(13) {
    game.penalties.push(penalty("1 0:0{rng.below(5)}", :home, number, kinds[rng.below(5)]))
  }

  // This one may cancel a minor.
  game.penalties.push(penalty("1 0:02", :visitors, 1))
  game
}

test "after each event of a random game, the boxes on the screen are the timekeeper's" {
  var crowded = 0
  for seed in 0..40 {
    var rng = random.new(u64(seed))
    game = if seed < 20 { random_game(edit rng) } else { crowded_game(edit rng) }
    keeper = timekeeper_of(game)
    var scorer = Scorer(game)
    for event in reverse scorer.state.sheet.events() {
      second = scorer.state.sheet.second_of(event)
      restart = keeper.restarts[second]
      screen = scorer.press("")
      for side in Side.all {
        runners = restart.runners[Int(side)] + Int(restart.nets[Int(side)].is_empty)
        expect screen.contains("Then {runners} runners: {game.team(side).name}")
        expect box_of(screen, side) == expected_box(keeper, side, second)
      }

      if screen.contains(" more") { crowded += 1 }
      _ = scorer.press(up)
    }
  }

  expect crowded > 100
}

test "a release after the last period is in overtime only while the game is tied" {
  late = penalty("3 0:30", :home, 1)
  var tied = Scorer(game_with([], [late])), won = Scorer(game_with([goal("1 5:00", :home)], [late]))
  expect tied.press("").contains("P3 0:30 → OT 8:30")
  expect won.press("").contains("P3 0:30 → end +1:30")
}

fn as_shown(time: ClockTime) -> Text {
  "{period_names[time.period - 1]} {as_minutes(time.reading)}"
}

// What the sheet should call a second of play, or none if it's in a second overtime.
fn shown_at(game: Game, second: Int) -> Text? {
  seconds = scoreboard(game.rules)
  home = game.goals.count(goal => goal.side is :home)
  last = periods_of(game) + Int(2 * home == game.goals.size)
  end = seconds.find_last_where(shown => shown[0].period <= last) else panic("there's a period")
  if second <= end { return as_shown(seconds[second][0]) }
  if last > period_names.size { none } else { "end +{as_minutes(second - end)}" }
}

test "the starts and releases that the coaches sign are the timekeeper's" {
  var queued = 0, after_the_end = 0, wiped_out = 0
  for seed in 0..300 {
    var rng = random.new(u64(seed))
    game = random_game(edit rng)
    watches = timekeeper_of(game).watches
    lines = section_of(report(Sheet(game)), "PENALTIES, with the start and the release")
    rows = lines.filter(line => not line.contains(`fill in "Served by"`))
    expect rows.size == max(2 * watches.size, 1)
    expect lines.size - rows.size == watches.count(watch => watch.needs_server)
    for index, watch in watches {
      (penalty, some(start), some(end)) =
        (watch.penalty, watch.start, watch.end) else panic("every watch has stopped")
      who = penalty.offender.map(number => "#{number}") else "bench"
      call = "{as_shown(penalty.at)} {game.team(penalty.side).name} {penalty.kind.title} {who}"
      detail = rows[2 * index + 1]
      expect detail.contains("Delayed.") == (penalty.is_delayed and not watch.is_wiped_out)
      expect detail.contains("Wiped out by the goal") == watch.is_wiped_out

      // It names the offender, and then whoever else really sat.
      sitter = if watch.is_wiped_out { none } else { penalty.served_by }
      named = [penalty.offender, if sitter == penalty.offender { none } else { sitter }]
      expect detail.split('#').list()[1..].map(rest => "#{rest.cut(' ').0}")
        == named.filter_map(player => player.map(number => "#{number}"))
      if watch.is_wiped_out {
        expect rows[2 * index] == "{call} wiped out"
        wiped_out += 1
        continue
      }

      if penalty.kind is :game_misconduct {
        expect rows[2 * index] == "{call} ejected"
        continue
      }

      has_waited = not (scoreboard(game.rules).get(start)?.has(penalty.at) else false)
      from = if has_waited { shown_at(game, start) else continue } else { as_shown(penalty.at) }
      to = shown_at(game, end) else continue
      mark = if watch.needs_server { " needs a server" } else { "" }
      expect rows[2 * index] == "{call} {from} → {to}{mark}"
      if has_waited { queued += 1 }
      if to.starts_with("end") { after_the_end += 1 }
    }
  }

  expect queued > 200 and after_the_end > 100 and wiped_out > 20
}

test "the time carried over that the coaches sign is what the stopwatches show" {
  var running = 0, waiting = 0
  for seed in 0..300 {
    var rng = random.new(u64(seed)), rows = List<Text>()
    game = random_game(edit rng)
    keeper = timekeeper_of(game)
    for played in 1..periods_of(game) {
      restart = keeper.restarts[played * game.rules.period_seconds]
      for watch in Side.all.flat_map(side => restart.watches.filter(w => w.is_owed_by(side))) {
        team = game.team(watch.penalty.side).name
        number = watch.penalty.served_by else panic("somebody owes it")
        what = "{watch.penalty.kind.title} {as_minutes(watch.left)}"
        rows.push("Into {period_names[played]} {team} #{number} Player{number} {what}")
        if watch.start is none { waiting += 1 } else { running += 1 }
      }
    }

    if rows.is_empty() { rows.push("None") }
    expect section_of(report(Sheet(game)), "TIME CARRIED OVER") == rows
  }

  expect running > 300 and waiting > 100
}
