// Forgotten events and corrected penalties, which give the same sheet as if they'd been typed
// right.
import random
import server/scenarios { read_file }
import /src/game { Game, Penalty, Side }
import /src/main { on_machine }
import /src/report { report }
import /src/rules { Rules }
import /src/sheet { Sheet }
import ./helpers/keys { both_sign, clear, done, down, penalty_keys, select, up }
import ./helpers/machine { open, press, quit, screen, write_draft }
import ./helpers/random_games { accepted, random_game }
import ./helpers/reading { strengths, words_of }
import ./helpers/samples { are_same_sheet, delayed, full_game, game_with, goal, penalty }
import ./helpers/scorer { Scorer }
import ./helpers/timekeeper { scoreboard }

test "a forgotten penalty relabels a later goal" {
  var scorer = Scorer(game_with([goal("2 19:30", :visitors)]))
  screen = words_of(scorer.press("p1\r30\rh\r4{done}"))
  expect screen.contains("5 on 4 power play") and screen.contains("P1 0:30 → P2 19:30 goal")
  expect screen.contains("That comes before 1 other event")
  expect scorer.press("d").contains("5 on 5 even")
}

test "the order in which events are entered makes no difference" (seed: u64) {
  on_time = game_with(
    [
      goal("1 14:00", :visitors),
      goal("1 0:10", :home),
      goal("2 19:30", :home),
      goal("4 9:00", :home),
    ],
    [
      penalty("1 15:00", :home, 1, :major),
      penalty("1 15:00", :home, 1),
      penalty("1 14:40", :home, 2),
      penalty("1 14:20", :home, 3),
      penalty("1 1:00", :visitors, 3, :major),
      penalty("3 0:30", :visitors, 4),
    ],
  )

  var rng = random.new(seed), late = copy on_time
  rng.shuffle(edit late.goals)
  rng.shuffle(edit late.penalties)
  expect are_same_sheet(Sheet(late), Sheet(on_time)) and Sheet(late).game == on_time
}

test "matching penalties give the same sheet, whichever team's was forgotten" {
  home = penalty("1 9:00", :home, 1)
  visitor = penalty("1 9:00", :visitors, 2)
  expect are_same_sheet(
    Sheet(game_with([], [visitor, home])),
    Sheet(game_with([], [home, visitor])),
  )
}

// The order of entry may matter between these, and no others.
fn go_by_entry(rules: Rules, a: Penalty, b: Penalty) -> Bool {
  a.side == b.side
    and a.kind == b.kind
    and scoreboard(rules).any(shown => shown.has(a.at) and shown.has(b.at))
}

test "any event that's forgotten and entered last gives the same sheet" {
  var cancelled = 0, queued = 0, freeing = 0
  for seed in 0..150 {
    var rng = random.new(u64(seed))
    whole = Sheet(random_game(edit rng))
    for index, goal in whole.game.goals {
      var late = copy whole.game
      _ = late.goals.remove(index)
      late.goals.push(goal)
      expect are_same_sheet(Sheet(late), whole)
      if whole.timeline.situations[index].counted_against is not none { freeing += 1 }
    }

    for index, term in whole.timeline.terms {
      var late = copy whole.game
      penalty = late.penalties.remove(index)
      if late.penalties[index..].any(other => go_by_entry(late.rules, penalty, other)) { continue }
      late.penalties.push(penalty)
      expect are_same_sheet(Sheet(late), whole)
      if term.is_cancelled { cancelled += 1 }
      if term.start > term.called { queued += 1 }
    }
  }

  expect cancelled > 50 and queued > 50 and freeing > 50
}

test "a whole game can be entered in any order" (seed: u64) {
  var rng = random.new(seed)
  game = random_game(edit rng)
  var shuffled = copy game
  rng.shuffle(edit shuffled.goals)
  rng.shuffle(edit shuffled.penalties)
  rng.shuffle(edit shuffled.goalie_changes)

  // Those that go by the order of entry keep it, in the places that the shuffle gave them.
  var left = copy game.penalties
  for edit penalty in shuffled.penalties {
    first = left.find_where(other => go_by_entry(game.rules, penalty, other))
    penalty = left.remove(first else panic("each has a place"))
  }

  expect are_same_sheet(Sheet(shuffled), Sheet(game))
}

test "a penalty whose kind is corrected keeps its place" {
  var scorer = Scorer(full_game())
  _ = scorer.press("2p\r1500\rh\r4{done}av\r3{done}ah\r5\rj{done}")
  _ = scorer.press("\r{down.repeat(4)}m{done}g\r1430\rv\r9{done}")
  expect scorer.penalty_rows() == [
    "Hawks Minor #4 P1 15:00 → P1 13:00 cancelled",
    "Hawks Minor #5 P1 15:00 → P1 14:30 goal",
    "Wolves Minor #3 P1 15:00 → P1 13:00 cancelled",
  ]

  expect strengths(scorer.press("g\r1400\rh\r5{done}")) == ["5 on 4 power play", "5 on 5 even"]
}

test "a penalty that's edited to be just like a later one stays selected, and can be typed back" {
  game = full_game([], [4, 5, 6].map(number => penalty("1 15:00", :home, number)))
  var scorer = Scorer(game)
  _ = scorer.press("{up}{up}\r\r\r\r{clear}6{done}\r\r\r\r{clear}4{done}")
  expect scorer.game() == game
}

test "a penalty whose time is corrected keeps its place, even after reopening" with scenarios {
  on_machine(() => {
    write_draft(full_game())
    first = open("game")
    press(first, "2p\r1500\rh\r4\r\r\r\ry\rp\r1600\rh\r5\r\r\r\ry\r", "Minor #5")
    quit(first)

    second = open("game")
    press(second, "{select(0)}\r\r{clear}1500{done}g\r1500\rv\r9{done}", "wiped out")
    expect words_of(screen(second)).contains("Minor #4 wiped out")
    expect words_of(screen(second)).contains("Minor #5 P1 15:00 → P1 13:00")
    press(second, both_sign, "saved as sheet.txt")
    press(second, "{select(1)}\r\r{clear}1400{done}", "P1 14:00 → P1 12:00")
    press(second, "\r\r{clear}1500{done}", "P1 15:00 → P1 13:00")
    expect words_of(screen(second)).contains("Minor #4 wiped out")
    press(second, "4", "Signed by both coaches, and saved as sheet.txt.")
    quit(second)
  })
}

// There are few enough of these that they often share a stoppage, and are sometimes just alike.
fn look_alike_penalty(edit rng: random.Rng) -> Penalty {
  time = ["1 15:00", "1 15:00", "1 0:00", "2 20:00"][rng.below(4)]
  side: Side = if rng.below(4) == 0 { :visitors } else { :home }
  delayed(time, side, 1 + rng.below(3), if rng.below(4) == 0 { :major } else { :minor })
}

// The keys that select the game's penalty with this index, where they're listed as entered.
fn select_entry(game: Game, index: Size) -> Text {
  given = game.penalties[index]
  made = Sheet(game)
  rows = made.events().filter(event => event is :penalty(at) and made.game.penalties[at] == given)
  row = made.events().find(rows[game.penalties[..index].count(other => other == given)])
  select(row else panic("it's listed"))
}

test "whatever is corrected, deleted or undone, the sheet is that of the entries typed right"
    with scenarios {
  on_machine(() => {
    var rng = random.new(u64(each(0..20))), earlier = List<Game>()
    var right = full_game([goal("1 15:00", :visitors), goal("1 0:00", :visitors)])
    write_draft(right)
    var program = open("game")
    for _ in 0..25 {
      given = look_alike_penalty(edit rng)
      index = rng.below(max(right.penalties.size, 1))
      typed = penalty_keys(right, given)
      var changed = copy right, keys = Text()
      match rng.below(10) {
        0..=3 if not right.penalties.is_empty() => {
          changed.penalties[index] = given
          keys = "{select_entry(right, index)}\r{typed}"
        }
        4 if not right.penalties.is_empty() => {
          _ = changed.penalties.remove(index)
          keys = "{select_entry(right, index)}d"
        }
        5 => {
          right = earlier.pop() else continue
          program.type_text("u")
          continue
        }
        6 => {
          quit(program)
          program = open("game")
          earlier.clear()
        }
        else => {
          changed.penalties.push(given)
          keys = "2p{typed}"
        }
      }

      if changed == right or accepted(changed) is none { continue }
      program.type_text(keys)
      earlier.push(replace(edit right, changed))
    }

    press(program, both_sign, "saved as sheet.txt")
    quit(program)
    expect read_file("game/sheet.txt") is some(saved) and saved.starts_with(report(Sheet(right)))
  })
}
