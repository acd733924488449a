// Matching penalties that are entered or deleted together, as one change.
import random
import server/scenarios { read_file, wait, write_file }
import /src/game { Game, Penalty, Side }
import /src/main { on_machine }
import /src/rules { Kind }
import /src/sheet { Sheet }
import /src/storage
import ./helpers/keys {
  backspace, clear, done, down, escape, go_on, match_keys, penalty_keys, to_top,
}
import ./helpers/machine { open, press }
import ./helpers/random_games {
  accepted, random_game, random_penalty, random_side, timekeeper_of, with_more,
}
import ./helpers/reading { strengths, words_of }
import ./helpers/samples { bench_penalty, full_game, game_with, goal, penalty, verdict }
import ./helpers/scorer { Scorer }
import ./helpers/timekeeper { Timekeeper, scoreboard }

test "two players who are sitting out can take matching minors, though neither could alone" {
  misconducts = Side.all.map(side => penalty("1 15:00", side, 4, :misconduct))
  minors = Side.all.map(side => penalty("1 14:00", side, 4))
  expect verdict(game_with([], misconducts + minors)) == "ok"
  expect verdict(game_with([], misconducts + [minors[each(0, 1)]])) != "ok"
}

test "matching majors for two players who are sitting out are entered and deleted together" {
  var scorer = Scorer(full_game([], Side.all.map(side => penalty("1 15:00", side, 4, :misconduct))))
  refused = scorer.press("p\r1400\rh\r4\rj{done}")
  expect refused.contains("Hawks #4 is off for the misconduct at P1 15:00")
  expect refused.contains("Ctrl-O goes on to a matching major for Wolves")

  _ = scorer.press("{go_on}4{done}")
  expect scorer.penalty_rows()[2..]
    == ["Hawks Major #4 P1 5:00 → P1 0:00 cancelled", "Wolves Major #4 P1 5:00 → P1 0:00 cancelled"]

  offer = scorer.press("d")
  expect offer.contains("Delete both") and offer.contains("Its match is the major to Hawks #4 Jo.")
}

// Hawks #4 is freed by a goal and then scores, which either minor of `forgotten_pair` would undo.
fn freed_scorer_game(more: [Penalty] = []) -> Game {
  goals = [goal("1 15:00", :visitors), goal("1 14:30", :home, 4)]
  full_game(goals, more + [penalty("1 15:30", :home, 4)])
}

fn forgotten_pair() -> List<Penalty> {
  [penalty("1 16:00", :home, 5), penalty("1 16:00", :visitors, 3)]
}

test "a pair of matching minors is inserted as one change, though each is refused alone" {
  (first, second, other_team) = each(("h\r5", "3", "Wolves"), ("v\r3", "5", "Hawks"))
  var scorer = Scorer(freed_scorer_game())
  refused = scorer.press("p\r1600\r{first}{done}")
  expect refused.contains("Hawks #4 can't be credited with the goal at P1 14:30")
  expect refused.contains("Ctrl-O goes on to a matching minor for {other_team}")

  _ = scorer.press(go_on)
  expect scorer.game() == freed_scorer_game()
  expect strengths(scorer.press("{second}{done}")) == ["5 on 4 power play", "5 on 5 even"]
  expect scorer.penalty_rows() == [
    "Hawks Minor #5 P1 16:00 → P1 14:00 cancelled",
    "Wolves Minor #3 P1 16:00 → P1 14:00 cancelled",
    "Hawks Minor #4 P1 15:30 → P1 15:00 goal",
  ]

  _ = scorer.press("u")
  expect scorer.game() == freed_scorer_game()
}

test "a pair that would put a scorer in the box is refused, and closing its form enters neither" {
  (first, second) = each(("h\r5", "9"), ("v\r9", "5"))
  var scorer = Scorer(freed_scorer_game())
  expect scorer.press("p\r1600\r{first}{done}{go_on}{second}{done}")
    .contains("Wolves #9 can't be credited with the goal at P1 15:00")
  expect scorer.press("{escape}u").contains("There's nothing to undo.")
  expect scorer.game() == freed_scorer_game()
}

test "a match is offered only for a new minor or major that another event refuses, as it's typed" {
  var scorer = Scorer(freed_scorer_game([penalty("1 9:00", :home, 5)]))
  (keys, problem) = each(
    ("p\r1600\rh\r44{done}", "has to be on the Hawks roster"),
    ("p\r2100\rh\r5{done}", "has no room"),
    ("p\r1600\rv\r9\rc{done}", "can't be credited"),
    ("\r\r{clear}1600{done}", "can't be credited"),
    ("p\r1600\rh\r5{done}\r\r\r{clear}6", "can't be credited"),
  )

  screen = scorer.press(keys)
  expect screen.contains(problem) and not screen.contains("Ctrl-O")
  expect scorer.press(go_on) == screen
}

test "the offer of a match comes back if the form is typed back, and names a bench penalty" {
  var scorer = Scorer(freed_scorer_game())
  expect not scorer.press("p\r1600\rh\rb\r\r\r7{done}{down.repeat(6)}7").contains("Ctrl-O")
  expect scorer.press(backspace).contains("Ctrl-O")
  expect scorer.press(go_on).contains("It's entered together with the minor to the Hawks bench.")
}

test "a pair's second form names both players, and a goalie there needs a teammate" {
  var scorer = Scorer(freed_scorer_game())
  screen = words_of(scorer.press("k\r2000\rv\r30\rp\r1600\rh\r5{done}{go_on}30"))
  expect screen.contains("Matching minor at P1 16:00 for Wolves")
    and screen.contains("Player 30 Jo")
  expect screen.contains("It's entered together with the minor to Hawks #5 Jo.")
  expect scorer.press(done).contains("› Served by")
  _ = scorer.press("7{done}")
  expect scorer.game().penalties[1] == Penalty { ..penalty("1 16:00", :visitors, 30), served_by: 7 }
}

test "a change that would leave a bench minor with no server names it, and may be half of a pair" {
  bench = Penalty { ..bench_penalty("1 15:00", :home, none), is_delayed: true }
  var scorer = Scorer(full_game([goal("1 15:00", :visitors)], [bench]))
  screen = scorer.press("p\r1600\rh\r5{done}")
  expect words_of(screen.replace("│", "")).contains(
    `Somebody has to serve the Hawks minor at P1 15:00, so fill in its "Served by" first.`
  )
  expect scorer.press("{go_on}b{done}").contains("Served by: type a number")
  _ = scorer.press("3{done}")
  expect scorer.penalty_rows().last() == "Hawks Minor bench wiped out"
  expect scorer.game().penalties.size == 3
}

test "half of a pair is never in the draft, however the program ends" with scenarios {
  on_machine(() => {
    goals = [goal("1 15:00", :visitors), goal("1 14:30", :home, 4)]
    draft = storage.draft_text(full_game(goals, [penalty("1 15:30", :home, 4)]))
    write_file("game/draft.json", draft)
    program = open("game")
    press(program, "p\r1600\rh\r5{done}{go_on}3", "Matching minor")
    wait(1s)
    program.signal(each(:hup, :term, :kill))
    expect program.wait_for_exit(2s) is not none and read_file("game/draft.json") == draft
  })
}

// A minor or major for one team, and then one like it for the other.
fn random_pair(edit rng: random.Rng, game: Game) -> List<Penalty> {
  times = scoreboard(game.rules).flat_map(shown => shown)
  at = times[rng.below(times.size)]
  kind: Kind = if rng.below(2) == 0 { :minor } else { :major }
  first = random_side(edit rng)
  [first, first.other()].map(side => Penalty { ..random_penalty(edit rng, at), side, kind })
}

test "a pair whose first half is refused is entered whole if the game is then valid, or not at all" {
  set_time_limit(120s)
  var inserted = 0, refused = 0
  for seed in 0..100 {
    var rng = random.new(u64(seed))
    game = random_game(edit rng)
    before = Sheet(game)
    for _ in 0..30 {
      pair = random_pair(edit rng, game)
      if accepted(with_more(game, pair[..1])) is not none { continue }
      whole = accepted(with_more(game, pair))
      if whole is none and rng.below(20) > 0 { continue }

      var scorer = Scorer(game)
      _ = scorer.press("2p{penalty_keys(game, pair[0])}{go_on}")
      expect scorer.state.sheet == before
      _ = scorer.press(match_keys(pair[1]))
      expect scorer.state.sheet == (whole else before)
      expect (scorer.state.dialog is none) == (whole is not none)
      _ = scorer.press("{escape}u")
      expect scorer.state.sheet == before
      if whole is none { refused += 1 } else { inserted += 1 }
    }
  }

  expect inserted > 20 and refused > 20
}

test "a cancelled minor that can be deleted alone is" {
  var scorer = Scorer(full_game([], forgotten_pair()))
  expect scorer.press("d").contains("Deleted the event at P1 16:00.")
  expect scorer.game().penalties == forgotten_pair()[..1]
}

test "a minor that can be deleted only with its match offers to delete both" {
  (row, other) = each((0, "Wolves #3 Jo"), (1, "Hawks #5 Jo"))
  game = freed_scorer_game(forgotten_pair())
  var scorer = Scorer(game)
  offer = scorer.press("{to_top}{down.repeat(row)}d")
  expect offer.contains("Delete both") and offer.contains("Its match is the minor to {other}.")
  _ = scorer.press(each(escape, "\r", "n\r"))
  expect scorer.state.dialog is none and scorer.game() == game

  _ = scorer.press("dy\r")
  expect scorer.game() == freed_scorer_game()
  _ = scorer.press("u")
  expect scorer.game() == game
}

// The cancelled penalties of one team that are like this one, by their indexes.
fn cancelled_like(keeper: Timekeeper, index: Size, side: Side) -> List<Int> {
  given = keeper.watches[index].penalty
  List.filled_by(keeper.watches.size, at => at).filter(at => {
    other = keeper.watches[at].penalty
    keeper.watches[at].is_cancelled
      and (other.side, other.kind) == (side, given.kind)
      and other.at.second(keeper.rules) == given.at.second(keeper.rules)
  })
}

test "a cancelled penalty is deleted alone if it can be, and otherwise with its match" {
  set_time_limit(120s)
  var alone = 0, together = 0
  for seed in 0..100 {
    var rng = random.new(u64(seed))
    var game = random_game(edit rng)
    for _ in 0..30 {
      game = accepted(with_more(game, random_pair(edit rng, game)))?.game else game
    }

    made = Sheet(game)
    keeper = timekeeper_of(game)
    for index, watch in keeper.watches {
      side = watch.penalty.side
      rank = cancelled_like(keeper, index, side).find(index) else continue
      other = cancelled_like(keeper, index, side.other())[rank]
      var without_one = copy made.game, without_both = copy made.game
      _ = without_one.penalties.remove(index)
      for at in [max(index, other), min(index, other)] { _ = without_both.penalties.remove(at) }
      is_alone = accepted(without_one) is not none
      is_together = not is_alone and accepted(without_both) is not none
      if is_alone and rng.below(20) > 0 { continue }

      var scorer = Scorer(game)
      scorer.state.event_row = made.events().find(:penalty(index)) else panic("it's listed")
      expect scorer.press("d").contains("Delete both") == is_together
      expect scorer.game() == if is_alone { without_one } else { made.game }
      if is_together {
        _ = scorer.press("y\r")
        expect scorer.game() == without_both
      }

      _ = scorer.press("u")
      expect scorer.state.sheet == made
      alone += Int(is_alone)
      together += Int(is_together)
    }
  }

  expect alone > 20 and together > 20
}
