import random
import ./game { Penalty }
import ./rules { Rules }
import ./sheet { Sheet }
import ./tests/helpers/random_games { random_game }
import ./tests/helpers/samples { are_same_sheet }
import ./tests/helpers/timekeeper { scoreboard }

// Rule 6 lets the order of entry matter between these, and no others.
fn go_by_entry(rules: Rules, a: Penalty, b: Penalty) -> Bool {
  a.side == b.side
    and a.kind == b.kind
    and scoreboard(rules).any(shown => shown.has(a.at) and shown.has(b.at))
}

test "any event that's forgotten and entered last gives the same sheet" {
  var cancelled = 0, queued = 0, freeing = 0
  for seed in 0..150 {
    var rng = random.new(u64(seed))
    whole = Sheet(random_game(edit rng))
    for index, goal in whole.game.goals {
      var late = copy whole.game
      _ = late.goals.remove(index)
      late.goals.push(goal)
      expect are_same_sheet(Sheet(late), whole)
      if whole.timeline.situations[index].counted_against is not none { freeing += 1 }
    }

    for index, term in whole.timeline.terms {
      var late = copy whole.game
      penalty = late.penalties.remove(index)
      if late.penalties[index..].any(other => go_by_entry(late.rules, penalty, other)) { continue }
      late.penalties.push(penalty)
      expect are_same_sheet(Sheet(late), whole)
      if term.is_cancelled { cancelled += 1 }
      if term.start > term.called { queued += 1 }
    }
  }

  expect cancelled > 50 and queued > 50 and freeing > 50
}

test "a whole game can be entered in any order" (seed: u64) {
  var rng = random.new(seed)
  entered = random_game(edit rng)
  var shuffled = copy entered
  rng.shuffle(edit shuffled.goals)
  rng.shuffle(edit shuffled.penalties)
  rng.shuffle(edit shuffled.goalie_changes)

  // Those that go by the order of entry keep it, in the places that the shuffle gave them.
  var left = copy entered.penalties
  for edit penalty in shuffled.penalties {
    first = left.find_where(other => go_by_entry(entered.rules, penalty, other))
    penalty = left.remove(first else panic("each has a place"))
  }

  expect are_same_sheet(Sheet(shuffled), Sheet(entered))
}
