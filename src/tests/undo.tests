// Undo, and its warning after something that it can't take back.
import random
import /src/game { Game }
import ./helpers/keys { clear, done, down, escape, home_signs, to_bottom, up, visitors_sign }
import ./helpers/samples { full_game, game_with }
import ./helpers/scorer { Scorer }

test "the first u after a signature or l changes nothing, and the second undoes the last change" {
  keys = each("4{home_signs}", "3l")
  var scorer = Scorer(full_game())
  screen = scorer.press("2g\r1500\rv\r9{done}{keys}{each("", "2{up}1{down}")}4u")
  expect screen.contains("Hawks 0, Wolves 1")
  expect screen.contains("can't be undone. Another u undoes the last change to the game.")
  expect screen.contains("Hawks: signed by A. Hill") == keys.contains("Hill")
  expect scorer.press("u").contains("Undid the last change.") and scorer.game() == full_game()
}

test "one u takes away a goal that was entered after a signature" {
  var scorer = Scorer(full_game())
  screen = scorer.press("2g\r1500\rv\r9{done}4{home_signs}2g\r1400\rv\r9{done}4u")
  expect screen.contains("Hawks 0, Wolves 1") and screen.contains("Hawks: signed by A. Hill")
}

// Keys that move about, are refused or are thought better of, and so do nothing.
const idle_keys: [Str; 6] = [
  "1{down}\t",
  "4{to_bottom}",
  "4h\r{escape}",
  "3\r{done}",
  "2g\r100{escape}",
  "2g\r100\rh\r44{done}{escape}",
]

test "u takes back a change only if nothing else was done since, or the scorer was told" (
  seed: u64,
) {
  var rng = random.new(seed), scorer = Scorer(game_with())
  var earlier = List<Game>(), would_surprise = false
  for step in 10..40 {
    before = scorer.game()
    match rng.below(7) {
      0 | 1 => {
        changes: List<Text> = [
          "2g\r{step}\rh\r9{done}",
          "1a{step}\rJo\r{escape}",
          "3\r\r{clear}{step}:01{done}",
        ]
        _ = scorer.press(changes[rng.below(changes.size)])
        earlier.push(before)
        would_surprise = false
      }
      2 => {
        _ = scorer.press(["4{home_signs}", "4{visitors_sign}", "3l"][rng.below(3)])
        would_surprise = true
      }
      3 | 4 => _ = scorer.press(idle_keys[rng.below(idle_keys.size)])
      else => {
        screen = scorer.press("u")
        expect scorer.game() == if would_surprise { before } else { earlier.pop() else before }
        expect screen.contains("can't be undone") == would_surprise
        expect screen.contains("Another u") == (would_surprise and not earlier.is_empty())
        would_surprise = false
      }
    }
  }
}
