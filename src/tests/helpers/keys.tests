// The keys that the tests type.
import /src/clock
import /src/game { Game, Penalty }
import ./reading { as_minutes }

pub const escape = "\x1b"
pub const backspace = "\x7f"
pub const up = "\x1b[A"
pub const down = "\x1b[B"
pub const page_down = "\x1b[6~"
pub const to_top = "\x1b[H"     // Home
pub const to_bottom = "\x1b[F"  // End
pub const clear = "\x15"        // Ctrl-U
pub const done = "\x13"         // Ctrl-S
pub const go_on = "\x0f"        // Ctrl-O
pub const interrupt = "\x03"    // Ctrl-C

// On the Rosters page, these give the home team #4 Dean, and the visitors #9 Ike.
pub const add_players = "a4\rDean\r{escape}\ta9\rIke\r{escape}"

// The visitors' #9 scores at 14:00.
pub const add_goal = "2g\r1400\rv\r9{done}"

// These are typed on the Review page.
pub const home_signs = "hA. Hill\r"

pub const visitors_sign = "vB. Jacobs\r"

// This goes to that page first.
pub const both_sign = "4{home_signs}{visitors_sign}"

// The keys that select this row of the Game page.
pub fn select(row: Size) -> Text { "2{to_top}{down.repeat(row)}" }

// The keys that name a server for the selected penalty.
pub fn served_by(number: Int) -> Text { "\r{down.repeat(6)}{clear}{number}{done}" }

// The keys that fill in a penalty's form, over whatever it has, and finish it.
pub fn penalty_keys(game: Game, given: Penalty) -> Text {
  answers: List<Text> = [
    clear + clock.period_name(game.rules, given.at.period),
    clear + as_minutes(given.at.reading),
    if given.side is :home { "h" } else { "v" },
    offender_keys(given),
    ["j", "m", "c", "g"][Int(given.kind)],
  ]

  "{answers.join("\r")}\r{detail_keys(given)}"
}

// The same for the second of a pair, whose form doesn't ask for the time, the team or the kind.
pub fn match_keys(given: Penalty) -> Text { "{offender_keys(given)}\r{detail_keys(given)}" }

fn offender_keys(given: Penalty) -> Text {
  clear + (given.offender.map(number => "{number}") else "b")
}

fn detail_keys(given: Penalty) -> Text {
  stand_in = if given.offender == given.served_by { none } else { given.served_by }
  server = stand_in.map(number => "{number}") else ""
  "{clear}{given.offence}\r{clear}{server}\r{if given.is_delayed { "y" } else { "n" }}\r"
}
