// What the scorer enters. Nothing here is worked out, or checked against the rest.
import ./clock { ClockTime }
import ./rules { Kind }

pub type Side = home | visitors

pub fn Side.other(self) -> Side {
  if self is :home { :visitors } else { :home }
}

// The number on a player's sweater.
pub type Number = Int where 0 <= it <= 99

pub type Line = Text
  where it.char_list().all(char => not char.is_unsafe_to_print()), "can't have control characters"

pub type Assists = List<Number> where it.size <= 2

pub data Goal {
  at: ClockTime,
  side: Side,
  scorer: Number,
  assists: Assists = [],
  is_penalty_shot: Bool = false,
}

pub data Penalty {
  at: ClockTime,
  side: Side,
  offender: Number?,  // This is none for a bench penalty.
  served_by: Number,
  kind: Kind,
  offence: Line = "",
}
