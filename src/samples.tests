// Short ways to write events in a test.
import ./clock { ClockTime }
import ./game { Goal, Number, Penalty, Side }
import ./rules { Kind }

// Reads a time such as "2 14:05".
pub fn at(text: Str) -> ClockTime {
  parts = text.replace(":", " ").words().map(word => word.to_int() else panic("not a number"))
  ClockTime { period: parts[0], reading: parts[1] * 60 + parts[2] }
}

pub fn penalty(time: Str, side: Side, number: Number, kind: Kind = :minor) -> Penalty {
  Penalty { at: at(time), side, offender: number, served_by: number, kind }
}

pub fn goal(time: Str, side: Side, scorer: Number = 9) -> Goal {
  Goal { at: at(time), side, scorer }
}
