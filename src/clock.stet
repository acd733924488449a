// Times on the scoreboard, and the seconds of play that they stand for.
//
// Penalties are timed in seconds of play since the opening face-off. That count doesn't restart
// with each period, which is how unserved time carries over.
import ./rules { Rules, Seconds }

// The periods after the league's last one are overtime.
pub type Period = Int where 1 <= it <= 99

// A time as the scorer read it from the scoreboard.
pub data ClockTime { period: Period, reading: Seconds }

pub fn period_length(rules: Rules, period: Period) -> Seconds {
  if period <= rules.periods { rules.period_seconds } else { rules.overtime_seconds }
}

// The seconds of play before this period.
pub fn period_start(rules: Rules, period: Period) -> Int {
  regular = min(period - 1, rules.periods)
  regular * rules.period_seconds + (period - 1 - regular) * rules.overtime_seconds
}

pub fn period_end(rules: Rules, period: Period) -> Int {
  period_start(rules, period) + period_length(rules, period)
}

// Whether the scoreboard can show this time under these rules.
pub fn ClockTime.exists(self, rules: Rules) -> Bool {
  length = period_length(rules, @period)
  length > 0 and @reading <= length
}

// The seconds of play since the opening face-off.
pub fn ClockTime.second(self, rules: Rules) -> Int {
  match rules.clock {
    :down => period_end(rules, @period) - @reading
    :up => period_start(rules, @period) + @reading
  }
}

// The second at which play next stops for the end of a period. From a break, that's the end of the
// period that follows.
pub fn next_buzzer(rules: Rules, time: ClockTime) -> Int {
  spec is_at_buzzer = time.second(rules) == period_end(rules, time.period)
  claim is_at_buzzer or result == period_end(rules, time.period)
  claim if is_at_buzzer and time.period < 99 { result == period_end(rules, time.period + 1) }

  end = period_end(rules, time.period)
  if time.second(rules) != end { return end }
  end + if time.period < rules.periods { rules.period_seconds } else { rules.overtime_seconds }
}

// What the scoreboard shows after this many seconds of play, or none if that's after `last` ends.
// The second that two periods share belongs to the earlier one.
pub fn time_at(rules: Rules, second: Size, last: Period) -> ClockTime? {
  claim (result is none) == (second > period_end(rules, last))
  claim if result is some(time) { time.exists(rules) and time.second(rules) == second }

  for period in 1..=last {
    invariant period == 1 or second > period_start(rules, period)

    if second <= period_end(rules, period) {
      reading = match rules.clock {
        :down => period_end(rules, period) - second
        :up => second - period_start(rules, period)
      }

      return ClockTime { period, reading }
    }
  }

  none
}

// No second is lost or gained at a break: the buzzer and the next face-off are the same second.
pub proof fn periods_join(rules: Rules, buzzer: ClockTime, face_off: ClockTime) {
  require face_off.period == buzzer.period + 1
  require match rules.clock {
    :down => buzzer.reading == 0 and face_off.reading == period_length(rules, face_off.period)
    :up => buzzer.reading == period_length(rules, buzzer.period) and face_off.reading == 0
  }

  claim face_off.second(rules) == buzzer.second(rules)
  claim period_start(rules, face_off.period) == period_end(rules, buzzer.period)
}

// Within a period, each tick of the scoreboard is one second of play.
pub proof fn ticks_are_seconds(rules: Rules, earlier: ClockTime, later: ClockTime) {
  require later.period == earlier.period
  require later.reading == earlier.reading + if rules.clock is :up { 1 } else { -1 }

  claim later.second(rules) == earlier.second(rules) + 1
}

pub fn minutes_text(seconds: Int) -> Text { "{seconds / 60}:{(seconds % 60).zero_pad(2)}" }

// Reads "12:34", or the same digits with no colon, as in "1234", "734" or "45".
pub fn parse_reading(text: Str) -> Seconds? {
  (before, after) = text.cut(':')
  if after is some(seconds) and seconds.size != 2 { return none }
  digits = try "{before}{after else ""}".parse_digits(10)
  if digits > 9959 or digits % 100 >= 60 { return none }
  Int(digits / 100 * 60 + digits % 100)
}

// Reads a period's number, or a name that `period_name` gives.
pub fn parse_period(rules: Rules, text: Str) -> Period? {
  name = text.upper_ascii()
  if name.strip_prefix("OT") is some(count) {
    overtime = if count.is_empty() { 1 } else { try Period.of(try count.parse_digits(10)) }
    return Period.of(rules.periods + overtime)
  }

  // Overtime has to be asked for by name, so that a slip of the finger doesn't begin one.
  period = try Period.of(try name.trim_prefix("P").parse_digits(10))
  if period <= rules.periods { period } else { none }
}

pub fn period_name(rules: Rules, period: Period) -> Text {
  overtime = period - rules.periods
  if overtime <= 0 { "P{period}" } else if overtime == 1 { "OT" } else { "OT{overtime}" }
}

pub fn ClockTime.text(self, rules: Rules) -> Text {
  "{period_name(rules, @period)} {minutes_text(@reading)}"
}
