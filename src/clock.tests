expect ClockTime { period: 1, reading: 1200 }.second(Rules {}) == 0
expect ClockTime { period: 2, reading: 1199 }.second(Rules {}) == 1201
expect ClockTime { period: 2, reading: 1 }.second(Rules { clock: :up }) == 1201
expect ClockTime { period: 5, reading: 590 }.second(Rules {}) == 3600 + 600 + 10

expect not ClockTime { period: 1, reading: 1201 }.exists(Rules {})
expect not ClockTime { period: 4, reading: 601 }.exists(Rules {})
expect not ClockTime { period: 4, reading: 0 }.exists(Rules { overtime_seconds: 0 })

fn shown(rules: Rules, second: Size) -> Text {
  time = time_at(rules, second, 5) else return "over"
  time.text(rules)
}

test "a second of play is shown as the scoreboard would show it" {
  expect shown(Rules {}, 0) == "P1 20:00"
  expect shown(Rules {}, 1200) == "P1 0:00"
  expect shown(Rules {}, 1201) == "P2 19:59"
  expect shown(Rules { clock: :up }, 1201) == "P2 0:01"
  expect shown(Rules {}, 3605) == "OT 9:55"
  expect shown(Rules {}, 4800) == "OT2 0:00"
  expect shown(Rules {}, 4801) == "over"
  expect shown(Rules { overtime_seconds: 0 }, 3601) == "over"
}

test "a reading can be typed with or without its colon" {
  expect parse_reading(each("12:34", "1234")) == 754
    and parse_reading(each("0:45", ":45", "45")) == 45
  expect parse_reading(each("", ":", "1:5", "1:60", "75", "-1:00", "100:00", "1:2:3", "45.3"))
    is none
}

test "a period that's out of range isn't read" {
  expect parse_period(Rules {}, "2") == 2 and parse_period(Rules {}, "ot") == 4
  expect parse_period(Rules {}, each("", "0", "4", "OT0", "OT97", "second")) is none
}

test "a time reads back as it's shown" (rules: Rules, time: ClockTime) {
  expect parse_reading(minutes_text(time.reading)) == time.reading
  expect parse_period(rules, period_name(rules, time.period)) == time.period
}
