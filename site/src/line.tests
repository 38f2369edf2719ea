// The stops on this path are 600 m apart.
const avenue = Line {
  number: "1",
  gaps: Gaps { weekday: 10, saturday: 20 },
  path: [:estacao, :relogio, :matriz, :ouvidor, :paineiras],
}

test "a line has its own gap for each day" {
  expect Day.all.map(day => avenue.gap_on(day)) == [some(10), some(20), none]
}

test "the other direction has the same stops, backward" {
  expect avenue.path_toward(:hills) == [:paineiras, :ouvidor, :matriz, :relogio, :estacao]
  expect (avenue.terminus(:sea), avenue.terminus(:hills)) == (:paineiras, :estacao)
}

test "a ride takes the time between the stops, and a minute at each that isn't skipped" {
  stretch = avenue.path[1..]
  express = Line { ..avenue, service: :express, skipped: [:matriz, :ouvidor] }
  expect avenue.minutes_along(stretch) == 3 * 3 + 3
  expect express.minutes_along(stretch) == 3 * 2 + 1
  expect Line { ..avenue, service: :minibus }.minutes_along(stretch) == 3 * 4 + 3
}

expect [1, 5, 6, 7].map(day_of_week) == [:weekday, :weekday, :saturday, :sunday]
