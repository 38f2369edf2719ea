import ./sample_lines { line_along }

// The stops on this path are 600 m apart.
const avenue = line_along([:estacao, :relogio, :matriz, :ouvidor, :paineiras])

fn listed(rides: [Ride]) -> List<Text> {
  rides.map(ride => "{ride.number} {ride.heading.next.label} {ride.riding}")
}

test "the ride is timed from her stop to the square, with its heading and that day's gap" {
  heading = Heading { direction: :hills, next: :matriz }
  expect reach_back(avenue, :hills, :saturday, :ouvidor)
    == :arrives(Ride { number: "1", heading, gap: 30, riding: 8, stop: :relogio, walking: 0 })
}

test "the heading may be a stop that the bus drives past, or the square itself" {
  express = Line { ..avenue, service: :express, skipped: [:matriz, :ouvidor] }
  expect listed(card_back([express], :weekday, :paineiras).flagged) == ["1 Ouvidor 7"]
  expect listed(card_back([avenue], :weekday, :estacao).flagged) == ["1 Praça do Relógio 4"]
}

test "a bus that doesn't qualify gets the first reason that applies" {
  express = Line { ..avenue, skipped: [:ouvidor] }
  expect reach_back(express, :sea, :sunday, each(Stop.orla, Stop.ouvidor)) == :misses(:not_today)
  expect reach_back(express, :sea, :weekday, :orla) == :misses(:never_passes(:orla))
  expect reach_back(express, :sea, :weekday, :ouvidor) == :misses(:drives_past(:ouvidor))
  expect reach_back(express, :sea, :weekday, :matriz) == :misses(:wrong_way)
}

test "a bus that drives past the square, or never goes there, doesn't qualify" {
  lines = [Line { ..avenue, skipped: [:relogio] }, line_along([:matriz, :ouvidor]), line_along([])]
  expect card_back(lines, :weekday, :ouvidor).rides() == []
}

test "a circular line qualifies both ways where it begins, and doesn't carry her through there" {
  circle = line_along([:ouvidor, :bosque, :rosario, :relogio, :matriz, :ouvidor])
  card = card_back([circle], :weekday, :ouvidor)
  expect listed(card.flagged) == ["1 Matriz 8", "1 Bosque 12"]
  expect card.flagged.all(ride => ride.gap == 10)
  expect listed(card_back([circle], :weekday, :bosque).rides()) == ["1 Rosário 8"]
}

test "buses with the same ride go by the board's order, and then alphabetically by heading" {
  path: List<Stop> = [:matriz, :rosario, :relogio, :forum, :matriz]
  lines = [Line { ..line_along(path), number: "2" }, line_along(path.reversed())]
  expect listed(card_back(lines, :weekday, :matriz).flagged)
    == ["2 Fórum 7", "2 Rosário 7", "1 Fórum 7", "1 Rosário 7"]
}
