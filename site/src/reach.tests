import ./sample_lines { line_along }

// The beach is 332 m from Orla, and 454 m from Coqueiros.
const to_the_beach = Question { place: :beach, walk_limit: 400, day: :weekday }

const avenue = line_along([:estacao, :relogio, :matriz, :ouvidor, :paineiras, :orla])

test "the ride is timed from the square and the walk from her stop, and it has that day's gap" {
  heading = Heading { direction: :sea, next: :matriz }
  expect reach(avenue, to_the_beach, :sea)
    == :arrives(Ride { number: "1", heading, gap: 10, riding: 16, stop: :orla, walking: 5 })
  expect reach(avenue, Question { ..to_the_beach, day: :saturday }, :sea)
    is :arrives(Ride { gap: 30, .. })
}

test "a line doesn't qualify on its day off" {
  expect reach(avenue, Question { ..to_the_beach, day: :sunday }, :sea) == :misses(:not_today)
}

test "a stop that the bus has already been to doesn't count" {
  expect reach(avenue, to_the_beach, :hills) == :misses(:already_been(:orla))
}

test "a stop that the bus drives past doesn't count" {
  expect reach(Line { ..avenue, skipped: [:orla] }, to_the_beach, :sea)
    == :misses(:drives_past(:orla))
}

test "a bus that drives past the square can't be boarded" {
  expect reach(Line { ..avenue, skipped: [:relogio] }, to_the_beach, :sea)
    == :misses(:drives_past(:relogio))
}

test "a line that never comes to the square doesn't qualify" {
  expect reach(line_along([:paineiras, :orla]), to_the_beach, :sea) == :misses(:nowhere_near)
  expect reach(line_along([]), to_the_beach, :sea) == :misses(:nowhere_near)
}

test "a walk of exactly her limit will do, and one meter more won't" {
  expect reach(avenue, Question { ..to_the_beach, walk_limit: 332 }, :sea) is :arrives(_)
  expect reach(avenue, Question { ..to_the_beach, walk_limit: 331 }, :sea) == :misses(:nowhere_near)
}

test "a circular line doesn't carry her through its terminus" {
  circle =
    line_along([:paineiras, :orla, :saude, :rosario, :relogio, :matriz, :ouvidor, :paineiras])
  expect reach(circle, to_the_beach, :sea) == :misses(:already_been(:orla))
  expect reach(circle, to_the_beach, :hills) is :arrives(_)
}

test "a circular line's terminus counts, though it was also the first stop" {
  circle = line_along([:orla, :saude, :rosario, :relogio, :matriz, :ouvidor, :paineiras, :orla])
  expect reach(circle, to_the_beach, :sea) is :arrives(Ride { riding: 16, stop: :orla, .. })
}

test "she gets off at the stop with the least time to the door" {
  // Paineiras takes 12 + 13 minutes, and Orla 16 + 5.
  far = Question { ..to_the_beach, walk_limit: 1000 }
  expect reach(avenue, far, :sea) is :arrives(Ride { stop: :orla, riding: 16, walking: 5, .. })
  expect reach(Line { ..avenue, skipped: [:orla] }, far, :sea)
    is :arrives(Ride { stop: :paineiras, riding: 12, walking: 13, .. })

  // Saúde takes 12 + 13 and Coqueiros 16 + 7. Orla is the closest, but takes 20 + 5.
  coast = line_along([:relogio, :rosario, :bosque, :saude, :coqueiros, :orla])
  expect reach(coast, far, :sea) is :arrives(Ride { stop: :coqueiros, .. })
}

test "of two stops with the same time, she takes the one with fewer meters to walk" {
  // Cais takes 16 + 9 minutes, and Baluarte 20 + 5.
  line = line_along([:relogio, :forum, :palmeiras, :alfandega, :cais, :baluarte])
  question = Question { ..to_the_beach, place: :fort, walk_limit: 700 }
  expect reach(line, question, :sea)
    is :arrives(Ride { stop: :baluarte, riding: 20, walking: 5, .. })
  expect reach(Line { ..line, path: line.path[..5] }, question, :sea)
    is :arrives(Ride { stop: :cais, riding: 16, walking: 9, .. })
}

test "a bus that only takes her farther away doesn't qualify" {
  question = Question { ..to_the_beach, place: :theater, walk_limit: 1000 }
  expect (busy_stop.meters_to(:theater), Stop.paineiras.meters_to(:theater)) == (924, 962)
  expect reach(line_along([:relogio, :paineiras]), question, :sea) == :misses(:nowhere_near)
}
