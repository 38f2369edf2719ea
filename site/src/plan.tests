import ./average { Average }
import ./city { Place }
import ./line { Day, Gaps }
import ./model { plain_answer, plain_side }
import ./network { line_numbered, lines }
import ./strands { stretch_to }

const to_the_beach = Question { place: :beach, walk_limit: 500, day: :weekday }

fn listed(rides: [Ride]) -> Text { rides.map(ride => "{ride.number}:{ride.riding}").join(" ") }

test "five of the eight lines that reach the beach are worth taking" {
  card = card_for(lines, to_the_beach, :sea)
  expect listed(card.flagged) == "875X:9 875A:16 875P:16 857C:20 857A:21"
  expect listed(card.passed) == "407M:28 637G:30 857P:36"
}

// The claims are about calls that return, so this also shows that each of these questions gets an
// answer.
test "every question that the form can ask gets a plain model's card and side" {
  (place, day, side) = (each(Place.all), each(Day.all), each(Direction.all))
  for walk_limit in 100..=1000 by 50 {
    question = Question { place, walk_limit, day }
    (card, expected) = (card_for(lines, question, side), plain_answer(question, side))
    expect card.flagged == expected.flagged and card.passed == expected.passed
    expect quicker_direction(lines, question, side) == plain_side(question, side)
  }
}

test "the route that the map draws for a ride is the one that was timed" {
  side = each(Direction.all)
  question = Question { ..to_the_beach, place: each(Place.all), walk_limit: each(400, 1000) }

  for ride in card_for(lines, question, side).rides() {
    line = line_numbered(ride.number)
    route = stretch_to(line, side, :relogio, ride.stop)
    expect route.first() == :relogio and route.last() == ride.stop
    expect line.minutes_along(route) == ride.riding
  }
}

test "each line gets its own verdict" {
  card = card_for(lines, to_the_beach, :sea)
  expect verdict(line_numbered("875A"), to_the_beach, :sea, card) is :flag_down(_)
  expect verdict(line_numbered("857P"), to_the_beach, :sea, card) is :too_slow(_)
  expect verdict(line_numbered("875C"), to_the_beach, :sea, card)
    == :misses(:already_been(:coqueiros))
}

test "she crosses the avenue for a quicker trip, but not for one that's only as quick" {
  seaward = Line { number: "1", gaps: Gaps { weekday: 10 }, path: [:relogio, :orla] }
  hillward = Line { ..seaward, number: "2", path: [:orla, :relogio] }
  (question, side) = (to_the_beach, each(Direction.all))
  expect quicker_direction([seaward, hillward], question, side) == side
  expect quicker_direction([], question, side) == side
  expect quicker_direction([seaward, Line { ..hillward, service: :express }], question, side)
    == :hills
  expect quicker_direction([seaward], question, side) == :sea
}

test "being willing to walk farther never makes the time to the door longer, on any side" {
  // With no side of her own, she gets the one that the page picks.
  (place, day, side) =
    (each(Place.all), each(Day.all), each(none, some(Direction.hills), some(Direction.sea)))
  var before = Average.of([])
  for walk_limit in 100..=1000 by 50 {
    question = Question { place, walk_limit, day }
    average =
      card_for(lines, question, side else quicker_direction(lines, question, :sea)).average()
    expect not before.is_below(average)
    before = average
  }
}

test "every place can be reached on every day, with a walk of 500 m" {
  for place in Place.all {
    for day in Day.all {
      question = Question { place, walk_limit: 500, day }
      expect Direction.all.any(side => not card_for(lines, question, side).flagged.is_empty())
    }
  }
}

test "a bus that reaches a stop on her card as quickly as one that's on it isn't too slow" {
  // Both take 12 minutes to Paineiras, which is 923 m from the beach. 857C goes on to a closer
  // stop.
  question = Question { ..to_the_beach, walk_limit: 1000 }
  card = card_for(lines, question, :sea)
  expect verdict(line_numbered(each("637A", "857C")), question, :sea, card)
    is :flag_down(Ride { stop: :paineiras, riding: 12, .. })
}
