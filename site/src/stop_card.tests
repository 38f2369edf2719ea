import ./advice { walk_that_would_do }
import ./line { Day, Gap, Gaps }
import ./model { plain_stops }
import ./network { lines }

const hospital = Question { place: :hospital, walk_limit: 450, day: :sunday }

fn stops(network: [Line], question: Question) -> List<Stop> {
  stop_cards(network, question).map(found => found.stop)
}

fn shuttle(stop: Stop, gap: Gap) -> Line {
  Line { number: "{stop.name} {gap}", gaps: Gaps { sunday: gap }, path: [:relogio, stop] }
}

test "the nearest stop needn't be the best" {
  expect stop_cards(lines, hospital).map(found => (found.stop, found.meters(), found.estimate()))
    == [
      (Stop.ouvidor, 407, Estimate { walk: 60, wait: 55, ride: 85, total: 200 }),
      (Stop.saude, 363, Estimate { walk: 50, wait: 212, ride: 160, total: 422 }),
    ]
}

test "every question that the form can ask gets a plain model's stops and cards" {
  (place, day) = (each(Place.all), each(Day.all))
  for walk_limit in 100..=1000 by 50 {
    question = Question { ..hospital, place, walk_limit, day }
    (listed, expected) = (stop_cards(lines, question), plain_stops(question))
    expect listed.map(it => (it.stop, it.meters(), it.card.flagged, it.card.passed))
      == expected.map(it => (it.stop, it.meters, it.answer.flagged, it.answer.passed))
    for i, found in listed {
      shown = found.estimate()
      expect shown.walk == 10 * expected[i].walking
      expect (F64(shown.total) / 10.0 - expected[i].total).abs() <= 0.05 + 1e-9
    }
  }
}

test "of two stops with the same total, the nearer goes first" {
  // The walk and the ride take 5 + 8 minutes by Saúde, and 6 + 6 by Ouvidor.
  expect stops([shuttle(:saude, 9), shuttle(:ouvidor, 10)], hospital) == [:saude, :ouvidor]
}

test "stops go by their exact totals, even if those are shown as equal" {
  // These take 21.036 minutes by Saúde, and 21 by Ouvidor.
  network = [shuttle(:saude, 9), shuttle(:saude, 75), shuttle(:ouvidor, 9)]
  expect stop_cards(network, hospital).map(found => (found.stop, found.estimate().total))
    == [(Stop.ouvidor, 210), (Stop.saude, 210)]
}

test "she may not wait at the square, or at a stop that's farther from the place than it is" {
  // The theater is 924 m from the square, and 962 m from Paineiras.
  question = Question { ..hospital, place: :theater, walk_limit: 1000 }
  expect stops([shuttle(:paineiras, 10), shuttle(:matriz, 10)], question) == [:matriz]
}

test "a stop with no bus that day isn't listed" {
  question = Question { ..hospital, place: :observatory, walk_limit: 500 }
  expect not stops(lines, question).has(:quartel)
  expect stops(lines, Question { ..question, day: :saturday }).has(:quartel)
}

test "she gets her pick if it's listed, and otherwise the best" {
  listed = stop_cards(lines, hospital)
  expect choose_stop(listed, :saude)?.stop == :saude
  expect choose_stop(listed, each(none, some(Stop.orla)))?.stop == :ouvidor
  expect choose_stop([], :saude) is none
}

test "the walk that's suggested is the slider's first step that reaches a stop with a card" {
  // Saúde is 363 m away.
  expect stops(lines, Question { ..hospital, walk_limit: 362 }) == []
  expect stops(lines, Question { ..hospital, walk_limit: 363 }) == [:saude]
  expect walk_that_would_do(lines, Question { ..hospital, walk_limit: each(100, 362) }, :back)
    == 400
  expect walk_that_would_do([], hospital, :back) is none
}
