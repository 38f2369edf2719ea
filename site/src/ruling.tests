import ./city { Place }
import ./model { plain_stops, plain_walk }
import ./network { line_numbered, lines }
import ./reach { Question, WalkLimit }
import ./stop_card { stop_cards }

test "at every stop that she could pick, each line's rulings agree with the model" {
  question = Question { place: each(Place.all), walk_limit: 1000, day: each(Day.all) }

  for expected in plain_stops(question) {
    (stop, answer) = (expected.stop, expected.answer)
    shown = Answer.coming_back(question, stop)
    expect shown.origin == :stop(stop)
    for line in lines {
      found = rulings(line, shown)
      verdicts = found.map(ruling => ruling.verdict)
      if line.gap_on(question.day) is none {
        expect verdicts == [:misses(:not_today)]
      } else if not line.path.has(stop) {
        expect verdicts == [:misses(:never_passes(stop))]
      } else if line.skipped.has(stop) {
        expect verdicts == [:misses(:drives_past(stop))]
      } else {
        var wanted = List<Verdict>()
        for ride in answer.flagged.filter(it => it.number == line.number) {
          wanted.push(:flag_down(ride))
        }

        for ride in answer.passed.filter(it => it.number == line.number) {
          wanted.push(:too_slow(ride))
        }

        if line.path.first() != stop and line.path.last() != stop {
          wanted.push(:misses(:wrong_way))
        }

        expect verdicts == wanted
      }

      for ruling in found {
        if ruling.verdict.ride() is some(ride) { expect ruling.heading == ride.heading }
      }
    }
  }
}

// The board says so of every line that's running. It goes by the meter, as an address can.
test "if no stop has a card, no line comes within her walk" {
  (place, day) = (each(Place.all), each(Day.all))
  nearest = Stop.all.map(stop => plain_walk(stop, place)).min() else panic("there are no stops")
  walk_limit = WalkLimit.of(nearest) else panic("the nearest stop is off the slider")
  expect not stop_cards(lines, Question { place, walk_limit, day }).is_empty()
}

test "a bus can be boarded each way that it leaves a stop, unless it drives past" {
  (number, headings) =
    each(("637C", "Baluarte Coqueiros"), ("875A", "Paineiras"), ("857X", ""), ("209A", ""))

  expect line_numbered(number).headings_from(:orla).map(it => it.next.label).join(" ") == headings
}
