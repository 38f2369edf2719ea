// What she's told about a line, on either trip.
import ./answer { Answer }
import ./back { verdict_back, why_not_back }
import ./card { Card }
import ./city { Stop, busy_stop }
import ./line { Day, Direction, Heading, Line }
import ./plan { Verdict, verdict }
import ./trip { Origin }

// With a heading, the verdict is just for the line's buses that leave her stop that way.
pub data Ruling { verdict: Verdict, heading: Heading? = none }

pub fn Ruling.covers(self, heading: Heading) -> Bool { @heading is none or @heading == heading }

// Where she'd board, and which way the bus would be going. It's none if there's no bus to board.
pub fn Ruling.boarding(self, origin: Origin) -> (Stop, Direction)? {
  match origin {
    :square(side) => (busy_stop, side)
    :stop(stop) => (stop, (try @heading).direction)
    :no_stop => none
  }
}

// There's always at least one, and the best is first.
pub fn rulings(line: Line, answer: Answer) -> List<Ruling> {
  (question, card) = (answer.question, answer.card)
  match answer.origin {
    :square(side) => [Ruling { verdict: verdict(line, question, side, card) }]
    :stop(stop) => rulings_at(line, question.day, stop, card)
    :no_stop if line.gap_on(question.day) is none => [Ruling { verdict: :misses(:not_today) }]
    :no_stop => [Ruling { verdict: :misses(:nowhere_near) }]
  }
}

fn rulings_at(line: Line, day: Day, stop: Stop, card: Card) -> List<Ruling> {
  headings = line.headings_from(stop)
  if line.gap_on(day) is none or headings.is_empty() {
    return [Ruling { verdict: :misses(why_not_back(line, day, stop)) }]
  }

  // This is the card's order, followed by any that go the wrong way.
  headings
    .sorted_by(heading => heading.next.sort_key())
    .map(heading => Ruling {
      verdict: verdict_back(line, heading.direction, day, stop, card),
      heading,
    })
    .sorted_by(ruling => ruling.verdict.ride()?.riding else Int.max_value())
}
