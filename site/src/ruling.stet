// What she's told about a line, on either trip.
import ./answer { Answer }
import ./back { verdict_back }
import ./card { Card }
import ./city { Stop, busy_stop }
import ./line { Day, Direction, Heading, Line }
import ./plan { Verdict, verdict }

// With a heading, the verdict is just for the line's buses that leave her stop that way.
pub data Ruling { verdict: Verdict, heading: Heading? = none }

// Where she'd board, and which way the bus would be going. It's none if there's no bus to board.
pub fn Ruling.boarding(self, answer: Answer) -> (Stop, Direction)? {
  match answer.origin {
    :square => (busy_stop, answer.question.direction)
    :stop(stop) => (stop, (try @heading).direction)
    :no_stop => none
  }
}

// There's always at least one, and the best is first.
pub fn rulings(line: Line, answer: Answer) -> List<Ruling> {
  (question, card) = (answer.question, answer.card)
  match answer.origin {
    :square => [Ruling { verdict: verdict(line, question, card) }]
    :stop(stop) => rulings_at(line, question.day, stop, card)
    :no_stop if line.gap_on(question.day) is none => [Ruling { verdict: :misses(:not_today) }]
    :no_stop => [Ruling { verdict: :misses(:nowhere_near) }]
  }
}

fn rulings_at(line: Line, day: Day, stop: Stop, card: Card) -> List<Ruling> {
  headings = line.headings_from(stop)

  // If she can't board it at all, both directions have the same reason.
  if line.gap_on(day) is none or headings.is_empty() {
    return [Ruling { verdict: verdict_back(line, :sea, day, stop, card) }]
  }

  // This is the card's order, followed by any that go the wrong way.
  headings
    .sorted_by(heading => heading.next.sort_key())
    .map(heading => Ruling {
      verdict: verdict_back(line, heading.direction, day, stop, card),
      heading,
    })
    .sorted_by(ruling => ruling.verdict.ride()?.riding else Int.max_value())
}
