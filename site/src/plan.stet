// Puts the two rules together, to answer a rider's question about a whole network.
import ./card { Card }
import ./line { Direction, Line }
import ./reach { Miss, Question, Ride, reach }
import ./reach_rule { is_true_ride, qualifies, strands_her }

// What to do when a line's bus comes.
pub type Verdict = flag_down(Ride) | too_slow(Ride) | misses(Miss)

// This is none if the line doesn't get there.
pub fn Verdict.ride(self) -> Ride? {
  match self {
    :flag_down(ride) | :too_slow(ride) => ride
    :misses(_) => none
  }
}

// Whether `rides` are those of the lines that qualify, with each line counted just once.
pub spec fn are_true_rides(rides: [Ride], lines: [Line], question: Question) -> Bool {
  qualifying = lines.filter(line => qualifies(line, question))
  (every ride in rides {
    any line in lines { is_true_ride(ride, line, question) }
  })
    and (every line in lines {
      if qualifies(line, question) {
        any ride in rides { is_true_ride(ride, line, question) }
      }
    })
    and is_permutation(rides.map(ride => ride.number), qualifying.map(line => line.number))
}

pub fn card_for(lines: [Line], question: Question) -> Card {
  // She's never told to flag down a bus that won't take her there.
  claim every ride in result.flagged {
    any line in lines { is_true_ride(ride, line, question) }
  }

  // The lines that she lets pass are held to the same rule, and no line is overlooked.
  claim are_true_rides(result.flagged + result.passed, lines, question)
  claim every ride in result.flagged + result.passed { not strands_her(ride.stop, question) }

  // She's told that no bus will do only when that's so.
  claim result.flagged.is_empty() == every line in lines { not qualifies(line, question) }

  Card(rides_for(lines, question))
}

fn rides_for(lines: [Line], question: Question) -> List<Ride> {
  claim are_true_rides(result, lines, question)
  claim every ride in result { not strands_her(ride.stop, question) }

  var rides = List<Ride>()
  for line in lines {
    if reach(line, question) is :arrives(ride) { rides.push(ride) }
  }

  rides
}

// `card` has to be the one for `question`.
pub fn verdict(line: Line, question: Question, card: Card) -> Verdict {
  match reach(line, question) {
    :arrives(ride) if card.flags(line.number) => :flag_down(ride)
    :arrives(ride) => :too_slow(ride)
    :misses(miss) => :misses(miss)
  }
}

// The side of the avenue with the lower expected total. In a tie, she stays where she is.
pub fn quicker_direction(lines: [Line], question: Question) -> Direction {
  across = Question { ..question, direction: question.direction.opposite() }
  is_worth_crossing =
    card_for(lines, across).average().is_below(card_for(lines, question).average())
  if is_worth_crossing { across.direction } else { question.direction }
}
