// Puts the two rules together, to answer a rider's question about a whole network.
import ./average { is_quicker }
import ./card { Card }
import ./line { Direction, Line }
import ./reach { Miss, Question, Ride, reach }
import ./reach_rule { is_true_reason, is_true_ride, qualifies, strands_her }

// What to do when a line's bus comes.
pub type Verdict = flag_down(Ride) | too_slow(Ride) | misses(Miss)

// This is none if the line doesn't get there.
pub fn Verdict.ride(self) -> Ride? {
  match self {
    :flag_down(ride) | :too_slow(ride) => ride
    :misses(_) => none
  }
}

// Whether `rides` are those of the lines that qualify, with each line counted just once.
pub spec fn are_true_rides(
  rides: [Ride],
  lines: [Line],
  question: Question,
  side: Direction,
) -> Bool {
  qualifying = lines.filter(line => qualifies(line, question, side))
  (every ride in rides {
    any line in lines { is_true_ride(ride, line, question, side) }
  })
    and (every line in lines {
      if qualifies(line, question, side) {
        any ride in rides { is_true_ride(ride, line, question, side) }
      }
    })
    and is_permutation(rides.map(ride => ride.number), qualifying.map(line => line.number))
}

pub fn card_for(lines: [Line], question: Question, side: Direction) -> Card {
  // She's never told to flag down a bus that won't take her there.
  claim every ride in result.flagged {
    any line in lines { is_true_ride(ride, line, question, side) }
  }

  // The lines that she lets pass are held to the same rule, and no line is overlooked.
  claim are_true_rides(result.flagged + result.passed, lines, question, side)
  claim every ride in result.flagged + result.passed { not strands_her(ride.stop, question) }

  // She's told that no bus will do only when that's so.
  claim result.flagged.is_empty() == every line in lines { not qualifies(line, question, side) }

  Card(rides_for(lines, question, side))
}

fn rides_for(lines: [Line], question: Question, side: Direction) -> List<Ride> {
  claim are_true_rides(result, lines, question, side)
  claim every ride in result { not strands_her(ride.stop, question) }

  var rides = List<Ride>()
  for line in lines {
    if reach(line, question, side) is :arrives(ride) { rides.push(ride) }
  }

  rides
}

// A line that gets there is too slow unless `card` has it.
pub fn verdict(line: Line, question: Question, side: Direction, card: Card) -> Verdict {
  spec is_on_card = any ride in card.flagged { ride.number == line.number }
  claim match result {
    :flag_down(ride) => is_true_ride(ride, line, question, side) and is_on_card
    :too_slow(ride) => is_true_ride(ride, line, question, side) and not is_on_card
    :misses(miss) =>
      not qualifies(line, question, side) and is_true_reason(miss, line, question, side)
  }

  match reach(line, question, side) {
    :arrives(ride) if card.flags(line.number) => :flag_down(ride)
    :arrives(ride) => :too_slow(ride)
    :misses(miss) => :misses(miss)
  }
}

// The side of the avenue with the lower expected total. In a tie, she stays on `side`.
pub fn quicker_direction(lines: [Line], question: Question, side: Direction) -> Direction {
  spec here = card_for(lines, question, side).flagged
  spec other_side = if side == :hills { Direction.sea } else { :hills }
  spec there = card_for(lines, question, other_side).flagged
  claim result == if is_quicker(there, here) { other_side } else { side }

  // She's never left on a side with no bus while the other has one.
  claim if result == side and here.is_empty() { there.is_empty() }
  claim if result != side { not there.is_empty() }

  across = side.opposite()
  is_worth_crossing =
    card_for(lines, question, across).average().is_below(card_for(lines, question, side).average())
  if is_worth_crossing { across } else { side }
}
