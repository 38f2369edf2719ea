// What the two rules promise together, in terms of the lines themselves. Each card here is any that
// keeps the claims of `card_for`.
import ./average { bus_count, is_quicker, minute_count }
import ./card { Card }
import ./card_proofs { is_matched_in, no_selection_is_quicker }
import ./line { Line }
import ./plan { are_true_rides, verdict }
import ./reach { Question, Ride }
import ./reach_rule {
  a_line_has_one_true_ride, is_possible_ride, is_true_ride, no_possible_ride_is_shorter, qualifies,
  time_of,
}

// Let her pick any lines that get there, and get off each at any stop that will do. She won't beat
// the card.
pub proof fn no_lines_are_quicker(lines: [Line], question: Question, card: Card, choice: [Ride]) {
  require are_true_rides(card.flagged + card.passed, lines, question)
  require every ride in choice {
    any line in lines { is_possible_ride(ride, line, question) }
  }

  require choice.all_distinct(ride => ride.number)
  claim not is_quicker(choice, card.flagged)

  spec rides = card.flagged + card.passed
  prove every ride in choice { is_matched_in(ride, rides) } by {
    every_possible_ride_is_matched(ride, rides, lines, question)
  }

  no_selection_is_quicker(card, choice)
}

proof fn every_possible_ride_is_matched(
  ride: Ride,
  rides: [Ride],
  lines: [Line],
  question: Question,
) {
  require are_true_rides(rides, lines, question)
  require any line in lines { is_possible_ride(ride, line, question) }
  claim is_matched_in(ride, rides)

  if lines.first_where(it => is_possible_ride(ride, it, question)) is some(line) {
    if rides.first_where(it => is_true_ride(it, line, question)) is some(own) {
      no_possible_ride_is_shorter(own, ride, line, question)
    }
  }
}

// She's told to flag a bus down just when its time beats the total that she can expect if she
// waits. A card knows its lines by their numbers, so network.tests checks that no two share one.
pub proof fn verdicts_follow_the_cutoff(lines: [Line], question: Question, card: Card, line: Line) {
  require are_true_rides(card.flagged + card.passed, lines, question)
  require lines.has(line) and lines.all_distinct(it => it.number)

  spec buses = bus_count(card.flagged)
  spec minutes = minute_count(card.flagged)
  claim if verdict(line, question, card) returns :flag_down(ride) {
    card.flagged.has(ride) and time_of(ride) * buses < minutes
  }

  claim if verdict(line, question, card) returns :too_slow(ride) {
    card.passed.has(ride) and time_of(ride) * buses >= minutes
  }
}
