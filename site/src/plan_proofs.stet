// What the two rules promise together, in terms of the lines themselves. Each card here is any that
// keeps the claims of `card_for`.
import ./average { bus_count, is_quicker, minute_count, no_quicker_is_transitive }
import ./card { Card }
import ./card_proofs { is_matched_in, no_selection_is_quicker }
import ./line { Direction, Line }
import ./plan { are_true_rides, card_for, quicker_direction, verdict }
import ./reach { Question, Ride, WalkLimit }
import ./reach_rule {
  a_line_has_one_true_ride, is_possible_ride, is_true_ride, no_possible_ride_is_shorter, qualifies,
  time_of,
}

// Let her pick any lines that get there, and get off each at any stop that will do. She won't beat
// the card.
pub proof fn no_lines_are_quicker(
  lines: [Line],
  question: Question,
  side: Direction,
  card: Card,
  choice: [Ride],
) {
  require are_true_rides(card.flagged + card.passed, lines, question, side)
  require every ride in choice {
    any line in lines { is_possible_ride(ride, line, question, side) }
  }

  require choice.all_distinct(ride => ride.number)
  claim not is_quicker(choice, card.flagged)

  spec rides = card.flagged + card.passed
  prove every ride in choice { is_matched_in(ride, rides) } by {
    every_possible_ride_is_matched(ride, rides, lines, question, side)
  }

  no_selection_is_quicker(card, choice)
}

// On either side, offering to walk farther never makes her expected time to the door longer.
pub proof fn walking_farther_never_costs(
  lines: [Line],
  question: Question,
  side: Direction,
  farther: WalkLimit,
) {
  require lines.all_distinct(line => line.number) and question.walk_limit <= farther

  spec offer = Question { ..question, walk_limit: farther }
  spec near = card_for(lines, question, side)
  spec far = card_for(lines, offer, side)
  claim not is_quicker(near.flagged, far.flagged)

  // She could still take the shorter walk's card.
  prove every ride in near.flagged {
    any line in lines { is_possible_ride(ride, line, offer, side) }
  }

  no_line_is_counted_twice(near.flagged + near.passed, lines, question, side)
  no_lines_are_quicker(lines, offer, side, far, near.flagged)
}

// Nor does it on the side that's chosen for her, though that may change with the walk.
pub proof fn walking_farther_never_costs_on_the_chosen_side(
  lines: [Line],
  question: Question,
  side: Direction,
  farther: WalkLimit,
) {
  require lines.all_distinct(line => line.number) and question.walk_limit <= farther

  spec offer = Question { ..question, walk_limit: farther }
  spec before = quicker_direction(lines, question, side)
  spec near = card_for(lines, question, before).flagged
  spec far = card_for(lines, offer, quicker_direction(lines, offer, side)).flagged
  claim not is_quicker(near, far)

  // The longer walk does no worse on her old side, and she only leaves that for one that's as
  // quick.
  spec staying = card_for(lines, offer, before).flagged
  walking_farther_never_costs(lines, question, before, farther)
  no_quicker_is_transitive(near, staying, far)
}

proof fn no_line_is_counted_twice(
  rides: [Ride],
  lines: [Line],
  question: Question,
  side: Direction,
) {
  require are_true_rides(rides, lines, question, side) and lines.all_distinct(line => line.number)
  claim rides.all_distinct(ride => ride.number)

  spec qualifying = lines.filter(line => qualifies(line, question, side))
  prove qualifying.map(line => line.number).all_distinct(number => number)
}

proof fn every_possible_ride_is_matched(
  ride: Ride,
  rides: [Ride],
  lines: [Line],
  question: Question,
  side: Direction,
) {
  require are_true_rides(rides, lines, question, side)
  require any line in lines { is_possible_ride(ride, line, question, side) }
  claim is_matched_in(ride, rides)

  if lines.first_where(it => is_possible_ride(ride, it, question, side)) is some(line) {
    if rides.first_where(it => is_true_ride(it, line, question, side)) is some(own) {
      no_possible_ride_is_shorter(own, ride, line, question, side)
    }
  }
}

// She's told to flag a bus down just when its time beats the total that she can expect if she
// waits. A card knows its lines by their numbers, so network.tests checks that no two share one.
pub proof fn verdicts_follow_the_cutoff(
  lines: [Line],
  question: Question,
  side: Direction,
  card: Card,
  line: Line,
) {
  require are_true_rides(card.flagged + card.passed, lines, question, side)
  require lines.has(line) and lines.all_distinct(it => it.number)

  spec buses = bus_count(card.flagged)
  spec minutes = minute_count(card.flagged)
  claim if verdict(line, question, side, card) returns :flag_down(ride) {
    card.flagged.has(ride) and time_of(ride) * buses < minutes
  }

  claim if verdict(line, question, side, card) returns :too_slow(ride) {
    card.passed.has(ride) and time_of(ride) * buses >= minutes
  }
}

// A line that gets there is on her card just when its time is under the cutoff that she's shown.
pub proof fn the_shown_cutoff_decides(
  lines: [Line],
  question: Question,
  side: Direction,
  card: Card,
  line: Line,
  ride: Ride,
) {
  require are_true_rides(card.flagged + card.passed, lines, question, side)
  require lines.has(line) and lines.all_distinct(it => it.number)
  require is_true_ride(ride, line, question, side)
  claim if card.cutoff() returns shown {
    shown is some(hundredths)
      and (any own in card.flagged { own.number == line.number })
        == (100 * time_of(ride) < hundredths)
  }

  // No other line has its number, so a ride on the card with that number is this one.
  prove every own in card.flagged {
    if own.number == line.number { is_true_ride(own, line, question, side) }
  }

  prove every own in card.flagged {
    if own.number == line.number { time_of(own) == time_of(ride) }
  } by {
    if own.number == line.number { a_line_has_one_true_ride(own, ride, line, question, side) }
  }

  prove every own in card.flagged { time_of(own) >= 0 }
  prove minute_count(card.flagged) >= 0
}
