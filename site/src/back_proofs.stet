// What she's promised about coming back, in terms of the lines themselves.
import ./average { bus_count, minute_count }
import ./back { verdict_back }
import ./back_rule {
  a_true_ride_brings_her_back, minutes_back, qualifies_back, are_true_rides_back, brings_her_back,
  has_a_card, has_no_bus_twice, is_back_sooner, is_ride_back, is_true_ride_back,
}
import ./card { Card }
import ./card_proofs { is_matched_in, no_selection_is_quicker }
import ./city { Stop }
import ./line { Day, Direction, Line }
import ./reach { Question, Ride }
import ./reach_rule { is_her_stop, strands_her }
import ./stop_card { choose_stop, goes_before, stop_cards }

// Whichever stop she picks, every bus on her card, with the heading shown, picks her up there that
// day and takes her to the square. Nor is she sent on a longer walk than she agreed to.
pub proof fn her_card_brings_her_back(lines: [Line], question: Question, pick: Stop?) {
  spec chosen = choose_stop(stop_cards(lines, question), pick)
  claim if chosen is some(found) {
    every ride in found.card.flagged {
      any line in lines { brings_her_back(ride, line, question.day, found.stop) }
    }
  }

  claim if chosen is some(found) { not strands_her(found.stop, question) }

  if chosen is some(found) {
    prove every ride in found.card.flagged {
      any line in lines { brings_her_back(ride, line, question.day, found.stop) }
    } by {
      some_line_brings_her_back(ride, lines, question.day, found.stop)
    }
  }
}

proof fn some_line_brings_her_back(ride: Ride, lines: [Line], day: Day, stop: Stop) {
  require is_ride_back(ride, lines, day, stop)
  claim any line in lines { brings_her_back(ride, line, day, stop) }
  claim any line in lines {
    any direction: Direction { qualifies_back(line, direction, day, stop) }
  }

  spec direction = ride.heading.direction
  if lines.first_where(it => is_true_ride_back(ride, it, direction, day, stop)) is some(line) {
    a_true_ride_brings_her_back(ride, line, direction, day, stop)
  }
}

// Let her go to any stop that she may wait at, and take any choice of its buses. She won't be back
// sooner on average than from the stop that's chosen for her.
pub proof fn no_stop_is_quicker(lines: [Line], question: Question, stop: Stop, choice: [Ride]) {
  require is_her_stop(stop, question) and not choice.is_empty() and has_no_bus_twice(choice)
  require every ride in choice { is_ride_back(ride, lines, question.day, stop) }

  spec listed = stop_cards(lines, question)
  claim choose_stop(listed, none) is some(best)
    and not is_back_sooner(question.place, stop, choice, best.stop, best.card.flagged)

  some_line_brings_her_back(choice[0], lines, question.day, stop)
  prove has_a_card(stop, lines, question)
  if listed.first_where(it => it.stop == stop) is some(found) {
    // Her choice is no quicker than that stop's own card, which is no quicker than the first
    // stop's.
    spec place = question.place
    spec own = found.card.flagged
    spec first = listed[0]
    spec rides = found.card.flagged + found.card.passed
    prove every ride in choice { is_matched_in(ride, rides) } by {
      no_ride_is_overlooked(ride, rides, lines, question.day, stop)
    }

    no_selection_is_quicker(found.card, choice)
    prove not is_back_sooner(place, stop, choice, stop, own)
    prove not goes_before(found, first)
    fractions_are_ordered(
      minutes_back(place, stop, choice),
      bus_count(choice),
      minutes_back(place, stop, own),
      bus_count(own),
      minutes_back(place, first.stop, first.card.flagged),
      bus_count(first.card.flagged),
    )
  }
}

proof fn no_ride_is_overlooked(ride: Ride, rides: [Ride], lines: [Line], day: Day, stop: Stop) {
  require are_true_rides_back(rides, lines, day, stop) and is_ride_back(ride, lines, day, stop)
  claim is_matched_in(ride, rides)

  spec direction = ride.heading.direction
  if lines.first_where(it => is_true_ride_back(ride, it, direction, day, stop)) is some(line) {
    a_true_ride_brings_her_back(ride, line, direction, day, stop)
  }
}

// If `a / x` is at least `b / y`, and that's at least `c / z`, then `a / x` is too.
proof fn fractions_are_ordered(a: Int, x: Int, b: Int, y: Int, c: Int, z: Int) {
  require x >= 0 and y > 0 and z >= 0 and a * y >= b * x and b * z >= c * y
  claim a * z >= c * x
}

// At her stop, she's told to flag a bus down just when its ride is under the cutoff that she's
// shown.
pub proof fn verdicts_back_follow_the_cutoff(
  lines: [Line],
  day: Day,
  stop: Stop,
  card: Card,
  line: Line,
  direction: Direction,
) {
  require are_true_rides_back(card.flagged + card.passed, lines, day, stop) and lines.has(line)
  claim if verdict_back(line, direction, day, stop, card) returns :flag_down(ride)
      and card.cutoff() returns shown {
    shown is some(hundredths) and 100 * ride.riding < hundredths
  }

  claim if verdict_back(line, direction, day, stop, card) returns :too_slow(ride)
      and card.cutoff() returns shown {
    shown is some(hundredths) and 100 * ride.riding >= hundredths
  }

  // The cutoff's claims need a total that isn't negative, and go by times that have no walk here.
  prove every own in card.flagged + card.passed { own.riding >= 0 and own.walking == 0 }
  prove minute_count(card.flagged) >= 0
}
