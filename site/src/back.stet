// Coming back, a bus qualifies if it runs that day, stops at her stop, and stops at the square
// later in the same run. back_rule.stet defines the terms that the claims use.
import ./back_rule {
  are_true_rides_back, brings_her_back, has_no_bus_twice, is_true_reason_back, is_true_ride_back,
  qualifies_back,
}
import ./card { Card }
import ./city { Stop, busy_stop }
import ./line { Day, Direction, Heading, Line }
import ./plan { Verdict }
import ./reach { Miss, Reach, Ride }
import ./reach_rule { stop_at }

pub fn reach_back(line: Line, direction: Direction, day: Day, stop: Stop) -> Reach {
  claim (result is :arrives(_)) == qualifies_back(line, direction, day, stop)
  claim if result is :arrives(ride) { is_true_ride_back(ride, line, direction, day, stop) }
  claim if result is :misses(miss) { is_true_reason_back(miss, line, day, stop) }

  if ride_back(line, direction, day, stop) is some(ride) { return :arrives(ride) }
  :misses(why_not_back(line, day, stop))
}

fn ride_back(line: Line, direction: Direction, day: Day, stop: Stop) -> Ride? {
  claim (result is not none) == qualifies_back(line, direction, day, stop)
  claim if result is some(ride) { is_true_ride_back(ride, line, direction, day, stop) }

  gap = try line.gap_on(day)
  if line.skipped.has(stop) or line.skipped.has(busy_stop) { return none }
  path = line.path_toward(direction)
  boarding = try path.find(stop)
  between = try path[boarding + 1..].find(busy_stop)

  // These two positions show that the square comes after her stop.
  prove stop_at(line, direction, boarding) == stop
  prove stop_at(line, direction, boarding + 1 + between) == busy_stop

  heading = Heading { direction, next: path[boarding + 1] }
  riding = line.minutes_along(path[boarding..=boarding + 1 + between])
  Ride { number: line.number, heading, gap, riding, stop: busy_stop, walking: 0 }
}

// Explains a bus that doesn't qualify. The reason is the same whichever way it's going.
pub fn why_not_back(line: Line, day: Day, stop: Stop) -> Miss {
  claim is_true_reason_back(result, line, day, stop)

  if line.gap_on(day) is none { return :not_today }
  if not line.path.has(stop) { return :never_passes(stop) }
  if line.skipped.has(stop) { :drives_past(stop) } else { :wrong_way }
}

// The card for someone who's already at `stop`, so it counts only waiting and riding.
pub fn card_back(lines: [Line], day: Day, stop: Stop) -> Card {
  // Every bus on it, with the heading shown, picks her up that day and takes her to the square.
  claim every ride in result.flagged {
    any line in lines { brings_her_back(ride, line, day, stop) }
  }

  claim are_true_rides_back(result.flagged + result.passed, lines, day, stop)

  // A bus that was counted twice would make the wait look shorter than it is.
  claim if lines.all_distinct(line => line.number) {
    has_no_bus_twice(result.flagged + result.passed)
  }

  Card(rides_back(lines, day, stop))
}

// These are in the order that settles ties: the board's, and then alphabetically by heading.
fn rides_back(lines: [Line], day: Day, stop: Stop) -> List<Ride> {
  claim are_true_rides_back(result, lines, day, stop)
  claim if lines.all_distinct(line => line.number) { has_no_bus_twice(result) }

  var rides = List<Ride>()
  for line in lines { rides.append(rides_on(line, day, stop)) }
  rides
}

// There are two where a circular line begins.
fn rides_on(line: Line, day: Day, stop: Stop) -> List<Ride> {
  var rides = List<Ride>()
  if reach_back(line, :hills, day, stop) is :arrives(ride) { rides.push(ride) }
  if reach_back(line, :sea, day, stop) is :arrives(ride) { rides.push(ride) }
  rides.sorted_by(ride => ride.heading.next.sort_key())
}

// A bus that qualifies is too slow unless `card` has it.
pub fn verdict_back(line: Line, direction: Direction, day: Day, stop: Stop, card: Card) -> Verdict {
  claim match result {
    :flag_down(ride) =>
      is_true_ride_back(ride, line, direction, day, stop) and card.flagged.has(ride)
    :too_slow(ride) =>
      is_true_ride_back(ride, line, direction, day, stop) and not card.flagged.has(ride)
    :misses(miss) =>
      not qualifies_back(line, direction, day, stop) and is_true_reason_back(miss, line, day, stop)
  }

  match reach_back(line, direction, day, stop) {
    :arrives(ride) if card.flagged.has(ride) => :flag_down(ride)
    :arrives(ride) => :too_slow(ride)
    :misses(miss) => :misses(miss)
  }
}
