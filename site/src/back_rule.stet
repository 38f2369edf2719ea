// The rules for coming back as definitions, which the claims hold the code to. As reach_rule.stet
// does, it reads the lines for itself.
import ./average { bus_count, minute_count }
import ./city { Place, Stop, busy_stop }
import ./line { Day, Direction, Line }
import ./reach { Miss, Question, Ride }
import ./reach_rule { gap_for, is_her_stop, riding_time, run_of, stop_at, walking_time }

// Whether the bus runs that day, stops at `stop` when it's `step` stops into its run, and stops at
// the square later in the same run.
spec fn picks_her_up(line: Line, direction: Direction, day: Day, stop: Stop, step: Int) -> Bool {
  require 0 <= step < line.path.size

  gap_for(line, day) is not none
    and stop_at(line, direction, step) == stop
    and not line.skipped.has(stop)
    and not line.skipped.has(busy_stop)
    and any later in step + 1..line.path.size { stop_at(line, direction, later) == busy_stop }
}

pub spec fn qualifies_back(line: Line, direction: Direction, day: Day, stop: Stop) -> Bool {
  any step in 0..line.path.size { picks_her_up(line, direction, day, stop, step) }
}

// Whether she gets to the square by flagging down the number and the heading that `ride` shows.
pub spec fn brings_her_back(ride: Ride, line: Line, day: Day, stop: Stop) -> Bool {
  ride.number == line.number and any step in 0..line.path.size - 1 {
    picks_her_up(line, ride.heading.direction, day, stop, step)
      and stop_at(line, ride.heading.direction, step + 1) == ride.heading.next
  }
}

// Whether `ride` is the one that she'd really take on `line`, going in `direction`.
pub spec fn is_true_ride_back(
  ride: Ride,
  line: Line,
  direction: Direction,
  day: Day,
  stop: Stop,
) -> Bool {
  run = run_of(line, direction)
  boarding = run.find(stop) else return false
  between = run[boarding + 1..].find(busy_stop) else return false
  ride.number == line.number
    and gap_for(line, day) == some(ride.gap)
    and not line.skipped.has(stop)
    and not line.skipped.has(busy_stop)
    and ride.heading.direction == direction
    and ride.heading.next == run[boarding + 1]
    and ride.riding == riding_time(line, run[boarding..=boarding + 1 + between])
    and ride.stop == busy_stop
    and ride.walking == 0
}

pub proof fn a_true_ride_brings_her_back(
  ride: Ride,
  line: Line,
  direction: Direction,
  day: Day,
  stop: Stop,
) {
  require is_true_ride_back(ride, line, direction, day, stop)
  claim brings_her_back(ride, line, day, stop) and qualifies_back(line, direction, day, stop)
}

// Whether `miss` is the first reason that applies to a bus that doesn't qualify.
pub spec fn is_true_reason_back(miss: Miss, line: Line, day: Day, stop: Stop) -> Bool {
  if gap_for(line, day) is none { return miss == :not_today }
  if not line.path.has(stop) { return miss == :never_passes(stop) }
  if line.skipped.has(stop) { miss == :drives_past(stop) } else { miss == :wrong_way }
}

pub spec fn is_ride_back(ride: Ride, lines: [Line], day: Day, stop: Stop) -> Bool {
  any line in lines {
    any direction: Direction { is_true_ride_back(ride, line, direction, day, stop) }
  }
}

// Whether `rides` are those of the buses that qualify, with none overlooked.
pub spec fn are_true_rides_back(rides: [Ride], lines: [Line], day: Day, stop: Stop) -> Bool {
  (every ride in rides { is_ride_back(ride, lines, day, stop) }) and every line in lines {
    every direction: Direction {
      if qualifies_back(line, direction, day, stop) {
        any ride in rides { is_true_ride_back(ride, line, direction, day, stop) }
      }
    }
  }
}

pub spec fn has_no_bus_twice(rides: [Ride]) -> Bool {
  rides.all_distinct(ride => (ride.number, ride.heading))
}

// Whether she may wait at `stop`, and some bus would bring her back from there.
pub spec fn has_a_card(stop: Stop, lines: [Line], question: Question) -> Bool {
  is_her_stop(stop, question) and any line in lines {
    any direction: Direction { qualifies_back(line, direction, question.day, stop) }
  }
}

// Her expected total from `place`, if she walks to `stop` and takes the first of `rides`, is this
// over `bus_count(rides)`.
pub spec fn minutes_back(place: Place, stop: Stop, rides: [Ride]) -> Int {
  minute_count(rides) + walking_time(stop, place) * bus_count(rides)
}

// Whether `rides` from `stop` get her back sooner on average than `others` from `other_stop`.
pub spec fn is_back_sooner(
  place: Place,
  stop: Stop,
  rides: [Ride],
  other_stop: Stop,
  others: [Ride],
) -> Bool {
  minutes_back(place, stop, rides) * bus_count(others)
    < minutes_back(place, other_stop, others) * bus_count(rides)
}
