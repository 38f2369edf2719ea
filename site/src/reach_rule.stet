// The first rule as a definition, which the claims hold the code to.
//
// It reads the lines and the city's tables for itself, so that a slip in one of the code's helpers
// can't hide in the claims too. The one function that it shares is `meters_between`, whose own
// claims allow just one answer. The speeds, hers too, and the time at a stop are data, as the lines
// are.
import ./city { Place, Stop, busy_stop }
import ./geometry { Point, meters_between, walking_meters_a_minute }
import ./line { Day, Direction, Gap, Line, minutes_at_a_stop }
import ./reach { Miss, Question, Ride }

// This is none if the line doesn't run on `day`.
pub spec fn gap_for(line: Line, day: Day) -> Gap? {
  if day == :sunday { return line.gaps.sunday }
  if day == :saturday { line.gaps.saturday } else { line.gaps.weekday }
}

pub spec fn walk_from(stop: Stop, place: Place) -> Int {
  meters_between(Point { x: stop.x, y: stop.y }, Point { x: place.x, y: place.y })
}

pub spec fn walking_time(stop: Stop, place: Place) -> Int {
  walk_from(stop, place).ceil_div(walking_meters_a_minute)
}

// Her stop is any that's within her walk of the place, and closer to it than the square is.
pub spec fn is_her_stop(stop: Stop, question: Question) -> Bool {
  walk_from(stop, question.place) <= question.walk_limit
    and walk_from(stop, question.place) < walk_from(busy_stop, question.place)
}

// The square of the distance, with nothing rounded.
spec fn squared_walk(stop: Stop, place: Place) -> Int {
  (stop.x - place.x) * (stop.x - place.x) + (stop.y - place.y) * (stop.y - place.y)
}

// Whether getting off at `stop` would leave her with more walking than she agreed to, or with as
// much as if she'd never boarded.
pub spec fn strands_her(stop: Stop, question: Question) -> Bool {
  squared_walk(stop, question.place) > question.walk_limit * question.walk_limit
    or squared_walk(stop, question.place) >= squared_walk(busy_stop, question.place)
}

pub proof fn her_stop_never_strands_her(stop: Stop, question: Question) {
  require is_her_stop(stop, question)
  claim not strands_her(stop, question)
}

// The stop that a bus comes to `step` stops into its run.
pub spec fn stop_at(line: Line, direction: Direction, step: Int) -> Stop {
  require 0 <= step < line.path.size

  line.path[if direction == :sea { step } else { line.path.size - 1 - step }]
}

// Whether she can board at the square and get off at `stop` later in the same run.
spec fn calls_after_boarding(line: Line, direction: Direction, stop: Stop) -> Bool {
  not line.skipped.has(busy_stop)
    and not line.skipped.has(stop)
    and any later in 0..line.path.size {
      stop_at(line, direction, later) == stop
        and any earlier in 0..later { stop_at(line, direction, earlier) == busy_stop }
    }
}

pub spec fn qualifies(line: Line, question: Question, side: Direction) -> Bool {
  gap_for(line, question.day) is not none and any stop: Stop {
    calls_after_boarding(line, side, stop) and is_her_stop(stop, question)
  }
}

// The stops in the order that a bus comes to them.
pub spec fn run_of(line: Line, direction: Direction) -> [Stop] {
  claim result.size == line.path.size
  claim every step in 0..result.size { result[step] == stop_at(line, direction, step) }

  if direction == :hills { line.path.reversed() } else { line.path }
}

// The drive from one stop to the next, and the time spent at the second unless it's skipped.
spec fn minutes_to_next_stop(line: Line, from: Stop, to: Stop) -> Int {
  meters = meters_between(Point { x: from.x, y: from.y }, Point { x: to.x, y: to.y })
  standing = if line.skipped.has(to) { 0 } else { minutes_at_a_stop }
  meters.ceil_div(line.service.meters_a_minute) + standing
}

// The time that a bus takes from the first stop of `stretch` to the last.
pub spec fn riding_time(line: Line, stretch: [Stop]) -> Int {
  claim result >= 0

  if stretch.size < 2 { return 0 }
  last = stretch.size - 1
  riding_time(line, stretch[..last]) + minutes_to_next_stop(line, stretch[last - 1], stretch[last])
}

pub spec fn is_exit(line: Line, stop: Stop, question: Question) -> Bool {
  is_her_stop(stop, question) and not line.skipped.has(stop)
}

// A line's time is its ride plus the walk from its stop.
pub spec fn time_of(ride: Ride) -> Int { ride.riding + ride.walking }

// The time to the door if she boards at `run[boarding]` and gets off at `run[leaving]`.
pub spec fn time_by(line: Line, run: [Stop], boarding: Int, leaving: Int, place: Place) -> Int {
  require 0 <= boarding < leaving < run.size

  riding_time(line, run[boarding..=leaving]) + walking_time(run[leaving], place)
}

// Whether `run[leaving]` has the least time of the stops after `run[boarding]` at which she could
// get off. Of those that tie, it has the fewest meters to walk, and then it's the earliest.
pub spec fn is_best_exit(
  line: Line,
  run: [Stop],
  boarding: Int,
  leaving: Int,
  question: Question,
) -> Bool {
  if not (0 <= boarding < leaving < run.size) { return false }
  place = question.place
  (time, meters) = (time_by(line, run, boarding, leaving, place), walk_from(run[leaving], place))
  is_exit(line, run[leaving], question) and every other in boarding + 1..run.size {
    if is_exit(line, run[other], question) {
      (time, meters, leaving)
        <= (time_by(line, run, boarding, other, place), walk_from(run[other], place), other)
    }
  }
}

// Whether `ride` is the run from the square to her best exit, and takes as long as that does.
pub spec fn is_timed_to_best_exit(
  ride: Ride,
  line: Line,
  question: Question,
  side: Direction,
) -> Bool {
  run = run_of(line, side)
  boarding = run.find(busy_stop) else return false
  any leaving in 0..run.size {
    is_best_exit(line, run, boarding, leaving, question)
      and ride.stop == run[leaving]
      and ride.riding == riding_time(line, run[boarding..=leaving])
  }
}

// Whether `ride` has the heading with which `line` leaves the square, on `side`.
spec fn leaves_the_square(ride: Ride, line: Line, side: Direction) -> Bool {
  run = run_of(line, side)
  boarding = run.find(busy_stop) else return false
  ride.heading.direction == side and run.get(boarding + 1) == ride.heading.next
}

// Whether `ride` is the one that she'd really take on `line`.
pub spec fn is_true_ride(ride: Ride, line: Line, question: Question, side: Direction) -> Bool {
  ride.number == line.number
    and leaves_the_square(ride, line, side)
    and gap_for(line, question.day) == some(ride.gap)
    and calls_after_boarding(line, side, ride.stop)
    and is_her_stop(ride.stop, question)
    and ride.walking == walking_time(ride.stop, question.place)
    and is_timed_to_best_exit(ride, line, question, side)
}

// Whether she could take `ride` on `line`, by getting off at any stop that will do. This doesn't
// depend on which of them the page would choose.
pub spec fn is_possible_ride(ride: Ride, line: Line, question: Question, side: Direction) -> Bool {
  run = run_of(line, side)
  boarding = run.find(busy_stop) else return false
  ride.number == line.number
    and leaves_the_square(ride, line, side)
    and gap_for(line, question.day) == some(ride.gap)
    and not line.skipped.has(busy_stop)
    and ride.walking == walking_time(ride.stop, question.place)
    and any leaving in boarding + 1..run.size {
      is_exit(line, run[leaving], question)
        and ride.stop == run[leaving]
        and ride.riding == riding_time(line, run[boarding..=leaving])
    }
}

// A line is weighed at its best, so it never loses its place on the card by having other stops.
pub proof fn no_possible_ride_is_shorter(
  ride: Ride,
  other: Ride,
  line: Line,
  question: Question,
  side: Direction,
) {
  require is_true_ride(ride, line, question, side) and is_possible_ride(other, line, question, side)
  claim is_possible_ride(ride, line, question, side) and time_of(ride) <= time_of(other)
}

// The definition leaves nothing open, so a claim that a ride is true fixes all of it.
pub proof fn a_line_has_one_true_ride(
  a: Ride,
  b: Ride,
  line: Line,
  question: Question,
  side: Direction,
) {
  require is_true_ride(a, line, question, side) and is_true_ride(b, line, question, side)
  claim a == b
}

// Whether `miss` is true of a line that doesn't qualify. She's given it as the reason.
pub spec fn is_true_reason(miss: Miss, line: Line, question: Question, side: Direction) -> Bool {
  if gap_for(line, question.day) is none { return miss == :not_today }
  run = run_of(line, side)
  boarding = run.find(busy_stop) else return miss == :nowhere_near
  if line.skipped.has(busy_stop) { return miss == :drives_past(busy_stop) }
  (behind, ahead) = (run[..boarding], run[boarding..])
  match miss {
    :not_today | :never_passes(_) | :wrong_way => false
    :drives_past(stop) => is_her_stop(stop, question) and ahead.has(stop) and line.skipped.has(stop)
    :already_been(stop) => is_her_stop(stop, question) and behind.has(stop) and not ahead.has(stop)
    :nowhere_near => every stop in run { not is_her_stop(stop, question) }
  }
}
