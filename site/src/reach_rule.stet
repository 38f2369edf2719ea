// The first rule as a definition, which the claims hold the code to.
//
// It reads the lines and the city's tables for itself, so that a slip in one of the code's helpers
// can't hide in the claims too. The one function that it shares is `meters_between`, whose own
// claims allow just one answer.
import ./city { Place, Stop, busy_stop }
import ./geometry { Point, meters_between }
import ./line { Day, Direction, Gap, Line }
import ./reach { Question, Ride }

// This is none if the line doesn't run on `day`.
pub spec fn gap_for(line: Line, day: Day) -> Gap? {
  if day == :sunday { return line.gaps.sunday }
  if day == :saturday { line.gaps.saturday } else { line.gaps.weekday }
}

spec fn walk_from(stop: Stop, place: Place) -> Int {
  meters_between(Point { x: stop.x, y: stop.y }, Point { x: place.x, y: place.y })
}

// Her stop is any that's within her walk of the place, and closer to it than the square is.
pub spec fn is_her_stop(stop: Stop, question: Question) -> Bool {
  walk_from(stop, question.place) <= question.walk_limit
    and walk_from(stop, question.place) < walk_from(busy_stop, question.place)
}

// The square of the distance, with nothing rounded.
spec fn squared_walk(stop: Stop, place: Place) -> Int {
  (stop.x - place.x) * (stop.x - place.x) + (stop.y - place.y) * (stop.y - place.y)
}

// Whether getting off at `stop` would leave her with more walking than she agreed to, or with as
// much as if she'd never boarded.
pub spec fn strands_her(stop: Stop, question: Question) -> Bool {
  squared_walk(stop, question.place) > question.walk_limit * question.walk_limit
    or squared_walk(stop, question.place) >= squared_walk(busy_stop, question.place)
}

// The stop that a bus comes to `step` stops into its run.
pub spec fn stop_at(line: Line, direction: Direction, step: Int) -> Stop {
  require 0 <= step < line.path.size

  line.path[if direction == :sea { step } else { line.path.size - 1 - step }]
}

// Whether she can board at the square and get off at `stop` later in the same run.
spec fn calls_after_boarding(line: Line, direction: Direction, stop: Stop) -> Bool {
  not line.skipped.has(busy_stop)
    and not line.skipped.has(stop)
    and any later in 0..line.path.size {
      stop_at(line, direction, later) == stop
        and any earlier in 0..later { stop_at(line, direction, earlier) == busy_stop }
    }
}

pub spec fn qualifies(line: Line, question: Question) -> Bool {
  gap_for(line, question.day) is not none and any stop: Stop {
    calls_after_boarding(line, question.direction, stop) and is_her_stop(stop, question)
  }
}

// Whether `ride` is one that she can really take on `line`, and one that she asked for.
pub spec fn is_true_ride(ride: Ride, line: Line, question: Question) -> Bool {
  ride.number == line.number
    and gap_for(line, question.day) == some(ride.gap)
    and calls_after_boarding(line, question.direction, ride.stop)
    and is_her_stop(ride.stop, question)
}
