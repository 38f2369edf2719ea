// A bus line: where it goes, on which days, and how long it takes.
import ./city { Stop }
import ./geometry { meters_between }
import ./reach_rule { riding_time }

// Buses are counted over this many minutes. Every gap divides it, so that the sums are exact.
pub const period = 3600

pub const minutes_at_a_stop = 1

pub table Day | label: Str | plural: Str {
  weekday     | "Weekday"  | "weekdays"
  saturday    | "Saturday" | "Saturdays"
  sunday      | "Sunday"   | "Sundays"
}

// The way that a bus is facing as it leaves the square. Each has its own side of the avenue.
pub table Direction | label: Str     | phrase: Str {
  hills             | "To the hills" | "toward the hills"
  sea               | "To the sea"   | "toward the sea"
}

// The way that a bus leaves the stop where she waits. `next` is the next stop on its route, even
// one that it drives past.
pub data Heading { direction: Direction, next: Stop }

pub table Service | label: Str | meters_a_minute: Int {
  local           | "Local"    | 250
  express         | "Express"  | 400
  minibus         | "Minibus"  | 180
}

// The average number of minutes from one of a line's buses to the next.
pub type Gap = Int where 5 <= it <= 120 and period % it == 0

// A line has no gap for a day on which it doesn't run.
pub data Gaps { weekday: Gap? = none, saturday: Gap? = none, sunday: Gap? = none }

// `path` is in the order of a bus that leaves the square toward the sea, and the other direction
// is its reverse. Everyone gets off at the end, even where a circular line ends as it began.
// `skipped` has the stops on the path that the bus drives past.
pub data Line {
  key number: Text,
  service: Service = :local,
  gaps: Gaps,
  path: List<Stop>,
  skipped: List<Stop> = [],
}

// `weekday` is from 1 for Monday to 7 for Sunday.
pub table day_of_week(weekday: Int) -> Day {
  6    => :saturday
  7    => :sunday
  else => :weekday
}

pub fn Direction.opposite(self) -> Direction {
  if self == :sea { :hills } else { :sea }
}

pub fn Line.gap_on(self, day: Day) -> Gap? {
  match day {
    :weekday => @gaps.weekday
    :saturday => @gaps.saturday
    :sunday => @gaps.sunday
  }
}

pub fn Line.path_toward(self, direction: Direction) -> List<Stop> {
  if direction == :sea { @path } else { @path.reversed() }
}

// The rest of the run, beginning with `stop`, which has to be on the path.
pub fn Line.path_from(self, stop: Stop, direction: Direction) -> List<Stop> {
  path = @path_toward(direction)
  start = path.find(stop) else panic("{@number} doesn't pass {stop.label}")
  path[start..]
}

// The ways in which she could board it at `stop`. She can't if it drives past, or its run ends
// there.
pub fn Line.headings_from(self, stop: Stop) -> List<Heading> {
  if not @path.has(stop) or @skipped.has(stop) { return [] }
  Direction.all.filter_map(direction => Heading {
    direction,
    next: try @path_from(stop, direction).get(1),
  })
}

pub fn Line.is_circular(self) -> Bool { @path.first() == @path.last() }

// The last stop, which is what the sign on the front of the bus says.
pub fn Line.terminus(self, direction: Direction) -> Stop {
  @path_toward(direction).last() else panic("a line has no stops")
}

// How long the bus takes from the first stop of `stretch` to the last.
pub fn Line.minutes_along(self, stretch: [Stop]) -> Int {
  claim result >= 0
  claim result == riding_time(self, stretch)

  var minutes = 0
  for i in 1..stretch.size {
    meters = meters_between(stretch[i - 1].point(), stretch[i].point())
    minutes += meters.ceil_div(@service.meters_a_minute)
    if not @skipped.has(stretch[i]) { minutes += minutes_at_a_stop }
  }

  minutes
}
