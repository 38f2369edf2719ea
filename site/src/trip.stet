// The two trips, and where she waits on each.
import ./city { Stop, busy_stop }
import ./line { Direction, Heading, Line }

pub table Trip | label: Str {
  there        | "Going there"
  back         | "Coming back"
}

// Going there, she waits on one side of the square. Coming back she has a stop, unless none has a
// card.
pub type Origin = square(side: Direction) | stop(Stop) | no_stop

pub fn Origin.trip(self) -> Trip {
  if self is :square(_) { :there } else { :back }
}

pub fn Origin.waiting_stop(self) -> Stop? {
  match self {
    :square(_) => busy_stop
    :stop(stop) => stop
    :no_stop => none
  }
}

// The ways in which she could board `line`. At the square, she only sees her own side's buses.
pub fn Origin.headings_of(self, line: Line) -> List<Heading> {
  headings = line.headings_from(@waiting_stop() else return [])
  if self is :square(side) {
    headings.filter(heading => heading.direction == side)
  } else {
    headings
  }
}
