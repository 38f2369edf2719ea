// The two trips, and where she waits on each.
import ./city { Stop }
import ./line { Direction }

pub table Trip | label: Str {
  there        | "Going there"
  back         | "Coming back"
}

// Going there, she waits on one side of the square. Coming back she has a stop, unless none has a
// card.
pub type Origin = square(side: Direction) | stop(Stop) | no_stop

pub fn Origin.trip(self) -> Trip {
  if self is :square(_) { :there } else { :back }
}
