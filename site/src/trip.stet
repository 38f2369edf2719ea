// The two trips, and where she waits on each.
import ./city { Stop }

pub table Trip | label: Str {
  there        | "Going there"
  back         | "Coming back"
}

// Going there, she waits at the square. Coming back she has a stop, unless none has a card.
pub type Origin = square | stop(Stop) | no_stop

pub fn Origin.trip(self) -> Trip {
  if self == :square { :there } else { :back }
}
