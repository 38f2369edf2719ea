// Three ways to choose a bus, so that the card can be compared with the two obvious ones.
import ./card { Card }
import ./reach { Ride }

pub table Habit | label: Str {
  fastest_only  | "Only the fastest"
  follow_card   | "The card"
  any_that_goes | "Any that gets there"
}

// The lines that a rider with this habit would board.
pub fn Habit.rides(self, card: Card) -> List<Ride> {
  match self {
    :fastest_only => card.flagged.filter(ride => ride.time() == card.flagged[0].time())
    :follow_card => card.flagged
    :any_that_goes => card.rides()
  }
}
