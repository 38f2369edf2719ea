// What a card promises, in the brief's own terms.
import ./average { bus_count, is_quicker, minute_count }
import ./card { Card }
import ./line { period }
import ./reach { Ride }
import ./reach_rule { time_of }

// Each line on the card lowers the expected total: she'd be worse off without it.
pub proof fn every_flagged_line_helps(card: Card, index: Int) {
  require 0 <= index < card.flagged.size
  claim is_quicker(card.flagged, card.flagged.without(index))
}

// Taken from the fastest down, each lowers the total as it joins those before it.
pub proof fn every_line_helps_as_it_joins(card: Card, index: Int) {
  require 0 <= index < card.flagged.size
  claim is_quicker(card.flagged[..=index], card.flagged[..index])

  // The earlier lines alone are no quicker than the whole card, and this ride beats even that.
  spec earlier = card.flagged[..index]
  spec ride = card.flagged[index]
  spec buses = bus_count(card.flagged)
  spec minutes = minute_count(card.flagged)
  selecting_never_helps([], card.flagged[index..], buses, minutes)
  prove buses == bus_count(earlier) + bus_count(card.flagged[index..])
  prove minutes == minute_count(earlier) + minute_count(card.flagged[index..]) - period
  prove minute_count(earlier) * buses >= bus_count(earlier) * minutes
  prove buses > 0 and bus_count(earlier) >= 0 and time_of(ride) * buses < minutes
  beats_a_higher_total(time_of(ride), minutes, buses, minute_count(earlier), bus_count(earlier))
}

// A time that's below `minutes / buses` is below any total that's at least that.
proof fn beats_a_higher_total(
  time: Int,
  minutes: Int,
  buses: Int,
  other_minutes: Int,
  other_buses: Int,
) {
  require buses > 0 and time * buses < minutes and other_minutes * buses >= other_buses * minutes
  require other_buses >= 0
  claim other_buses == 0 or time * other_buses < other_minutes
}

// No line that she lets pass would lower it.
pub proof fn no_passed_line_helps(card: Card, index: Int) {
  require 0 <= index < card.passed.size
  claim not is_quicker(card.flagged + [card.passed[index]], card.flagged)
}

// Whether `rides` has one with the same number and heading as `ride` that takes no longer.
pub spec fn is_matched_in(ride: Ride, rides: [Ride]) -> Bool {
  any own in rides { is_no_slower(own, ride) }
}

spec fn is_no_slower(own: Ride, ride: Ride) -> Bool {
  own.number == ride.number
    and own.heading == ride.heading
    and own.gap == ride.gap
    and time_of(own) <= time_of(ride)
}

// Following the card never costs her time. No other choice of its lines is quicker, in any order,
// even if she gets off them at other stops.
pub proof fn no_selection_is_quicker(card: Card, choice: [Ride]) {
  require every ride in choice { is_matched_in(ride, card.flagged + card.passed) }
  require choice.all_distinct(ride => (ride.number, ride.heading))
  claim not is_quicker(choice, card.flagged)

  selecting_never_helps(choice, card.flagged, bus_count(card.flagged), minute_count(card.flagged))
}

// How far `rides` are above the cutoff `minutes / buses`, added up over their buses, times `buses`.
spec fn excess(rides: [Ride], buses: Int, minutes: Int) -> Int {
  (minute_count(rides) - period) * buses - bus_count(rides) * minutes
}

// `savers` has a match for every ride in `choice` that's below the cutoff, and no ride that isn't.
proof fn selecting_never_helps(choice: [Ride], savers: [Ride], buses: Int, minutes: Int) {
  require every ride in savers { time_of(ride) * buses < minutes }
  require every ride in choice {
    is_matched_in(ride, savers) or time_of(ride) * buses >= minutes
  }

  require choice.all_distinct(ride => (ride.number, ride.heading)) and buses >= 0
  claim excess(choice, buses, minutes) >= excess(savers, buses, minutes)
  decreases choice.size + savers.size

  if choice.last() is some(last) {
    spec rest = choice[..choice.size - 1]
    excess_without(choice, choice.size - 1, buses, minutes)
    prove choice.without(choice.size - 1) == rest
    if savers.find_where(own => is_no_slower(own, last)) is some(index) {
      excess_without(savers, index, buses, minutes)
      selecting_never_helps(rest, savers.without(index), buses, minutes)
    } else {
      selecting_never_helps(rest, savers, buses, minutes)
    }
  } else if not savers.is_empty() {
    // Each saver that she leaves out gives up a saving.
    excess_without(savers, 0, buses, minutes)
    selecting_never_helps(choice, savers.without(0), buses, minutes)
  }
}

proof fn excess_without(rides: [Ride], index: Int, buses: Int, minutes: Int) {
  require 0 <= index < rides.size

  spec ride = rides[index]
  claim excess(rides, buses, minutes)
    == excess(rides.without(index), buses, minutes)
      + period / ride.gap * (time_of(ride) * buses - minutes)
}
