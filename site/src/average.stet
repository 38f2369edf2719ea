// How long the trip takes on average, for a rider who boards whichever of some lines comes first.
//
// There's no timetable, so each line's buses come at random, at the rate that its gap gives. In one
// period, the chosen lines then send `buses`, and she waits `period / buses` for the first of them.
// Each of those buses is as likely as any other to be the first, so her ride and walk are their
// means.
import ./line { period }
import ./reach { Ride }
import ./reach_rule { time_of }

pub spec fn bus_count(rides: [Ride]) -> Int { rides.sum(ride => period / ride.gap) }

// The code and the claims both divide the period by a gap, so neither would notice a remainder.
pub proof fn buses_are_counted_exactly(ride: Ride) { claim bus_count([ride]) * ride.gap == period }

// The expected total, to the door, is `minute_count(rides) / bus_count(rides)`.
pub spec fn minute_count(rides: [Ride]) -> Int {
  period + rides.sum(ride => period / ride.gap * time_of(ride))
}

// The part of `minute_count(rides)` that's spent on foot.
pub spec fn walking_count(rides: [Ride]) -> Int {
  rides.sum(ride => period / ride.gap * ride.walking)
}

// Whether `a` has a lower expected total than `b`. With no lines she waits forever, so any lines
// at all are quicker than none.
pub spec fn is_quicker(a: [Ride], b: [Ride]) -> Bool {
  minute_count(a) * bus_count(b) < minute_count(b) * bus_count(a)
}

pub proof fn no_quicker_is_transitive(a: [Ride], b: [Ride], c: [Ride]) {
  require not is_quicker(a, b) and not is_quicker(b, c)
  claim not is_quicker(a, c)

  prove if bus_count(b) == 0 { b.is_empty() and bus_count(a) == 0 and a.is_empty() }
}

// An expected total, as the exact fraction `minutes / buses`. Nothing is decided by a rounded one.
// `walking` is the part of `minutes` that's spent on foot.
pub type Average {
  pub readonly minutes: Int = period,
  pub readonly walking: Int = 0,
  pub readonly buses: Int = 0,
}

// An average as it's shown, in tenths of a minute.
pub data Estimate { wait: Int, ride: Int, walk: Int, total: Int }

pub fn Average.of(rides: [Ride]) -> Average {
  claim result.buses == bus_count(rides) and result.minutes == minute_count(rides)
  claim result.walking == walking_count(rides)

  var average = Average {}
  for ride in rides { average.add(ride) }
  average
}

pub fn Average.add(edit self, ride: Ride) {
  buses = period / ride.gap
  @buses += buses
  @minutes += buses * ride.time()
  @walking += buses * ride.walking
}

// The same trip, if she first walks for `minutes` to the stop.
pub fn Average.after_walking(self, minutes: Int) -> Average {
  on_foot = minutes * @buses
  Average { minutes: @minutes + on_foot, walking: @walking + on_foot, buses: @buses }
}

// Whether a bus that's here now, and is `minutes` from the door, beats waiting on.
pub fn Average.is_beaten_by(self, minutes: Int) -> Bool { minutes * @buses < @minutes }

pub fn Average.is_below(self, other: Average) -> Bool {
  @minutes * other.buses < other.minutes * @buses
}

// This is none if there's no bus to wait for. The running totals are what's rounded, and the ride
// and the walk are their differences, so that the figures add up.
pub fn Average.estimate(self) -> Estimate? {
  claim (result is none) == (@buses == 0)
  claim if result is some(shown) and @buses > 0 and @minutes >= 0 {
    is_nearest_tenth(shown.wait, period, @buses)
      and is_nearest_tenth(shown.total, @minutes, @buses)
      and shown.wait + shown.ride + shown.walk == shown.total
  }

  claim if result is some(shown) and @buses > 0 and @minutes >= @walking {
    is_nearest_tenth(shown.wait + shown.ride, @minutes - @walking, @buses)
  }

  if @buses == 0 { return none }
  (wait, total) = (nearest_tenths(period, @buses), nearest_tenths(@minutes, @buses))
  to_her_stop = nearest_tenths(@minutes - @walking, @buses)
  Estimate { wait, ride: to_her_stop - wait, walk: total - to_her_stop, total }
}

// Whether `tenths` is within half a tenth of `minutes / buses`. An exact half goes up.
pub spec fn is_nearest_tenth(tenths: Int, minutes: Int, buses: Int) -> Bool {
  (2 * tenths - 1) * buses <= 20 * minutes < (2 * tenths + 1) * buses
}

fn nearest_tenths(minutes: Int, buses: Int) -> Int { (20 * minutes + buses) / (2 * buses) }
