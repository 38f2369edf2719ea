// The second rule: a slower line joins the card only when including it lowers the expected total of
// waiting, riding and walking. card_proofs.stet shows that this follows from the claims here.
import ./average { Average, bus_count, minute_count, walking_count }
import ./city { Stop }
import ./family_rule { comes_under }
import ./reach { Ride }
import ./reach_rule { time_of }
import ./trip { Origin }

// The lines that get there, split into those to flag down and those to let pass.
pub type Card { pub readonly flagged: List<Ride>, pub readonly passed: List<Ride> }
  // The card's own expected total is the cutoff. A line is on it just when its time is shorter.
  claim every ride in @flagged { time_of(ride) * bus_count(@flagged) < minute_count(@flagged) }
  claim every ride in @passed {
    time_of(ride) * bus_count(@flagged) >= minute_count(@flagged)
  }
  // The chart and the habits rely on the fastest coming first.
  claim is_fastest_first(@flagged) and is_fastest_first(@passed)

spec fn is_fastest_first(rides: [Ride]) -> Bool {
  every later in 0..rides.size {
    every earlier in 0..later { time_of(rides[earlier]) <= time_of(rides[later]) }
  }
}

// Takes the lines from the fastest to the slowest, for as long as each beats waiting for those that
// came before it.
pub fn Card.new(rides: [Ride]) -> Card {
  claim is_permutation(result.flagged + result.passed, rides)

  // She's never left with an empty card while some bus would get her there.
  claim result.flagged.is_empty() == rides.is_empty()

  fastest_first = rides.sorted_by(ride => ride.time())
  var average = Average.of([]), taken = 0
  while taken < fastest_first.size and average.is_beaten_by(fastest_first[taken].time()) {
    invariant 0 <= taken <= fastest_first.size and average.buses >= 0
    invariant average.buses == bus_count(fastest_first[..taken])
    invariant average.minutes == minute_count(fastest_first[..taken])
    invariant taken == 0 or time_of(fastest_first[taken - 1]) * average.buses < average.minutes

    average.add(fastest_first[taken])
    taken += 1
  }

  Card { flagged: fastest_first[..taken], passed: fastest_first[taken..] }
}

// All the lines that get there, fastest first.
pub fn Card.rides(self) -> List<Ride> {
  claim is_permutation(result, @flagged + @passed) and is_fastest_first(result)

  @flagged + @passed
}

pub fn Card.average(self) -> Average {
  claim result.buses == bus_count(@flagged) and result.minutes == minute_count(@flagged)
  claim result.walking == walking_count(@flagged)

  Average.of(@flagged)
}

// The figure that she's told to compare a line's time with, in hundredths of a minute. It's none if
// the card is empty.
pub fn Card.cutoff(self) -> Int? {
  spec buses = bus_count(@flagged)
  spec minutes = minute_count(@flagged)
  claim (result is none) == @flagged.is_empty()

  // If she goes by this figure, she takes just the lines that are on the card.
  claim if result is some(shown) and minutes >= 0 {
    (every ride in @flagged { 100 * time_of(ride) < shown })
      and every ride in @passed { 100 * time_of(ride) >= shown }
  }

  // It's within half a tenth of the expected total.
  claim if result is some(shown) and minutes >= 0 {
    (shown - 5) * buses <= 100 * minutes < (shown + 5) * buses
  }

  average = @average()
  tenths = (try average.estimate()).total
  if @flagged.all(ride => 10 * ride.time() < tenths) { return 10 * tenths }

  // The total is so close above a time that rounding to a tenth would make them look equal.
  hundredths = (100 * average.minutes).ceil_div(average.buses)
  prove if minutes >= 0 {
    (hundredths - 1) * buses < 100 * minutes <= hundredths * buses
  }

  hundredths
}

pub fn Card.flags(self, number: Str) -> Bool { @flagged.any(ride => ride.number == number) }

// The stops that the flagged lines are listed under, beginning with the fastest line's.
pub fn Card.groups(self, origin: Origin) -> List<Stop> {
  // The card is drawn and copied a group at a time, so each line has to come under just one.
  claim every ride in @flagged { result.count(stop => comes_under(ride, stop, origin)) == 1 }
  claim every stop in result {
    any ride in @flagged { comes_under(ride, stop, origin) }
  }

  var stops = List<Stop>()
  for ride in @flagged {
    under = ride.listed_under(origin)
    if not stops.has(under) { stops.push(under) }
  }

  stops
}
