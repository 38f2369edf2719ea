// Buses arriving at her stop at random, as the card's arithmetic assumes that they do.
import random
import ./line { Day, Heading, Line }
import ./reach { Ride }
import ./trip { Origin }

// `after` is how long she has waited when it comes, in tenths of a minute.
pub data Bus { number: Text, heading: Heading, after: Int }

// How a wait turned out, once she boarded a bus that gets there. The parts are in tenths of a
// minute.
pub data Outcome { number: Text, wait: Int, ride: Int, walk: Int }

// An endless stream of buses. A copy gives the same buses again, so different riders can be tried
// on one stream. `kinds` has each number and heading that comes, and `rates` its buses a minute.
pub type Traffic {
  rng: random.Rng,
  kinds: List<(Text, Heading)>,
  rates: List<F64>,
  minutes: F64 = 0.0,
}

// The buses that she could board at `origin`. There has to be one on `day`.
pub fn Traffic.new(lines: [Line], day: Day, origin: Origin, seed: Int) -> Traffic {
  var traffic = Traffic { rng: random.new(seed), kinds: [], rates: [] }
  for line in lines {
    gap = line.gap_on(day) else continue
    for heading in origin.headings_of(line) {
      traffic.kinds.push((line.number, heading))
      traffic.rates.push(1.0 / F64(gap))
    }
  }

  traffic
}

pub fn Traffic.next(edit self) -> Bus {
  var rate = 0.0
  for each_rate in @rates { rate += each_rate }
  @minutes -= (1.0 - @rng.float()).ln() / rate
  index = @rng.weighted(@rates) else panic("no line runs today")
  (number, heading) = @kinds[index]
  Bus { number, heading, after: (@minutes * 10.0).round().to_int() else panic("endless wait") }
}

// Lets buses go by until one of `rides` comes. At least one of those has to run today.
pub fn Traffic.wait_for(edit self, rides: [Ride]) -> Outcome {
  require not rides.is_empty()

  loop {
    if @next().outcome_on(rides) is some(outcome) { return outcome }
  }
}

// This is none if the bus isn't one of `rides`.
pub fn Bus.outcome_on(self, rides: [Ride]) -> Outcome? {
  ride = try rides.first_where(it => it.number == @number and it.heading == @heading)
  Outcome { number: @number, wait: @after, ride: 10 * ride.riding, walk: 10 * ride.walking }
}

pub fn Outcome.total(self) -> Int { @wait + @ride + @walk }

// The mean total, in tenths of a minute, of `waits` separate waits for `rides`.
pub fn Traffic.mean_total(self, rides: [Ride], waits: Int) -> Int {
  require waits > 0

  var traffic = copy self, sum = 0
  for _ in 0..waits {
    traffic.minutes = 0.0
    sum += traffic.wait_for(rides).total()
  }

  (sum + waits / 2) / waits
}

// The bus that's in front of her, and how many she has let go by.
pub type Curb { traffic: Traffic, pub readonly bus: Bus, pub readonly passed: Int = 0 }

pub fn Traffic.at_curb(self) -> Curb {
  var traffic = copy self
  bus = traffic.next()
  Curb { traffic, bus }
}

pub fn Curb.let_pass(edit self) {
  @bus = @traffic.next()
  @passed += 1
}

// Lets this bus go, and then every other until one of `rides` comes.
pub fn Curb.skip_to(edit self, rides: [Ride]) {
  require not rides.is_empty()

  @let_pass()
  while @bus.outcome_on(rides) is none { @let_pass() }
}
