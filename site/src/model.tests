// A slow, plain answer to a question, written from README.md. It shares only the city's and the
// lines' data with the code, so keep it apart from both the code and its claims.
import unicode
import ./city { Place, Stop }
import ./line { Day, Direction, Gap, Heading, Line }
import ./network { lines }
import ./reach { Question, Ride }

// `total` is the expected minutes to the door, and is none if no line gets there.
pub data PlainAnswer { flagged: List<Ride>, passed: List<Ride>, total: F64? }

// Totals that are this close count as a tie. Two that really differ are much farther apart.
const tie = 1e-9

pub fn plain_answer(question: Question, side: Direction) -> PlainAnswer {
  rides = lines
    .filter_map(line => plain_ride(line, question, side))
    .sorted_by(ride => (ride.riding + ride.walking, ride.number[..]))
  weigh(rides)
}

// `rides` are the fastest first.
fn weigh(rides: [Ride]) -> PlainAnswer {
  if rides.is_empty() { return PlainAnswer { flagged: [], passed: [], total: none } }

  // This works from the other end to the code. It drops the slowest line until that would cost her.
  var kept = rides.size
  while kept > 1 and total_of(rides[..kept - 1]) < total_of(rides[..kept]) + tie { kept -= 1 }
  PlainAnswer { flagged: rides[..kept], passed: rides[kept..], total: total_of(rides[..kept]) }
}

// In a tie, it's `side`.
pub fn plain_side(question: Question, side: Direction) -> Direction {
  hills = plain_answer(question, :hills).total else 1e9
  sea = plain_answer(question, :sea).total else 1e9
  if (hills - sea).abs() < tie { return side }
  if hills < sea { :hills } else { :sea }
}

pub fn plain_walk(stop: Stop, place: Place) -> Int { meters(stop.x - place.x, stop.y - place.y) }

fn meters(across: Int, down: Int) -> Int { rounded_up(F64(across * across + down * down).sqrt()) }

fn rounded_up(number: F64) -> Int { number.ceil().to_int() else panic("that isn't a number") }

fn total_of(rides: [Ride]) -> F64 {
  var rate = 0.0, weighted = 1.0
  for ride in rides {
    rate += 1.0 / F64(ride.gap)
    weighted += F64(ride.riding + ride.walking) / F64(ride.gap)
  }

  weighted / rate
}

fn gap_of(line: Line, day: Day) -> Gap? {
  [line.gaps.weekday, line.gaps.saturday, line.gaps.sunday][Int(day)]
}

fn speed_of(line: Line) -> F64 {
  match line.service {
    :local => 250.0
    :express => 400.0
    :minibus => 180.0
  }
}

// Follows the bus to the end of the line, with a clock that starts when she boards, and then picks
// one of the stops that would do.
fn plain_ride(line: Line, question: Question, side: Direction) -> Ride? {
  gap = try gap_of(line, question.day)
  var run = copy line.path
  if side == :hills { run.reverse() }
  while run[0] != :relogio { run.remove(0) }

  heading = Heading { direction: side, next: run[1] }
  var clock = 0, at = Stop.relogio, choices = List<Ride>()
  for stop in run[1..] {
    clock += rounded_up(F64(meters(stop.x - at.x, stop.y - at.y)) / speed_of(line))
    at = stop
    if line.skipped.has(stop) { continue }
    clock += 1
    walk = plain_walk(stop, question.place)
    if walk <= question.walk_limit and walk < plain_walk(:relogio, question.place) {
      walking = rounded_up(F64(walk) / 75.0)
      choices.push(Ride { number: line.number, heading, gap, riding: clock, stop, walking })
    }
  }

  choices.min_by(it => (it.riding + it.walking, plain_walk(it.stop, question.place), it.riding))
}

// A stop that has a card for coming back. `total` counts the walk, and `answer.total` doesn't.
pub data PlainStop { stop: Stop, meters: Int, walking: Int, answer: PlainAnswer, total: F64 }

// The best is first.
pub fn plain_stops(question: Question) -> List<PlainStop> {
  var stops = List<PlainStop>()
  for stop in Stop.all {
    walk = plain_walk(stop, question.place)
    if walk > question.walk_limit or walk >= plain_walk(:relogio, question.place) { continue }
    rides = lines
      .flat_map(
        line => Direction.all.filter_map(way => plain_ride_back(line, way, question.day, stop))
      )
      .sorted_by(ride => (ride.riding, ride.number[..], spelling(ride.heading.next)))
    (answer, walking) = (weigh(rides), rounded_up(F64(walk) / 75.0))
    at_the_stop = answer.total else continue
    stops.push(PlainStop { stop, meters: walk, walking, answer, total: F64(walking) + at_the_stop })
  }

  stops.sort_by(it => (it.meters, spelling(it.stop)))
  stops.sort_with((a, b) => a.total < b.total - tie)
  stops
}

fn spelling(stop: Stop) -> List<u8> { unicode.nfd(stop.label).bytes.filter(byte => byte < 128) }

// Follows the bus from the start of its run. She boards when it stops for her, and stays on until
// the square.
fn plain_ride_back(line: Line, direction: Direction, day: Day, her_stop: Stop) -> Ride? {
  gap = try gap_of(line, day)
  run = if direction == :hills { line.path.reversed() } else { line.path }
  var heading: Heading? = none, clock = 0
  for i in 1..run.size {
    (at, next) = (run[i - 1], run[i])
    if at == her_stop and not line.skipped.has(at) { heading = Heading { direction, next } }
    boarded = heading else continue
    clock += rounded_up(F64(meters(next.x - at.x, next.y - at.y)) / speed_of(line))
    if line.skipped.has(next) { continue }
    clock += 1
    if next == :relogio {
      return Ride {
        number: line.number,
        heading: boarded,
        gap,
        riding: clock,
        stop: next,
        walking: 0,
      }
    }
  }

  none
}

// A sign on the card, with the lines that it stands for. `name` is such as "5110" or "Any 875".
pub data PlainSign { name: Text, rides: List<Ride> }

// What's written under it.
pub fn PlainSign.captions(self) -> List<Text> {
  if @rides.size == 1 { return ["{@rides[0].riding} min ride"] }
  @rides.map(ride => "{ride.number[3..]} {ride.riding} min")
}

// The list of numbers in a row of the copy.
pub fn plain_list(signs: [PlainSign]) -> Text {
  signs.map(sign => sign.name.replace("Any", "any")).join(", ")
}

// `rides` are the card's under one stop, or under one heading if she's coming back. Then `back` has
// her stop and her whole card.
pub fn plain_signs(rides: [Ride], day: Day, back: (Stop, List<Ride>)? = none) -> List<PlainSign> {
  var running = lines.filter(line => gap_of(line, day) is not none), strays = List<Line>()
  if back is some((stop, whole_card)) {
    running.retain(line => line.path.has(stop))
    strays = running.filter(line => whole_card.all(ride => ride.number != line.number))
    running.retain(line => neighbors(line, stop).has(rides[0].heading.next))
  }

  in_sight = running.map(line => line.number)

  var signs = Map<Text, List<Ride>>()
  for ride in rides {
    digits = ride.number.first_bytes(3)
    kin = in_sight.filter(number => number.starts_with(digits) and number.to_int() is none)
    folds = kin.has(ride.number)
      and kin.size >= 2
      and kin.all(number => rides.any(other => other.number == number))
      and not strays.any(line => line.number.starts_with(digits) and line.number.to_int() is none)
    signs.get_or_insert(if folds { "Any {digits}" } else { ride.number }, []).push(ride)
  }

  signs.map((name, its_rides) => PlainSign { name, rides: its_rides })
}

// The stops that `line` can be heading for as it leaves `stop`.
fn neighbors(line: Line, stop: Stop) -> List<Stop> {
  [line.path, line.path.reversed()].filter_map(run => run.get((try run.find(stop)) + 1))
}
