// A slow, plain answer to a question, written from README.md. It shares only the city's and the
// lines' data with the code, so keep it apart from both the code and its claims.
import ./city { Place, Stop }
import ./line { Direction, Line }
import ./network { lines }
import ./reach { Question, Ride }

// `total` is the expected minutes to the door, and is none if no line gets there.
pub data Answer { flagged: List<Ride>, passed: List<Ride>, total: F64? }

// Totals that are this close count as a tie. Two that really differ are much farther apart.
const tie = 1e-9

pub fn plain_answer(question: Question) -> Answer {
  rides = lines
    .filter_map(line => plain_ride(line, question))
    .sorted_by(ride => (ride.riding + ride.walking, ride.number[..]))
  if rides.is_empty() { return Answer { flagged: [], passed: [], total: none } }

  // This works from the other end to the code. It drops the slowest line until that would cost her.
  var kept = rides.size
  while kept > 1 and total_of(rides[..kept - 1]) < total_of(rides[..kept]) + tie { kept -= 1 }
  Answer { flagged: rides[..kept], passed: rides[kept..], total: total_of(rides[..kept]) }
}

// In a tie, it's `question`'s own side.
pub fn plain_side(question: Question) -> Direction {
  hills = plain_answer(Question { ..question, direction: :hills }).total else 1e9
  sea = plain_answer(Question { ..question, direction: :sea }).total else 1e9
  if (hills - sea).abs() < tie { return question.direction }
  if hills < sea { :hills } else { :sea }
}

pub fn plain_walk(stop: Stop, place: Place) -> Int { meters(stop.x - place.x, stop.y - place.y) }

fn meters(across: Int, down: Int) -> Int { rounded_up(F64(across * across + down * down).sqrt()) }

fn rounded_up(number: F64) -> Int { number.ceil().to_int() else panic("that isn't a number") }

fn total_of(rides: [Ride]) -> F64 {
  var rate = 0.0, weighted = 1.0
  for ride in rides {
    rate += 1.0 / F64(ride.gap)
    weighted += F64(ride.riding + ride.walking) / F64(ride.gap)
  }

  weighted / rate
}

// Follows the bus to the end of the line, with a clock that starts when she boards, and then picks
// one of the stops that would do.
fn plain_ride(line: Line, question: Question) -> Ride? {
  gap = try [line.gaps.weekday, line.gaps.saturday, line.gaps.sunday][Int(question.day)]
  speed = match line.service {
    :local => 250.0
    :express => 400.0
    :minibus => 180.0
  }

  var run = copy line.path
  if question.direction == :hills { run.reverse() }
  while run[0] != :relogio { run.remove(0) }

  var clock = 0, at = Stop.relogio, choices = List<Ride>()
  for stop in run[1..] {
    clock += rounded_up(F64(meters(stop.x - at.x, stop.y - at.y)) / speed)
    at = stop
    if line.skipped.has(stop) { continue }
    clock += 1
    walk = plain_walk(stop, question.place)
    if walk <= question.walk_limit and walk < plain_walk(:relogio, question.place) {
      walking = rounded_up(F64(walk) / 75.0)
      choices.push(Ride { number: line.number, gap, riding: clock, stop, walking })
    }
  }

  choices.min_by(it => (it.riding + it.walking, plain_walk(it.stop, question.place), it.riding))
}
