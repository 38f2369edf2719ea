// The first rule: a line qualifies only if it reaches her stop after the boarding point, in that
// direction and on that day. reach_rule.stet defines the terms that the claims use.
import ./city { Place, Stop, busy_stop }
import ./geometry { walking_minutes }
import ./line { Day, Direction, Gap, Heading, Line }
import ./reach_rule {
  her_stop_never_strands_her, is_best_exit, is_exit, is_true_reason, is_true_ride, qualifies,
  stop_at, strands_her, time_by, time_of, walk_from,
}
import ./trip { Origin }

pub const shortest_walk = 100
pub const longest_walk = 1000
pub const walk_step = 50

pub type WalkLimit = Int where shortest_walk <= it <= longest_walk

// What the rider tells us on either trip. `walk_limit` is in meters.
pub data Question { place: Place, walk_limit: WalkLimit, day: Day }

// She boards the line `number` as it leaves with `heading`, gets off at `stop`, and walks to the
// door. `riding` and `walking` are in whole minutes. A ride back ends at the square, with no walk.
pub data Ride {
  key number: Text,
  key heading: Heading,
  gap: Gap,
  riding: Int,
  stop: Stop,
  walking: Int,
}

// The minutes from boarding to the door, by which lines are weighed.
pub fn Ride.time(self) -> Int {
  claim result == time_of(self)

  @riding + @walking
}

// What tells its bus from the others at her stop.
pub fn Ride.bus(self) -> (Text, Heading) { (@number, @heading) }

// Her card groups its lines by where she gets off, or by their heading if she's coming back.
pub fn Ride.listed_under(self, origin: Origin) -> Stop {
  if origin.trip() == :there { @stop } else { @heading.next }
}

// Why a line doesn't qualify. The last two are only for coming back.
pub type Miss =
  | not_today
  | drives_past(Stop)
  | already_been(Stop)
  | nowhere_near
  | never_passes(Stop)
  | wrong_way

pub type Reach = arrives(Ride) | misses(Miss)

// She'd get off at a stop that's within her limit, unless it's no closer than where she started.
pub fn Question.accepts(self, stop: Stop) -> Bool {
  meters = stop.meters_to(@place)
  meters <= @walk_limit and meters < busy_stop.meters_to(@place)
}

pub fn reach(line: Line, question: Question, side: Direction) -> Reach {
  claim (result is :arrives(_)) == qualifies(line, question, side)
  claim if result is :arrives(ride) { is_true_ride(ride, line, question, side) }
  claim if result is :misses(miss) { is_true_reason(miss, line, question, side) }

  // No bus leaves her with more walking than she agreed to, or than if she'd never boarded.
  claim if result is :arrives(ride) { not strands_her(ride.stop, question) }

  // A ride that took no time would win its place on every card.
  claim if result is :arrives(ride) { ride.riding > 0 }

  gap = line.gap_on(question.day) else return :misses(:not_today)
  path = line.path_toward(side)
  boarding = path.find(busy_stop) else return :misses(:nowhere_near)
  if line.skipped.has(busy_stop) { return :misses(:drives_past(busy_stop)) }
  leaving =
    best_exit(line, path, boarding, question) else return :misses(why_not(path, boarding, question))

  // These two positions show that her stop comes after the square.
  prove stop_at(line, side, boarding) == busy_stop
  prove stop_at(line, side, leaving) == path[leaving]

  proof her_stop_never_strands_her(path[leaving], question)

  heading = Heading { direction: side, next: path[boarding + 1] }
  riding = line.minutes_along(path[boarding..=leaving])
  walking = walking_minutes(path[leaving].meters_to(question.place))
  :arrives(Ride { number: line.number, heading, gap, riding, stop: path[leaving], walking })
}

// The position in `path` at which to get off, which is the one with the least time to the door. In
// a tie it's the one with fewer meters to walk, and then the earlier.
fn best_exit(line: Line, path: [Stop], boarding: Size, question: Question) -> Int? {
  claim match result {
    some(found) => is_best_exit(line, path, boarding, found, question)
    none => every later in boarding + 1..path.size { not is_exit(line, path[later], question) }
  }

  var best: Int? = none, least = (0, 0)
  for position in boarding + 1..path.size {
    invariant match best {
      some(found) => is_best_exit(line, path[..position], boarding, found, question)
        and least
          == (
            time_by(line, path, boarding, found, question.place),
            walk_from(path[found], question.place),
          )
      none => every later in boarding + 1..position { not is_exit(line, path[later], question) }
    }

    stop = path[position]
    if not question.accepts(stop) or line.skipped.has(stop) { continue }
    meters = stop.meters_to(question.place)
    time = line.minutes_along(path[boarding..=position]) + walking_minutes(meters)
    if best is none or (time, meters) < least { (best, least) = (position, (time, meters)) }
  }

  best
}

// Explains a line that runs today, but has no stop ahead at which she can get off.
fn why_not(path: [Stop], boarding: Size, question: Question) -> Miss {
  if path[boarding..].first_where(stop => question.accepts(stop)) is some(stop) {
    return :drives_past(stop)
  }

  if path[..boarding].last_where(stop => question.accepts(stop)) is some(stop) {
    return :already_been(stop)
  }

  :nowhere_near
}
