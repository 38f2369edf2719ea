// How rides are drawn on the map. Where several share a street, they run side by side.
import ./city { Stop }
import ./line { Direction, Line }

// These are in meters, as the map is.
const lane_width = 34.0
const widest_bundle = 170.0

// The stops from `start` up to `exit`, which has to be one that the bus goes on to.
pub fn stretch_to(line: Line, direction: Direction, start: Stop, exit: Stop) -> List<Stop> {
  onward = line.path_from(start, direction)
  last = onward.find(exit) else panic("{line.number} doesn't go on to {exit.label}")
  onward[..=last]
}

// The `points` of a polyline through the middle of each stop.
pub fn centerline(stops: [Stop]) -> Text { stops.map(stop => "{stop.x},{stop.y}").join(" ") }

// The `points` of a polyline for `paths[index]`, which keeps to its own lane of each street.
pub fn strand(paths: [List<Stop>], index: Int) -> Text {
  path = paths[index]
  var points = List<Text>()
  for i in 1..path.size {
    (from, to) = (path[i - 1], path[i])
    sharing = paths.count(other => uses_street(other, from, to))
    lane = paths[..index].count(other => uses_street(other, from, to))
    (across, down) = sideways(from, to, lane_offset(lane, sharing))
    for stop in [from, to] { points.push("{stop.x + across},{stop.y + down}") }
  }

  points.join(" ")
}

// Every street that has a bus, once each.
pub fn streets(lines: [Line]) -> List<(Stop, Stop)> {
  var found = List<(Stop, Stop)>()
  for line in lines {
    for i in 1..line.path.size {
      (from, to) = (line.path[i - 1], line.path[i])
      if not found.has((from, to)) and not found.has((to, from)) { found.push((from, to)) }
    }
  }

  found
}

fn uses_street(path: [Stop], from: Stop, to: Stop) -> Bool {
  for i in 1..path.size {
    if path[i - 1] == from and path[i] == to { return true }
  }

  false
}

// How far a lane is from the middle of its street. The lanes narrow when there are many.
fn lane_offset(lane: Int, lanes: Int) -> F64 {
  (F64(lane) - F64(lanes - 1) / 2.0) * min(lane_width, widest_bundle / F64(lanes))
}

// A step of `meters` to the right, for someone who faces from one stop to the other.
fn sideways(from: Stop, to: Stop, meters: F64) -> (Int, Int) {
  (across, down) = (F64(to.x - from.x), F64(to.y - from.y))
  scale = meters / (across * across + down * down).sqrt()
  (whole(-down * scale), whole(across * scale))
}

fn whole(meters: F64) -> Int { meters.round().to_int() else panic("a street has no length") }

test "two rides share a street side by side, and one alone keeps to the middle" {
  paths: List<List<Stop>> = [[:relogio, :matriz], [:relogio, :matriz, :ouvidor]]
  expect strand(paths, 0) == "3000,2683 3600,2683"
  expect strand(paths, 1) == "3000,2717 3600,2717 3600,2700 4200,2700"
}
