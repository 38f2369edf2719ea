// Positions in the city, and how far apart they are.

// The city fits in a square this many meters wide.
pub const city_size = 6400

pub const walking_meters_a_minute = 75

pub type Coordinate = Int where 0 <= it <= city_size

// Meters east and south of the map's top left corner.
pub data Point { x: Coordinate, y: Coordinate }

// The distance in a straight line. It's rounded up, so no walk is ever understated.
pub fn meters_between(a: Point, b: Point) -> Int {
  spec exact_squared = (a.x - b.x) * (a.x - b.x) + (a.y - b.y) * (a.y - b.y)
  claim 0 <= result <= 2 * city_size
  claim result * result >= exact_squared
  claim result == 0 or (result - 1) * (result - 1) < exact_squared

  (across, down) = (a.x - b.x, a.y - b.y)
  squared = across * across + down * down
  root = squared.isqrt()
  if root * root == squared { root } else { root + 1 }
}

pub fn walking_minutes(meters: Int) -> Int { meters.ceil_div(walking_meters_a_minute) }

expect meters_between(Point { x: 100, y: 500 }, Point { x: 400, y: 100 }) == 500
expect meters_between(Point { x: 0, y: 0 }, Point { x: 500, y: 1 }) == 501
expect [0, 75, 76].map(walking_minutes) == [0, 1, 2]
