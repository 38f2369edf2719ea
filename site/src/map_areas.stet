// How much of the map each thing on it takes, in meters. city_map.tests checks the outcome in a
// browser.
import ./city { Place, Stop, busy_stop }
import ./map_layout {
  MapSize, SceneryName, her_stop_radius, is_named_beside_its_pin, map_height, map_width,
  plate_height, plate_offset, plate_width, ring_thickness, square_name, square_name_rise,
  square_radius,
}
import ./trip { Trip }

pub data Area { left: Int, top: Int, right: Int, bottom: Int }

pub fn Area.around(x: Int, y: Int, width: Int, height: Int) -> Area {
  Area { left: x - width / 2, top: y - height / 2, right: x + width / 2, bottom: y + height / 2 }
}

pub fn Area.middle_x(self) -> Int { (@left + @right) / 2 }

pub fn Area.middle_y(self) -> Int { (@top + @bottom) / 2 }

pub fn Area.overlaps(self, other: Area) -> Bool {
  @left < other.right and other.left < @right and @top < other.bottom and other.top < @bottom
}

// The square of the distance from its nearest point to `stop`.
pub fn Area.squared_distance(self, stop: Stop) -> Int {
  across = max(0, max(@left - stop.x, stop.x - @right))
  down = max(0, max(@top - stop.y, stop.y - @bottom))
  across * across + down * down
}

// How wide `text` may be in bold. The browser chooses the font, so this allows for a wide one.
pub fn room_for(text: Str, lettering: Int) -> Int {
  var hundredths = 0
  for letter in text.chars {
    hundredths += match letter {
      'f' | 'i' | 'í' | 'j' | 'l' | 'r' | 't' | 'I' | ' ' | '’' => 40
      'm' | 'w' | 'M' => 102
      'A'..='Z' => 78
      else => 68
    }
  }

  hundredths * lettering / 100
}

pub fn room_for_rows(rows: [Str], lettering: Int) -> Int {
  rows.map(row => room_for(row, lettering)).max() else panic("there are no rows")
}

// Centered on `x`, and standing on `baseline`.
fn text_area(text: Str, x: Int, baseline: Int, lettering: Int) -> Area {
  Area.around(x, baseline - lettering * 35 / 100, room_for(text, lettering), lettering * 12 / 10)
}

// The pin that she chose is larger, and has a rim.
pub fn pin_area(place: Place, size: MapSize, is_chosen: Bool) -> Area {
  width = if is_chosen { size.pin * 136 / 100 } else { size.pin }
  Area.around(place.x, place.y, width, width)
}

// This reaches back to the pin, since the name moves closer as the map gets wider.
pub fn place_name_area(place: Place, size: MapSize, is_chosen: Bool) -> Area? {
  percent = if is_chosen { 115 } else { 100 }
  (pin, lettering) = (size.pin * percent / 100, (try size.place_lettering) * percent / 100)
  (x, y, line) = (Int(place.x), Int(place.y), lettering * 12 / 10)
  if is_named_beside_its_pin(place) {
    words = place.label.words().list()
    (right, rise) = (x + pin * 68 / 100 + room_for_rows(words, lettering), words.size * line / 2)
    return Area { left: x + MapSize.large.pin / 2, top: y - rise, right, bottom: y + rise }
  }

  half = room_for(place.label, lettering) / 2
  bottom = y + pin * 54 / 100 + line
  Area { left: x - half, top: y + MapSize.large.pin / 2, right: x + half, bottom }
}

// Its width is rounded up to ten meters.
fn circle_area(stop: Stop, radius: Int) -> Area {
  width = (2 * radius + ring_thickness).round_up(10)
  Area.around(stop.x, stop.y, width, width)
}

// The ring round a stop where she gets off or waits.
pub fn ring_area(stop: Stop) -> Area { circle_area(stop, her_stop_radius) }

// The number of a line that she has picked, beside the stop where it ends.
pub fn terminus_area(stop: Stop) -> Area {
  Area.around(stop.x + plate_offset, stop.y, plate_width, plate_height)
}

// scenery.css has slimmer fonts, whose words fit the room for bold lettering of this height.
const scenery_lettering = 100

// The square, the scenery's names and the zoom buttons, which a small map has underneath it.
pub fn landmark_areas(size: MapSize, trip: Trip) -> List<Area> {
  var areas: List<Area> = [
    circle_area(busy_stop, square_radius),
    text_area(
      square_name(trip),
      busy_stop.x,
      busy_stop.y - square_name_rise,
      size.square_lettering,
    ),
  ]

  for name in SceneryName.all {
    areas.push(text_area(name.label, name.x, name.y, scenery_lettering))
  }

  if size != :small {
    areas.push(Area { left: 4660, top: 4660, right: map_width, bottom: map_height })
  }

  areas
}
