// How much of the map each thing on it takes, in meters. These follow the sizes in city_map.css,
// place_pins.css and scenery.css, and city_map.tests checks the outcome in a browser.
import ./city { Place, Stop, busy_stop }
import ./trip { Trip }

// The part of the city that the map shows.
pub const map_width = 6300
pub const map_height = 5250

// The styles tell three sizes of map apart, from 270, 432 and 624 pixels wide. Pins and their names
// take the most meters at the narrow end of each, so that's what is given here. The other columns
// are heights of lettering, and a small map doesn't name the places.
pub table MapSize | pin: Int | stop_lettering: Int | square_lettering: Int | place_lettering: Int? {
  small           | 514      | 170                 | 170                   | none
  medium          | 321      | 125                 | 135                   | 132
  large           | 234      | 110                 | 135                   | 92
}

pub data Area { left: Int, top: Int, right: Int, bottom: Int }

pub fn Area.around(x: Int, y: Int, width: Int, height: Int) -> Area {
  Area { left: x - width / 2, top: y - height / 2, right: x + width / 2, bottom: y + height / 2 }
}

pub fn Area.middle_x(self) -> Int { (@left + @right) / 2 }

pub fn Area.middle_y(self) -> Int { (@top + @bottom) / 2 }

pub fn Area.overlaps(self, other: Area) -> Bool {
  @left < other.right and other.left < @right and @top < other.bottom and other.top < @bottom
}

// The square of the distance from its nearest point to `stop`.
pub fn Area.squared_distance(self, stop: Stop) -> Int {
  across = max(0, max(@left - stop.x, stop.x - @right))
  down = max(0, max(@top - stop.y, stop.y - @bottom))
  across * across + down * down
}

// How wide `text` may be in bold. The browser chooses the font, so this allows for a wide one.
pub fn room_for(text: Str, lettering: Int) -> Int {
  var hundredths = 0
  for letter in text.chars {
    hundredths += match letter {
      'f' | 'i' | 'í' | 'j' | 'l' | 'r' | 't' | 'I' | ' ' | '’' => 40
      'm' | 'w' | 'M' => 102
      'A'..='Z' => 78
      else => 68
    }
  }

  hundredths * lettering / 100
}

// Centered on `x`, and standing on `baseline`.
fn text_area(text: Str, x: Int, baseline: Int, lettering: Int) -> Area {
  Area.around(x, baseline - lettering * 35 / 100, room_for(text, lettering), lettering * 12 / 10)
}

// The pin that she chose is larger, and has a rim.
pub fn pin_area(place: Place, size: MapSize, is_chosen: Bool) -> Area {
  width = if is_chosen { size.pin * 136 / 100 } else { size.pin }
  Area.around(place.x, place.y, width, width)
}

// This reaches back to the pin, since the name moves closer as the map gets wider.
pub fn place_name_area(place: Place, size: MapSize, is_chosen: Bool) -> Area? {
  percent = if is_chosen { 115 } else { 100 }
  (pin, lettering) = (size.pin * percent / 100, (try size.place_lettering) * percent / 100)
  (x, y, line) = (Int(place.x), Int(place.y), lettering * 12 / 10)
  if place == :beach {
    right = x + pin * 68 / 100 + room_for("Grande", lettering)
    return Area { left: x + MapSize.large.pin / 2, top: y - line, right, bottom: y + line }
  }

  half = room_for(place.label, lettering) / 2
  bottom = y + pin * 54 / 100 + line
  Area { left: x - half, top: y + MapSize.large.pin / 2, right: x + half, bottom }
}

// The ring round a stop where she gets off or waits.
pub fn ring_area(stop: Stop) -> Area { Area.around(stop.x, stop.y, 150, 150) }

// The number of a line that she has picked, beside the stop where it ends.
pub fn terminus_area(stop: Stop) -> Area { Area.around(stop.x - 225, stop.y, 350, 170) }

pub table square_name(trip: Trip) -> Str {
  :there => "You"
  :back  => "The square"
}

// The square, the scenery's names and the zoom buttons, which a small map has underneath it.
pub fn landmark_areas(size: MapSize, trip: Trip) -> List<Area> {
  var areas: List<Area> = [
    Area.around(busy_stop.x, busy_stop.y, 240, 240),
    text_area(square_name(trip), busy_stop.x, busy_stop.y - 165, size.square_lettering),
    text_area("Oceano Atlântico", 5560, 4700, 100),
    text_area("Lagoa das Garças", 1960, 4270, 100),
    text_area("Serra Azul", 720, 420, 100),
    text_area("1 km", 800, 5060, 100),
  ]

  if size != :small {
    areas.push(Area { left: 4660, top: 4660, right: map_width, bottom: map_height })
  }

  areas
}
