// Where things are drawn on the map, and how large, in meters. The views draw from these, and
// map_areas.stet works out from them how much room each thing takes.
import ./city { Place }
import ./trip { Trip }

// The part of the city that the map shows.
pub const map_width = 6300
pub const map_height = 5250

// The styles tell three sizes of map apart, from 270, 432 and 624 pixels wide. They're handed the
// heights of the stops' and the square's lettering. Pins and their names are sized in pixels, in
// place_pins.css, so those columns have the most meters that they take, which is at the narrow end
// of each size. A small map doesn't name the places.
pub table MapSize | pin: Int | stop_lettering: Int | square_lettering: Int | place_lettering: Int? {
  small           | 514      | 170                 | 170                   | none
  medium          | 321      | 125                 | 135                   | 132
  large           | 234      | 110                 | 135                   | 92
}

// The words in the scenery. Each is centered on `x`, and stands on `y`.
pub table SceneryName | label: Str         | x: Int | y: Int {
  ocean               | "Oceano Atlântico" | 5560   | 4700
  lagoon              | "Lagoa das Garças" | 1960   | 4270
  hills               | "Serra Azul"       | 720    | 420
  scale               | "1 km"             | 800    | 5060
}

// The rings round the square, and round a stop where she gets off or waits.
pub const square_radius = 105
pub const her_stop_radius = 62
pub const ring_thickness = 26

// The square's name stands this far above its middle.
pub const square_name_rise = 165

pub table square_name(trip: Trip) -> Str {
  :there => "You"
  :back  => "The square"
}

// The number of a line that she has picked is on a plate, whose middle is this far east of the stop
// where the line ends.
pub const plate_offset = -225
pub const plate_width = 350
pub const plate_height = 170

// Under its pin, the beach's name would cover Coqueiros. So it goes to the right, with a line for
// each word.
pub fn is_named_beside_its_pin(place: Place) -> Bool { place == :beach }
