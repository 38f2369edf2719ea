// Where on the map to write the name of each stop where she gets off or waits.
import ./city { Place, Stop }
import ./map_areas {
  Area, landmark_areas, pin_area, place_name_area, ring_area, room_for, room_for_rows,
  terminus_area,
}
import ./map_layout { MapSize, map_height, map_width }
import ./trip { Trip }

// `terminus` is where the line that she has picked ends.
pub data MapScene { place: Place, trip: Trip, stops: List<Stop>, terminus: Stop? }

// `names` has an area for each of the scene's stops, and `hidden` the places whose names give way.
pub data Lettering { names: List<Area>, hidden: List<Place> }

// It's none if some name has no room, which a test shows to be so of no map of this city.
pub fn letter_map(scene: MapScene, size: MapSize) -> Lettering? {
  claim if result is some(found) { are_readable(found.names, scene, size) }

  // A place loses its name just when a stop's would run into it, and never the place that she
  // chose.
  claim if result is some(found) {
    every place: Place {
      found.hidden.has(place)
        == (place != scene.place and any name in found.names { runs_into_name(name, place, size) })
    }
  }

  // The picked line's number is left clear too, if there's room.
  number: List<Area> = if scene.terminus is some(stop) { [terminus_area(stop)] } else { [] }
  names = find_spots(scene, size, number) else try find_spots(scene, size, [])
  hidden = Place.all.filter(place => {
    place != scene.place and names.any(name => runs_into_name(name, place, size))
  })

  Lettering { names, hidden }
}

spec fn are_readable(names: [Area], scene: MapScene, size: MapSize) -> Bool {
  names.size == scene.stops.size and every i in 0..names.size {
    is_on_the_map(names[i])
      and is_by(names[i], scene.stops[i], scene.stops, size)
      and (every area in kept_clear(scene, size) { not area.overlaps(names[i]) })
      and every earlier in 0..i { not names[earlier].overlaps(names[i]) }
  }
}

// Each name in turn takes the best spot that's left.
fn find_spots(scene: MapScene, size: MapSize, also_clear: [Area]) -> List<Area>? {
  claim if result is some(found) { are_readable(found, scene, size) }

  taken = kept_clear(scene, size) + also_clear
  var names = List<Area>()
  for stop in scene.stops {
    free = spots_around(stop, size).filter(spot => {
      is_on_the_map(spot)
        and is_by(spot, stop, scene.stops, size)
        and not taken.any(area => area.overlaps(spot))
        and not names.any(area => area.overlaps(spot))
    })

    names.push(try free.min_by(spot => (crowding(spot, size), straying(spot, stop, scene.place))))
  }

  names
}

// What no stop's name may lie over.
fn kept_clear(scene: MapScene, size: MapSize) -> List<Area> {
  var areas = landmark_areas(size, scene.trip) + scene.stops.map(ring_area)
  areas.push(pin_area(scene.place, size, true))
  if place_name_area(scene.place, size, true) is some(name) { areas.push(name) }
  areas
}

// A name that's more than this many times as wide as it's high has a line for each word.
const longest_line = 8

pub fn is_stacked(stop: Stop) -> Bool { room_for(stop.label, 100) > longest_line * 100 }

// Sixteen spots all round the stop, at each of several distances. One that would run off the side
// of the map slides along.
fn spots_around(stop: Stop, size: MapSize) -> List<Area> {
  rows: List<Str> = if is_stacked(stop) { stop.label.words().list() } else { [stop.label] }
  width = room_for_rows(rows, size.stop_lettering)
  height = rows.size * size.stop_lettering * 12 / 10
  var spots = List<Area>()
  for gap in 80..=farthest(size) by 25 {
    for down in -2..=2 {
      for across in -2..=2 {
        if across.abs() < 2 and down.abs() < 2 { continue }
        x = (stop.x + across * (width / 2 + gap) / 2).clamp(width / 2, map_width - width / 2)
        y = stop.y + down * (height / 2 + gap) / 2
        spots.push(Area.around(x, y, width, height))
      }
    }
  }

  spots
}

// How far a name may be from the middle of its stop.
fn farthest(size: MapSize) -> Int { size.stop_lettering * 3 / 2 }

fn is_on_the_map(area: Area) -> Bool {
  area.left >= 0 and area.top >= 0 and area.right <= map_width and area.bottom <= map_height
}

// Whether it's close to `stop`, and couldn't be taken for the name of another of `stops`.
fn is_by(name: Area, stop: Stop, stops: [Stop], size: MapSize) -> Bool {
  squared = name.squared_distance(stop)
  squared <= farthest(size) * farthest(size)
    and stops.all(other => other == stop or name.squared_distance(other) > 2 * squared)
}

fn runs_into_name(name: Area, place: Place, size: MapSize) -> Bool {
  place_name_area(place, size, false) is some(area) and area.overlaps(name)
}

// How many pins it would lie over, and how many names it would hide.
fn crowding(name: Area, size: MapSize) -> (Int, Int) {
  (
    Place.all.count(place => pin_area(place, size, false).overlaps(name)),
    Place.all.count(place => runs_into_name(name, place, size)),
  )
}

// A name is best close to its stop, and then right above or below it, on the far side from `place`.
fn straying(name: Area, stop: Stop, place: Place) -> (Int, Int, Bool) {
  off_center = (name.middle_x() - stop.x).abs()
  (name.squared_distance(stop), off_center, (name.top < stop.y) != (stop.y < place.y))
}
