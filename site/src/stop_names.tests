import ./page_helpers { named_maps }

// Picking a line can't take a name's room away, so these scenes have none.
test "every name has room, on each size of map" {
  size = each(MapSize.all)
  for map in Place.all.flat_map(named_maps) {
    scene = MapScene { place: map.place, trip: map.trip, stops: map.stops, terminus: none }
    expect letter_map(scene, size) is not none
  }
}

test "a name moves aside for the number of a picked line" {
  scene = MapScene { place: :beach, trip: :there, stops: [:orla], terminus: :orla }
  names = letter_map(scene, :small)?.names else []
  expect names.size == 1 and not names[0].overlaps(terminus_area(:orla))
}

test "where there's no room for both, the name lies over that number" {
  scene = MapScene { place: :mall, trip: :there, stops: [:terminal], terminus: :cohab }
  names = letter_map(scene, :small)?.names else []
  expect names.size == 1 and names[0].overlaps(terminus_area(:cohab))
}
