// The buttons that choose a place on the map.
import icons { Drawing, Icon }
import ./city { Place }
import ./map_areas { MapSize, map_height, map_width }
import ./stop_names { Lettering }
import ./trip { Trip }

// `letterings` has one for each size of map, and the styles go by the one that fits.
pub view PlacePins(
  chosen: Place,
  trip: Trip,
  letterings: [Lettering],
  is_magnified: Bool,
  on.place: Place,
) {
  verb = if trip == :there { "Go to" } else { "Come back from" }

  for place in Place.all {
    <button
      class="plain pin"
      class.magnified={is_magnified}
      data-place={place.name}
      aria-label="{verb} {place.label}"
      aria-pressed={place == chosen}
      style.left="{percent(place.x, map_width)}%"
      style.top="{percent(place.y, map_height)}%"
      on.click={on.place(place)}
    >
      <Icon name={symbol(place)}/>
      <span
        class.hidden-on-medium={letterings[Int(MapSize.medium)].hidden.has(place)}
        class.hidden-on-large={letterings[Int(MapSize.large)].hidden.has(place)}
      >
        {place.label}
      </span>
    </button>
  }
}

fn percent(part: Int, whole: Int) -> F64 { F64(part * 1000 / whole) / 10.0 }

table symbol(place: Place) -> Drawing {
  :airport          => icons.plane
  :library          => icons.book_open
  :waterfall        => icons.droplets
  :rowing_club      => icons.sailboat
  :samba_school     => icons.drum
  :stadium          => icons.trophy
  :lighthouse       => icons.tower_control
  :fort             => icons.castle
  :hospital         => icons.cross
  :botanical_garden => icons.flower_2
  :market           => icons.shopping_basket
  :viewpoint        => icons.mountain
  :museum           => icons.landmark
  :observatory      => icons.telescope
  :beach            => icons.tree_palm
  :coach_station    => icons.luggage
  :mall             => icons.shopping_bag
  :theater          => icons.drama
  :university       => icons.graduation_cap
  :zoo              => icons.paw_print
}
