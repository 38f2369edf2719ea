// The buttons that choose a place on the map.
import icons { Drawing, Icon }
import ./city { Place }
import ./map_layout { MapSize, is_named_beside_its_pin, map_height, map_width }
import ./percent { percent_rounded_down }
import ./stop_names { Lettering }
import ./trip { Trip }

// `letterings` has one for each size of map, and the styles go by the one that fits.
pub view PlacePins(
  chosen: Place,
  trip: Trip,
  letterings: [Lettering],
  is_magnified: Bool,
  on.place: Place,
) {
  verb = if trip == :there { "Go to" } else { "Come back from" }

  for place in Place.all {
    <button
      class="plain pin"
      class.magnified={is_magnified}
      data-place={place.name}
      aria-label="{verb} {place.label}"
      aria-pressed={place == chosen}
      style.left="{percent_rounded_down(place.x, map_width, decimals: 1)}%"
      style.top="{percent_rounded_down(place.y, map_height, decimals: 1)}%"
      on.click={on.place(place)}
    >
      <Icon name={symbol(place)}/>
      <span
        class.beside={is_named_beside_its_pin(place)}
        class.hidden-on-medium={letterings[Int(MapSize.medium)].hidden.has(place)}
        class.hidden-on-large={letterings[Int(MapSize.large)].hidden.has(place)}
      >
        {place.label}
      </span>
    </button>
  }
}

table symbol(place: Place) -> Drawing {
  :airport          => icons.plane
  :library          => icons.book_open
  :waterfall        => icons.droplets
  :rowing_club      => icons.sailboat
  :samba_school     => icons.drum
  :stadium          => icons.trophy
  :lighthouse       => icons.tower_control
  :fort             => icons.castle
  :hospital         => icons.cross
  :botanical_garden => icons.flower_2
  :market           => icons.shopping_basket
  :viewpoint        => icons.mountain
  :museum           => icons.landmark
  :observatory      => icons.telescope
  :beach            => icons.tree_palm
  :coach_station    => icons.luggage
  :mall             => icons.shopping_bag
  :theater          => icons.drama
  :university       => icons.graduation_cap
  :zoo              => icons.paw_print
}
