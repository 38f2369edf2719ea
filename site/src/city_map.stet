// The map: how far she'll walk, and the route of each line that gets there.
import extra/zoomable { Zoom, Zoomable }
import ./answer { Answer }
import ./city { Place, Stop, busy_stop }
import ./line { Line }
import ./map_layout {
  MapSize, her_stop_radius, map_height, map_width, plate_height, plate_offset, plate_width,
  ring_thickness, square_name, square_name_rise, square_radius,
}
import ./network { line_numbered }
import ./percent { percent_rounded_down }
import ./place_pins { PlacePins }
import ./reach { Ride }
import ./ruling { rulings }
import ./scenery { Scenery }
import ./sign { line_color }
import ./stop_names { Lettering, MapScene, is_stacked, letter_map }
import ./strands { centerline, strand, stretch_to }
import ./trip { Origin }

// The routes are drawn out in a race, at this many milliseconds to a minute of riding.
const drawing_pace = 45

pub view CityMap(answer: Answer, picked: Text?, on.place: Place) {
  var zoom = Zoom.new()
  (question, trip, place) = (answer.question, answer.trip(), answer.question.place)
  (from, to) = if trip == :there {
    (busy_stop.label, place.label)
  } else {
    (place.label, busy_stop.label)
  }

  route = picked.map(number => whole_route(line_numbered(number), answer))
  her_stops = answer.her_stops()
  scene = MapScene { place, trip, stops: her_stops, terminus: route?.ahead.last() }
  letterings = MapSize.all.map(size => letter_map(scene, size) else panic("a name has no room"))

  <figure class="map">
    <div class="frame">
      <Zoomable label="Map of Porto das Garças" zoom={edit @zoom} most={4.0}>
        <div
          class="sheet"
          style.--map-width={map_width}
          style.--stop-lettering-small={MapSize.small.stop_lettering}
          style.--stop-lettering-medium={MapSize.medium.stop_lettering}
          style.--stop-lettering-large={MapSize.large.stop_lettering}
          style.--square-lettering-small={MapSize.small.square_lettering}
          style.--square-lettering-medium={MapSize.medium.square_lettering}
          style.--square-lettering-large={MapSize.large.square_lettering}
        >
          <svg
            viewBox="0 0 {map_width} {map_height}"
            role="img"
            aria-label="The routes from {from} to {to}"
          >
            <Scenery/>
            <circle class="walking-range" cx={place.x} cy={place.y} r={question.walk_limit}/>
            <g class.dimmed={picked is not none}>
              <Routes answer={answer}/>
            </g>
            if route is some(whole) { <WholeLine route={whole}/> }
            <Stops scene={scene}/>
          </svg>
          <PlacePins
            chosen={place}
            trip={trip}
            letterings={letterings}
            is_magnified={@zoom.scale > 1.5}
            on.place={on.place(value)}
          />
          <StopNames stops={her_stops} letterings={letterings}/>
        </div>
      </Zoomable>
    </div>
    <figcaption>
      <span><i class="key-flagged"></i>"On your card"</span>
      <span><i class="key-passed"></i>"Too slow"</span>
      <span><i class="key-range"></i>"Your walk"</span>
      if route is some(whole) {
        if whole.behind.size > 1 {
          <span><i class="key-behind"></i>"Where {whole.number} has already been"</span>
        }
      } else if trip == :there {
        <span class="hint">"Pick any place to go there."</span>
      } else {
        <span class="hint">"Pick any place to come back from it."</span>
      }
    </figcaption>
  </figure>
}

view Routes(answer: Answer) {
  (question, origin, card) = (answer.question, answer.origin, answer.card)
  paths = card.flagged.map(ride => stops_of(ride, origin))

  for ride in card.passed {
    <polyline class="passed" data-line={ride.number} points={centerline(stops_of(ride, origin))}/>
  }
  <g key={(question.place, origin)}>
    for rank, ride in card.flagged {
      <polyline
        class="flagged"
        data-line={ride.number}
        points={strand(paths, rank)}
        pathLength="1"
        stroke={line_color(rank)}
        style.animation-duration="{ride.riding * drawing_pace}ms"
      />
    }
  </g>
}

// A line's route from where she'd board it: the stops ahead, and those behind, going backward.
data Route { number: Text, ahead: List<Stop>, behind: List<Stop> }

// If the line leaves her stop both ways, this is the better. If she can't board, it's all ahead.
fn whole_route(line: Line, answer: Answer) -> Route {
  (stop, direction) = rulings(line, answer)[0].boarding(answer.origin)
    else return Route { number: line.number, ahead: line.path, behind: [] }

  (path, ahead) = (line.path_toward(direction), line.path_from(stop, direction))
  Route { number: line.number, ahead, behind: path[..=path.size - ahead.size].reversed() }
}

// The part that the bus has already done is dotted.
view WholeLine(route: Route) {
  terminus = route.ahead.last() else panic("a line has no stops")

  <polyline class="picked-behind" points={centerline(route.behind)}/>
  <polyline class="picked-edge" points={centerline(route.ahead)}/>
  <polyline class="picked-ahead" points={centerline(route.ahead)}/>
  <g class="terminus" transform="translate({terminus.x} {terminus.y})">
    <rect
      x={plate_offset - plate_width / 2}
      y={-plate_height / 2}
      width={plate_width}
      height={plate_height}
      rx="30"
    />
    <text x={plate_offset} y="42">{route.number}</text>
  </g>
}

fn stops_of(ride: Ride, origin: Origin) -> List<Stop> {
  start = origin.waiting_stop() else panic("she has nowhere to board the {ride.number}")
  stretch_to(line_numbered(ride.number), ride.heading.direction, start, ride.stop)
}

view Stops(scene: MapScene) {
  for stop in Stop.all { <circle class="stop" cx={stop.x} cy={stop.y} r="26"/> }
  for stop in scene.stops {
    <line class="walk" x1={stop.x} y1={stop.y} x2={scene.place.x} y2={scene.place.y}/>
    <circle
      class="exit-stop"
      cx={stop.x}
      cy={stop.y}
      r={her_stop_radius}
      stroke-width={ring_thickness}
    />
  }
  <circle
    class="here"
    cx={busy_stop.x}
    cy={busy_stop.y}
    r={square_radius}
    stroke-width={ring_thickness}
  />
  <circle class="here-dot" cx={busy_stop.x} cy={busy_stop.y} r="42"/>
  <text class="here-name" x={busy_stop.x} y={busy_stop.y - square_name_rise}>
    {square_name(scene.trip)}
  </text>
}

// Each name is given its spot on every size of map, and the styles take the one that fits.
view StopNames(stops: [Stop], letterings: [Lettering]) {
  for i, stop in stops key stop {
    small = letterings[Int(MapSize.small)].names[i]
    medium = letterings[Int(MapSize.medium)].names[i]
    large = letterings[Int(MapSize.large)].names[i]
    <span
      class="exit-name"
      class.stacked={is_stacked(stop)}
      aria-hidden="true"
      style.--on-small="{cqw(small.middle_x())}cqw {cqw(small.middle_y())}cqw"
      style.--on-medium="{cqw(medium.middle_x())}cqw {cqw(medium.middle_y())}cqw"
      style.--on-large="{cqw(large.middle_x())}cqw {cqw(large.middle_y())}cqw"
    >
      {stop.label}
    </span>
  }
}

// CSS's cqw is one percent of the map's width.
fn cqw(meters: Int) -> F64 { percent_rounded_down(meters, map_width, decimals: 2) }
