// The map: how far she'll walk, and the route of each line that gets there.
import extra/zoomable { Zoom, Zoomable }
import ./card { Card }
import ./city { Place, Stop, busy_stop }
import ./line { Direction, Line }
import ./network { line_numbered }
import ./place_pins { PlacePins, map_height, map_width }
import ./reach { Question, Ride }
import ./scenery { Scenery }
import ./sign { line_color }
import ./strands { centerline, strand, stretch_to }

// The routes are drawn out in a race, at this many milliseconds to a minute of riding.
const drawing_pace = 45

pub view CityMap(question: Question, card: Card, picked: Text?, on.place: Place) {
  var zoom = Zoom.new()
  place = question.place

  <figure class="map">
    <div class="frame">
      <Zoomable label="Map of Porto das Garças" zoom={edit @zoom} most={4.0}>
        <div class="sheet">
          <svg
            viewBox="0 0 {map_width} {map_height}"
            role="img"
            aria-label="The routes from {busy_stop.label} to {place.label}"
          >
            <Scenery/>
            <circle class="walking-range" cx={place.x} cy={place.y} r={question.walk_limit}/>
            <g class.dimmed={picked is not none}><Routes question={question} card={card}/></g>
            if picked is some(number) {
              <WholeLine line={line_numbered(number)} direction={question.direction}/>
            }
            <Stops place={place} exits={card.exits()}/>
          </svg>
          <PlacePins chosen={place} is_magnified={@zoom.scale > 1.5} on.place={on.place(value)}/>
        </div>
      </Zoomable>
    </div>
    <figcaption>
      <span><i class="key-flagged"></i>"On your card"</span>
      <span><i class="key-passed"></i>"Too slow"</span>
      <span><i class="key-range"></i>"Your walk"</span>
      if picked is some(number) {
        <span><i class="key-behind"></i>"Where {number} has already been"</span>
      } else {
        <span class="hint">"Pick any place to go there."</span>
      }
    </figcaption>
  </figure>
}

view Routes(question: Question, card: Card) {
  paths = card.flagged.map(ride => stops_of(ride, question))

  for ride in card.passed {
    <polyline class="passed" data-line={ride.number} points={centerline(stops_of(ride, question))}/>
  }
  <g key={(question.place, question.direction)}>
    for rank, ride in card.flagged {
      <polyline
        class="flagged"
        data-line={ride.number}
        points={strand(paths, rank)}
        pathLength="1"
        stroke={line_color(rank)}
        style.animation-duration="{ride.riding * drawing_pace}ms"
      />
    }
  </g>
}

// The part that the bus has already done is dotted.
view WholeLine(line: Line, direction: Direction) {
  ahead = line.path_from(busy_stop, direction)
  behind = line.path_from(busy_stop, direction.opposite())
  terminus = line.terminus(direction)

  <polyline class="picked-behind" points={centerline(behind)}/>
  <polyline class="picked-edge" points={centerline(ahead)}/>
  <polyline class="picked-ahead" points={centerline(ahead)}/>
  <g class="terminus" transform="translate({terminus.x} {terminus.y})">
    <rect x="-400" y="-85" width="350" height="170" rx="30"/>
    <text x="-225" y="42">{line.number}</text>
  </g>
}

fn stops_of(ride: Ride, question: Question) -> List<Stop> {
  stretch_to(line_numbered(ride.number), question.direction, ride.stop)
}

view Stops(place: Place, exits: [Stop]) {
  for stop in Stop.all { <circle class="stop" cx={stop.x} cy={stop.y} r="26"/> }
  for stop in exits {
    <line class="walk" x1={stop.x} y1={stop.y} x2={place.x} y2={place.y}/>
    <circle class="exit-stop" cx={stop.x} cy={stop.y} r="62"/>

    // The name goes on the far side from the place, clear of its pin.
    <text class="exit-name" x={stop.x} y={stop.y + (if stop.y < place.y { -105 } else { 175 })}>
      {stop.label}
    </text>
  }
  <circle class="here" cx={busy_stop.x} cy={busy_stop.y} r="105"/>
  <circle class="here-dot" cx={busy_stop.x} cy={busy_stop.y} r="42"/>
  <text class="here-name" x={busy_stop.x} y={busy_stop.y - 165}>"You"</text>
}
