// The parts of the map that never change. These are drawn in meters, inside the map's <svg>.
import ./map_layout { SceneryName }
import ./network { lines }
import ./strands

const streets = strands.streets(lines)

const sea = """
  M5350 -100 C5350 350 5500 600 5800 640 C6150 680 6180 1050 5900 1250
  C5650 1430 5450 1600 5480 1780 C5500 1930 5880 1880 5910 2130 C5930 2350 5660 2450 5660 2800
  C5660 3000 5820 3200 5600 3540 C5430 3800 5170 4000 5040 4290 C4890 4620 4650 4860 4300 4990
  C4000 5100 3700 5100 3500 5500 H6600 V-100 Z
  """

const lagoon = """
  M1500 3950 C1600 3680 2000 3720 2200 3900 C2400 4060 2600 4250 2420 4500
  C2250 4740 1800 4730 1560 4540 C1340 4360 1420 4160 1500 3950 Z
  """

// The contours of the hills, from the lowest to the highest.
const hills: List<Text> = [
  "M0 0 H3300 C3250 500 2600 500 2500 900 S2000 1350 1700 1250 S1100 1800 850 1950 S250 2200 0 2500 Z",
  "M0 0 H2650 C2500 350 2150 450 2000 800 S1450 900 1200 1200 S500 1500 0 1850 Z",
  "M0 0 H1950 C1800 300 1500 250 1250 550 S600 750 450 1000 S150 1150 0 1200 Z",
  "M0 0 H1200 C1050 300 750 300 600 500 S200 650 0 680 Z",
]

pub view Scenery() {
  <defs>
    <pattern
      id="blocks"
      width="150"
      height="110"
      patternUnits="userSpaceOnUse"
      patternTransform="rotate(-14)"
    >
      <rect class="block" width="126" height="86" rx="14"/>
    </pattern>
    <pattern id="waves" width="420" height="300" patternUnits="userSpaceOnUse">
      <path class="wave" d="M30 70 q40 -45 80 0 t80 0 M230 220 q40 -45 80 0 t80 0"/>
    </pattern>
  </defs>
  <rect class="land" width="6400" height="5400"/>
  <rect fill="url(#blocks)" width="6400" height="5400"/>
  for i, contour in hills key i { <path class="hill" d={contour}/> }
  <ellipse class="park" cx="3100" cy="4720" rx="430" ry="300"/>
  <ellipse class="park" cx="480" cy="4150" rx="420" ry="520"/>
  <ellipse class="park" cx="4330" cy="3690" rx="300" ry="190"/>
  <path class="water" d={sea}/>
  <path fill="url(#waves)" d={sea}/>
  <path class="water" d={lagoon}/>
  <Name name={:ocean} look="region"/>
  <Name name={:lagoon} look="region"/>
  <Name name={:hills} look="region highland"/>
  for i, street in streets key i {
    <line class="street" x1={street.0.x} y1={street.0.y} x2={street.1.x} y2={street.1.y}/>
  }
  <path class="scale" d="M{SceneryName.scale.x - 500} {SceneryName.scale.y} v50 h1000 v-50"/>
  <Name name={:scale} look="scale-label"/>
}

// Words go through SceneryName, so that the names of her stops keep clear of them.
view Name(name: SceneryName, look: Literal) {
  <text class={look} x={name.x} y={name.y}>{name.label}</text>
}
