// The view from the curb, with a bus pulling in. The clock shows how long she has waited.
import unicode
import ./line { Line }
import ./traffic { Bus }
import ./trip { Trip }

// Each is a left edge, a height and a color.
const houses: List<(Int, Int, Literal)> = [
  (0, 95, "#f2a65a"), (118, 80, "#6fb7b7"), (170, 110, "#e88383"), (222, 90, "#f4d35e"),
  (274, 120, "#8fa8dd"), (326, 85, "#f2a65a"), (378, 105, "#9ccb86"), (430, 78, "#e88383"),
  (482, 100, "#f4d35e"),
]

// `turn` counts the buses, so that two in a row on one line each pull in.
pub view StreetScene(bus: Bus, line: Line, trip: Trip, turn: Int) {
  sign = match trip {
    :there => Text(line.terminus(bus.heading.direction).label)
    :back => "→ {bus.heading.next.label}"
  }

  <svg viewBox="0 0 520 250" aria-hidden="true">
    <defs>
      <pattern id="paving" width="48" height="14" patternUnits="userSpaceOnUse">
        <rect width="48" height="14" fill="#f4efe2"/>
        <path d="M-12 7 q12 -7 24 0 t24 0 t24 0" fill="none" stroke="#35332e" stroke-width="5"/>
      </pattern>
    </defs>
    <rect width="520" height="250" fill="#cdeaf2"/>
    <path d="M0 110 Q60 10 150 70 T300 60 Q380 -10 440 60 T520 70 V180 H0 Z" fill="#9fcba5"/>
    for (x, height, color) in houses key x { <House x={x} height={height} color={color}/> }
    <StreetClock tenths={bus.after} is_at_the_square={trip == :there}/>
    <rect y="172" width="520" height="56" fill="#5c5d61"/>
    <path d="M0 198 H520" stroke="#f4efe2" stroke-width="2" stroke-dasharray="26 22"/>
    <rect y="226" width="520" height="24" fill="url(#paving)"/>
    <g class="bus" key={turn}><BusFront line={line} sign={sign}/></g>
  </svg>
}

view House(x: Int, height: Int, color: Literal) {
  <g transform="translate({x} {172 - height})">
    <rect width="52" height={height} fill={color}/>
    <rect width="52" height="6" fill="#b5533c"/>
    for y in 18..height - 20 by 28 {
      <path d="M10 {y} h11 v17 h-11 Z M31 {y} h11 v17 h-11 Z" fill="#fffaf0"/>
    }
  </g>
}

// Only the square's clock has a tower. The minute hand turns 6 degrees a minute.
view StreetClock(tenths: Int, is_at_the_square: Bool) {
  <g transform="translate(85 0)">
    if is_at_the_square {
      <path d="M-33 172 V42 H33 V172 Z" fill="#fff6e0"/>
      <path d="M-38 44 L0 8 L38 44 Z" fill="#b5533c"/>
      <path d="M-11 172 V142 a11 11 0 0 1 22 0 V172 Z" fill="#0a4a36"/>
    } else {
      <path d="M-9 172 L-3 160 V100 H3 V160 L9 172 Z" fill="#0a4a36"/>
    }
    <g transform="translate(0 80)" stroke="#261f08" stroke-linecap="round">
      <circle r="24" fill="white" stroke-width="3"/>
      <path d="M0 0 H-12" stroke-width="4"/>
      <path class="hand" d="M0 0 V-19" stroke-width="2.5" style.rotate="{tenths * 6 / 10}deg"/>
    </g>
  </g>
}

view BusFront(line: Line, sign: Str) {
  <g transform="translate(230 24)" data-service={line.service.name}>
    <ellipse cx="95" cy="196" rx="108" ry="7" fill="#0005"/>
    <path d="M14 170 h30 v27 h-30 Z M146 170 h30 v27 h-30 Z" fill="#1c1b19"/>
    <path d="M-16 72 h10 v28 h-10 Z M196 72 h10 v28 h-10 Z" fill="#1c1b19"/>
    <path d="M-11 74 V62 H201 V74" fill="none" stroke="#1c1b19" stroke-width="3"/>
    <rect class="body" width="190" height="182" rx="20"/>
    <rect x="12" y="10" width="166" height="56" rx="9" fill="#17150f"/>
    <text class="number" x="95" y="44">{line.number}</text>
    <text class="terminus" x="95" y="60">{unicode.upper(sign)}</text>
    <rect x="12" y="71" width="166" height="62" rx="9" fill="#29444f"/>
    <path d="M40 133 L72 71 H96 L64 133 Z" fill="#ffffff1c"/>
    <circle cx="138" cy="104" r="10" fill="#14232a"/>
    <path d="M118 133 a20 17 0 0 1 40 0 Z" fill="#14232a"/>
    <path d="M14 143 h34 v13 h-34 Z M142 143 h34 v13 h-34 Z" fill="#fff7cf"/>
    <path d="M66 145 h58 M66 153 h58" stroke="#0005" stroke-width="3" stroke-linecap="round"/>
    <rect x="-3" y="166" width="196" height="16" rx="6" fill="#35332e"/>
  </g>
}
