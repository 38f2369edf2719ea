// Porto das Garças, a made-up city with hills to the west and the sea to the east.
import ./geometry { Coordinate, Point, meters_between }

// The square, where the trip there begins and the trip back ends.
pub const busy_stop = Stop.relogio

pub table Stop | label: Str         | x: Coordinate | y: Coordinate {
  relogio      | "Praça do Relógio" | 3000          | 2700
  // These are on the sea's side of the square.
  alfandega    | "Alfândega"        | 4650          | 1950
  balsa        | "Balsa"            | 4850          | 4100
  baluarte     | "Baluarte"         | 5450          | 2300
  bandeira     | "Bandeira"         | 3450          | 1700
  bosque       | "Bosque"           | 4050          | 3300
  cais         | "Cais"             | 5250          | 1650
  capela       | "Capela"           | 3450          | 3750
  coqueiros    | "Coqueiros"        | 5200          | 3550
  feira        | "Feira"            | 3900          | 700
  forum        | "Fórum"            | 3450          | 2250
  hangar       | "Hangar"           | 4550          | 500
  horto        | "Horto"            | 3400          | 4350
  mangue       | "Mangue"           | 3750          | 4850
  matriz       | "Matriz"           | 3600          | 2700
  moinho       | "Moinho"           | 4650          | 1250
  orla         | "Orla"             | 5400          | 2950
  ouvidor      | "Ouvidor"          | 4200          | 2700
  paineiras    | "Paineiras"        | 4800          | 2700
  palmeiras    | "Palmeiras"        | 4050          | 2150
  pescadores   | "Pescadores"       | 4400          | 4650
  pontal       | "Pontal"           | 5700          | 1100
  reitoria     | "Reitoria"         | 4050          | 3950
  rosario      | "Rosário"          | 3450          | 3150
  salinas      | "Salinas"          | 5200          | 800
  saude        | "Saúde"            | 4600          | 3350
  tiradentes   | "Tiradentes"       | 4050          | 1500
  trevo        | "Trevo"            | 3450          | 1150
  // These are on the hills' side.
  alto         | "Alto da Serra"    | 1750          | 700
  boa_vista    | "Boa Vista"        | 950           | 1100
  caixa_dagua  | "Caixa d’Água"     | 2300          | 1100
  cohab        | "Cohab"            | 1200          | 2800
  convento     | "Convento"         | 2600          | 3750
  cruzeiro     | "Cruzeiro"         | 1550          | 1500
  estacao      | "Estação"          | 2400          | 2700
  fabrica      | "Fábrica"          | 1800          | 2700
  garcas       | "Garças"           | 1500          | 4850
  ginasio      | "Ginásio"          | 1950          | 3350
  ipes         | "Ipês"             | 1300          | 3450
  jardim       | "Jardim"           | 2750          | 4350
  ladeira      | "Ladeira"          | 1950          | 2050
  liceu        | "Liceu"            | 2550          | 3150
  nascente     | "Nascente"         | 600           | 1750
  olaria       | "Olaria"           | 1250          | 2150
  pedreira     | "Pedreira"         | 2900          | 800
  quartel      | "Quartel"          | 3000          | 1550
  remo         | "Remo"             | 1050          | 4150
  santana      | "Santana"          | 2550          | 2250
  saudade      | "Saudade"          | 2550          | 1650
  sitio        | "Sítio"            | 600           | 3500
  terminal     | "Terminal Oeste"   | 550           | 2600
  vila_nova    | "Vila Nova"        | 2300          | 4900
}

// Somewhere that a rider might be going.
pub table Place    | label: Str        | english: Str       | x: Coordinate | y: Coordinate {
  airport          | "Aeroporto"       | "airport"          | 4800          | 330
  library          | "Biblioteca"      | "library"          | 2060          | 2380
  waterfall        | "Cachoeira"       | "waterfall"        | 520           | 1380
  rowing_club      | "Clube de Remo"   | "rowing club"      | 1300          | 3830
  samba_school     | "Escola de Samba" | "samba school"     | 1560          | 1850
  stadium          | "Estádio"         | "stadium"          | 4380          | 1650
  lighthouse       | "Farol"           | "lighthouse"       | 5900          | 860
  fort             | "Forte"           | "fort"             | 5720          | 2130
  hospital         | "Santa Casa"      | "hospital"         | 4450          | 3020
  botanical_garden | "Jardim Botânico" | "botanical garden" | 3100          | 4570
  market           | "Mercado"         | "market"           | 3730          | 3480
  viewpoint        | "Mirante"         | "viewpoint"        | 1420          | 620
  museum           | "Museu"           | "museum"           | 2280          | 3430
  observatory      | "Observatório"    | "observatory"      | 2760          | 1150
  beach            | "Praia Grande"    | "beach"            | 5540          | 3250
  coach_station    | "Rodoviária"      | "coach station"    | 3820          | 1080
  mall             | "Shopping"        | "mall"             | 880           | 2480
  theater          | "Teatro"          | "theater"          | 3880          | 2420
  university       | "Universidade"    | "university"       | 4360          | 4200
  zoo              | "Zoológico"       | "zoo"              | 560           | 3880
}

pub fn Stop.point(self) -> Point { Point { x: @x, y: @y } }

// Stops go alphabetically by this. Their labels won't do, since an accented letter sorts after "z".
pub fn Stop.sort_key(self) -> Str {
  if self == :relogio { "praca_do_relogio" } else { @name }
}

pub fn Place.point(self) -> Point { Point { x: @x, y: @y } }

// How far it is to walk from this stop to `place`.
pub fn Stop.meters_to(self, place: Place) -> Int { meters_between(@point(), place.point()) }

// The beach is 140 m east and 300 m south of Orla.
expect Stop.orla.meters_to(:beach) == 332

test "every place has a stop within 400 m" {
  for place in Place.all { expect Stop.all.any(stop => stop.meters_to(place) <= 400) }
}
