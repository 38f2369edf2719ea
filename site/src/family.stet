// The signs on her card. Lines of one family share a sign, such as "Any 875", but only where any
// such bus that she could see will do.
import ./card { Card }
import ./city { Stop }
import ./line { Day, Line }
import ./origin { Origin }
import ./reach { Ride }

const family_digits = 3

// One sign. `under` is the stop to get off at, or the heading if she's coming back. `ranks` are the
// places of its lines in `Card.flagged`, and there's just one unless it has a `family`.
pub data CardSign { under: Stop, family: Text?, ranks: List<Int> }

// The three digits of a number such as "875A".
fn family_of(number: Str) -> Text? {
  if number.bytes is not ['0'..='9', '0'..='9', '0'..='9', 'A'..='Z'] { return none }
  number.first_bytes(family_digits)
}

// `number` has to have a family.
pub fn letter_of(number: Str) -> Str { number[family_digits..] }

// In the order of their first lines. `card` has to be the one for `day` and `origin`.
pub fn card_signs(lines: [Line], day: Day, origin: Origin, card: Card) -> List<CardSign> {
  var signs = List<CardSign>()
  for rank in 0..card.flagged.size {
    sign = sign_for(lines, day, origin, card.flagged, rank)
    if sign.ranks[0] == rank { signs.push(sign) }
  }

  signs
}

// The sign that `rides[rank]` is shown on.
fn sign_for(lines: [Line], day: Day, origin: Origin, rides: [Ride], rank: Int) -> CardSign {
  under = rides[rank].heading?.next else rides[rank].stop
  alone = CardSign { under, family: none, ranks: [rank] }
  family = family_of(rides[rank].number) else return alone

  var ranks = List<Int>()
  for i, ride in rides {
    if family_of(ride.number) == family and (ride.heading?.next else ride.stop) == under {
      ranks.push(i)
    }
  }

  is_whole = lines.all(line => {
    family_of(line.number) != family
      or not comes_by(line, day, origin, under)
      or ranks.any(i => rides[i].number == line.number)
  })

  if ranks.size > 1 and is_whole { CardSign { under, family, ranks } } else { alone }
}

// Whether she might see the line and look for it beneath `under`. Coming back, that goes by its
// heading, and one that drives past counts, as it does among the look-alikes.
fn comes_by(line: Line, day: Day, origin: Origin, under: Stop) -> Bool {
  if line.gap_on(day) is none { return false }
  :stop(her_stop) = origin else return true
  for i in 1..line.path.size {
    street = (line.path[i - 1], line.path[i])
    if street == (her_stop, under) or street == (under, her_stop) { return true }
  }

  false
}

expect family_of("875A") == "875" and letter_of("875A") == "A"
expect family_of(each("5110", "875", "875AB", "87AA", "A875", "875-", "87é", "")) is none
