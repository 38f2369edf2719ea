// The signs on her card. Lines of one family share a sign, such as "Any 875", but only where any
// such bus that she could see will do. family_rule.stet defines the terms that the claims use.
import ./card { Card }
import ./city { Stop }
import ./family_rule { a_line_has_one_sign, heads_for, is_kin, is_of_family, is_true_sign }
import ./line { Day, Line }
import ./reach { Ride }
import ./trip { Origin }

const family_digits = 3

// One sign. `under` is the stop to get off at, or the heading if she's coming back. `ranks` are the
// places of its lines in `Card.flagged`, and there's just one unless it has a `family`.
pub data CardSign { under: Stop, family: Text?, ranks: List<Int> }

// The three digits of a number such as "875A".
fn family_of(number: Str) -> Text? {
  claim every family: Text { (result == family) == is_of_family(number, family) }

  if number.bytes is not ['0'..='9', '0'..='9', '0'..='9', 'A'..='Z'] { return none }
  number.first_bytes(family_digits)
}

// `number` has to have a family.
pub fn letter_of(number: Str) -> Str { number[family_digits..] }

// In the order of their first lines.
pub fn card_signs(lines: [Line], day: Day, origin: Origin, card: Card) -> List<CardSign> {
  claim every sign in result { is_true_sign(sign, card.flagged, lines, day, origin) }

  // No line of her card is lost in a fold, or shown twice.
  claim every rank in 0..card.flagged.size { result.count(sign => sign.ranks.has(rank)) == 1 }
  claim every later in 0..result.size {
    every earlier in 0..later { result[earlier].ranks[0] < result[later].ranks[0] }
  }

  var signs = List<CardSign>()
  for rank in 0..card.flagged.size {
    invariant every sign in signs {
      is_true_sign(sign, card.flagged, lines, day, origin) and sign.ranks[0] < rank
    }

    invariant every i in 0..rank { signs.any(sign => sign.ranks.has(i)) }
    invariant every i in 0..card.flagged.size { signs.count(sign => sign.ranks.has(i)) <= 1 }

    if signs.any(sign => sign.ranks.has(rank)) { continue }
    next = sign_for(lines, day, origin, card.flagged, rank)
    prove every sign in signs {
      every i in next.ranks { not sign.ranks.has(i) }
    } by {
      a_line_has_one_sign(next, sign, card.flagged, lines, day, origin)
    }

    signs.push(next)
  }

  signs
}

// The sign that `rides[rank]` is shown on.
fn sign_for(lines: [Line], day: Day, origin: Origin, rides: [Ride], rank: Int) -> CardSign {
  claim is_true_sign(result, rides, lines, day, origin) and result.ranks.has(rank)

  under = rides[rank].listed_under(origin)
  alone = CardSign { under, family: none, ranks: [rank] }
  family = family_of(rides[rank].number) else return alone
  ranks = ranks_of(family, under, rides, origin)
  if ranks.size < 2 or not is_any_true(family, under, rides, lines, day, origin) { return alone }
  CardSign { under, family, ranks }
}

// The places in `rides` of the lines of `family` that are listed beneath `under`.
fn ranks_of(family: Str, under: Stop, rides: [Ride], origin: Origin) -> List<Int> {
  claim result.size == rides.count(ride => is_kin(ride, family, under, origin))
  claim every rank: Int {
    result.has(rank) == (0 <= rank < rides.size and is_kin(rides[rank], family, under, origin))
  }

  claim every later in 0..result.size {
    every earlier in 0..later { result[earlier] < result[later] }
  }

  var ranks = List<Int>()
  for i, ride in rides {
    invariant ranks.size == rides[..i].count(it => is_kin(it, family, under, origin))
    invariant every j: Int {
      ranks.has(j) == (0 <= j < i and is_kin(rides[j], family, under, origin))
    }

    invariant every later in 0..ranks.size {
      every earlier in 0..later { ranks[earlier] < ranks[later] }
    }

    if family_of(ride.number) == family and ride.listed_under(origin) == under { ranks.push(i) }
  }

  ranks
}

// Whether she could go by "any" of `family` beneath `under`, and never board a bus that `rides`
// lack.
fn is_any_true(
  family: Str,
  under: Stop,
  rides: [Ride],
  lines: [Line],
  day: Day,
  origin: Origin,
) -> Bool {
  lines.all(line => {
    if family_of(line.number) != family or line.gap_on(day) is none { return true }
    match where_needed(line, under, origin) {
      :under_the_sign =>
        rides.any(ride => ride.number == line.number and ride.listed_under(origin) == under)
      :on_the_card => rides.any(ride => ride.number == line.number)
      :nowhere => true
    }
  })
}

type Needed = under_the_sign | on_the_card | nowhere

// Where one of the day's lines has to be, for its family to share a sign beneath `under`.
fn where_needed(line: Line, under: Stop, origin: Origin) -> Needed {
  :stop(her_stop) = origin else return :under_the_sign
  if has_street(line, her_stop, under) { return :under_the_sign }

  // It has some other heading, but she may remember "any 673" and forget the heading.
  if line.path.has(her_stop) { :on_the_card } else { :nowhere }
}

// Whether the line runs straight between the two stops, even if it drives past them.
fn has_street(line: Line, stop: Stop, next: Stop) -> Bool {
  claim result == heads_for(line, stop, next)

  for i in 1..line.path.size {
    street = (line.path[i - 1], line.path[i])
    if street == (stop, next) or street == (next, stop) { return true }
  }

  false
}

expect family_of("875A") == "875" and letter_of("875A") == "A"
expect family_of(each("5110", "875", "875AB", "87AA", "A875", "875-", "87é", "")) is none
