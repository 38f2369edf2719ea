// The signs on her card. Lines of one family share a sign, such as "Any 875", but only where any
// such bus that she could see will do. family_rule.stet defines the terms that the claims use.
import ./card { Card }
import ./city { Stop }
import ./family_rule { a_line_has_one_sign, folds, heads_for, is_kin, is_of_family, is_true_sign }
import ./line { Day, Line }
import ./reach { Ride }
import ./reach_rule { gap_for }
import ./trip { Origin }

const family_digits = 3

// One sign. `under` is the stop to get off at, or the heading if she's coming back. `ranks` are the
// places of its lines in `Card.flagged`, and there's just one unless it has a `family`.
pub data CardSign { under: Stop, family: Text?, ranks: List<Int> }

// The three digits of a number such as "875A".
fn family_of(number: Str) -> Text? {
  claim every family: Text { (result == family) == is_of_family(number, family) }

  if number.bytes is not ['0'..='9', '0'..='9', '0'..='9', 'A'..='Z'] { return none }
  number.first_bytes(family_digits)
}

// `number` has to have a family.
pub fn letter_of(number: Str) -> Str { number[family_digits..] }

// In the order of their first lines.
pub fn card_signs(lines: [Line], day: Day, origin: Origin, card: Card) -> List<CardSign> {
  claim every sign in result { is_true_sign(sign, card.flagged, lines, day, origin) }

  // No line of her card is lost in a fold, or shown twice.
  claim every rank in 0..card.flagged.size { result.count(sign => sign.ranks.has(rank)) == 1 }
  claim every later in 0..result.size {
    every earlier in 0..later { result[earlier].ranks[0] < result[later].ranks[0] }
  }

  var signs = List<CardSign>()
  for rank in 0..card.flagged.size {
    invariant every sign in signs {
      is_true_sign(sign, card.flagged, lines, day, origin) and sign.ranks[0] < rank
    }

    invariant every i in 0..rank { signs.any(sign => sign.ranks.has(i)) }
    invariant every i in 0..card.flagged.size { signs.count(sign => sign.ranks.has(i)) <= 1 }

    if signs.any(sign => sign.ranks.has(rank)) { continue }
    next = sign_for(lines, day, origin, card.flagged, rank)
    prove every sign in signs {
      every i in next.ranks { not sign.ranks.has(i) }
    } by {
      a_line_has_one_sign(next, sign, card.flagged, lines, day, origin)
    }

    signs.push(next)
  }

  signs
}

// The sign that `rides[rank]` is shown on.
fn sign_for(lines: [Line], day: Day, origin: Origin, rides: [Ride], rank: Int) -> CardSign {
  claim is_true_sign(result, rides, lines, day, origin) and result.ranks.has(rank)

  under = rides[rank].listed_under(origin)
  alone = CardSign { under, family: none, ranks: [rank] }
  family = family_of(rides[rank].number) else return alone

  var ranks = List<Int>()
  for i, ride in rides {
    invariant ranks.size == rides[..i].count(it => is_kin(it, family, under, origin))
    invariant every j: Int {
      ranks.has(j) == (0 <= j < i and is_kin(rides[j], family, under, origin))
    }

    invariant every later in 0..ranks.size {
      every earlier in 0..later { ranks[earlier] < ranks[later] }
    }

    if family_of(ride.number) == family and ride.listed_under(origin) == under { ranks.push(i) }
  }

  is_whole = lines.all(line => {
    if family_of(line.number) != family { return true }
    if comes_by(line, day, origin, under) { return ranks.any(i => rides[i].number == line.number) }

    // She may remember "any 673" and forget the heading.
    not passes_her_stop(line, day, origin) or rides.any(ride => ride.number == line.number)
  })

  prove (ranks.size > 1 and is_whole) == folds(family, under, rides, lines, day, origin)
  if ranks.size > 1 and is_whole { CardSign { under, family, ranks } } else { alone }
}

// Whether she might see the line and look for it beneath `under`. Coming back, that goes by its
// heading, and one that drives past counts, as it does among the look-alikes.
fn comes_by(line: Line, day: Day, origin: Origin, under: Stop) -> Bool {
  claim result
    == (gap_for(line, day) is not none
      and if origin is :stop(stop) { heads_for(line, stop, under) } else { true })

  if line.gap_on(day) is none { return false }
  :stop(her_stop) = origin else return true
  for i in 1..line.path.size {
    street = (line.path[i - 1], line.path[i])
    if street == (her_stop, under) or street == (under, her_stop) { return true }
  }

  false
}

fn passes_her_stop(line: Line, day: Day, origin: Origin) -> Bool {
  line.gap_on(day) is not none and origin is :stop(her_stop) and line.path.has(her_stop)
}

expect family_of("875A") == "875" and letter_of("875A") == "A"
expect family_of(each("5110", "875", "875AB", "87AA", "A875", "875-", "87é", "")) is none
