// The rule for folding as definitions, which the claims hold the code to. As reach_rule.stet does,
// it reads the lines for itself.
import ./city { Stop }
import ./family { CardSign }
import ./line { Day, Direction, Line }
import ./reach { Ride }
import ./reach_rule { gap_for, stop_at }
import ./trip { Origin }

// Whether `number` is the three digits of `family`, and then a letter.
pub spec fn is_of_family(number: Str, family: Str) -> Bool {
  number.size == 4
    and (every i in 0..3 { '0' <= number[i] <= '9' })
    and 'A' <= number[3] <= 'Z'
    and number.bytes[..3] == family.bytes
}

// Whether `under` is where she gets off, or the ride's heading if she's coming back.
pub spec fn comes_under(ride: Ride, under: Stop, origin: Origin) -> Bool {
  if origin is :square(_) { ride.stop == under } else { ride.heading.next == under }
}

pub spec fn is_kin(ride: Ride, family: Str, under: Stop, origin: Origin) -> Bool {
  is_of_family(ride.number, family) and comes_under(ride, under, origin)
}

// Whether the line's route goes straight from `stop` to `next`, whether or not it stops at either.
pub spec fn heads_for(line: Line, stop: Stop, next: Stop) -> Bool {
  any direction: Direction {
    any step in 0..line.path.size - 1 {
      stop_at(line, direction, step) == stop and stop_at(line, direction, step + 1) == next
    }
  }
}

// Whether "any" of `family`, beneath `under`, would tell her to take `line`.
pub spec fn is_meant(line: Line, family: Str, under: Stop, day: Day, origin: Origin) -> Bool {
  is_of_family(line.number, family)
    and gap_for(line, day) is not none
    and if origin is :stop(her_stop) { heads_for(line, her_stop, under) } else { true }
}

// Whether she's coming back, and `line` is one of `family` that passes her stop, stopping or not.
pub spec fn is_in_sight(line: Line, family: Str, day: Day, origin: Origin) -> Bool {
  is_of_family(line.number, family)
    and gap_for(line, day) is not none
    and origin is :stop(her_stop)
    and line.path.has(her_stop)
}

// Whether `rides` have two or more of `family` beneath `under`, and all that "any" would mean.
// Coming back, they must also have the rest of it that she'd see, under some heading.
pub spec fn folds(
  family: Str,
  under: Stop,
  rides: [Ride],
  lines: [Line],
  day: Day,
  origin: Origin,
) -> Bool {
  rides.count(ride => is_kin(ride, family, under, origin)) >= 2 and every line in lines {
    if is_meant(line, family, under, day, origin) {
      any ride in rides {
        ride.number == line.number and comes_under(ride, under, origin)
      }
    } else if is_in_sight(line, family, day, origin) {
      any ride in rides { ride.number == line.number }
    }
  }
}

// Whether `sign` has all of a family that folds, in the order of `rides`, or one line that doesn't.
pub spec fn is_true_sign(
  sign: CardSign,
  rides: [Ride],
  lines: [Line],
  day: Day,
  origin: Origin,
) -> Bool {
  (ranks, under) = (sign.ranks, sign.under)
  if ranks.is_empty() or any rank in ranks { rank < 0 or rank >= rides.size } { return false }
  if sign.family is some(family) {
    return folds(family, under, rides, lines, day, origin)
      and (every rank in 0..rides.size {
        ranks.has(rank) == is_kin(rides[rank], family, under, origin)
      })
      and every later in 0..ranks.size {
        every earlier in 0..later { ranks[earlier] < ranks[later] }
      }
  }

  ride = rides[ranks[0]]
  ranks.size == 1 and comes_under(ride, under, origin) and every family: Text {
    not (is_of_family(ride.number, family) and folds(family, under, rides, lines, day, origin))
  }
}

// A line has just one true sign, whichever of that sign's lines it's worked out from.
pub proof fn a_line_has_one_sign(
  sign: CardSign,
  other: CardSign,
  rides: [Ride],
  lines: [Line],
  day: Day,
  origin: Origin,
) {
  require is_true_sign(sign, rides, lines, day, origin)
  require is_true_sign(other, rides, lines, day, origin)
  claim if any rank in sign.ranks { other.ranks.has(rank) } {
    every rank in sign.ranks { other.ranks.has(rank) }
  }
}
