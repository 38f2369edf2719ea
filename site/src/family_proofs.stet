// "Any 875" never puts a bus on her card that the other rules left off.
import ./advice { lookalikes, lookalikes_at }
import ./back { card_back }
import ./back_rule { brings_her_back }
import ./card { Card }
import ./city { Stop }
import ./family { card_signs }
import ./family_rule { heads_for, is_of_family }
import ./line { Day, Direction, Line }
import ./plan { card_for }
import ./reach { Question }
import ./reach_rule { gap_for, is_true_ride }

// Whichever of the day's 875s she boards, it's on her card and takes her to the stop over the sign.
pub proof fn any_of_them_gets_her_there(
  lines: [Line],
  question: Question,
  side: Direction,
  line: Line,
) {
  require lines.all_distinct(it => it.number)
  require lines.has(line) and gap_for(line, question.day) is not none

  spec card = card_for(lines, question, side)
  claim every sign in card_signs(lines, question.day, :square(side), card) {
    if sign.family is some(family) and is_of_family(line.number, family) {
      any ride in card.flagged {
        is_true_ride(ride, line, question, side) and ride.stop == sign.under
      }
    }
  }
}

// Whichever of the day's 875s comes with the heading over the sign, it's on her card, picks her up
// and takes her to the square.
pub proof fn any_of_them_brings_her_back(lines: [Line], day: Day, stop: Stop, line: Line) {
  require lines.all_distinct(it => it.number)
  require lines.has(line) and gap_for(line, day) is not none

  spec card = card_back(lines, day, stop)
  claim every sign in card_signs(lines, day, :stop(stop), card) {
    if sign.family is some(family)
        and is_of_family(line.number, family)
        and heads_for(line, stop, sign.under) {
      any ride in card.flagged {
        brings_her_back(ride, line, day, stop) and ride.heading.next == sign.under
      }
    }
  }
}

// Her card never says "Any" of a family and also warns her off one of its lines, on either trip.
pub proof fn any_is_never_warned_off(
  lines: [Line],
  day: Day,
  side: Direction,
  stop: Stop,
  card: Card,
) {
  claim every sign in card_signs(lines, day, :square(side), card) {
    every number in lookalikes(lines, day, card) {
      not (sign.family is some(family) and is_of_family(number, family))
    }
  }

  claim every sign in card_signs(lines, day, :stop(stop), card) {
    every number in lookalikes_at(lines, day, stop, card) {
      not (sign.family is some(family) and is_of_family(number, family))
    }
  }
}
