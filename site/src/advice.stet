// What else is worth telling her, beyond the card.
import ./back_rule { has_a_card }
import ./card { Card }
import ./city { Stop }
import ./line { Day, Direction, Line }
import ./plan { card_for }
import ./reach { Question, WalkLimit, longest_walk, walk_step }
import ./reach_rule { gap_for, qualifies }
import ./stop_card { stop_cards }
import ./trip { Trip }

// The lines that she'll see today and might mistake for one on her card, though they aren't on it.
pub fn lookalikes(lines: [Line], day: Day, card: Card) -> List<Text> {
  // She's never warned off a bus that she should take, or one that won't come.
  claim every number in result {
    (every ride in card.flagged { ride.number != number })
      and any line in lines { line.number == number and gap_for(line, day) is not none }
  }

  // No other number that she'll see today and might mistake is left out.
  claim every line in lines {
    if gap_for(line, day) is not none
        and (every ride in card.flagged { ride.number != line.number })
        and any ride in card.flagged { look_alike(ride.number, line.number) } {
      result.has(line.number)
    }
  }

  lines
    .filter(line => {
      line.gap_on(day) is not none
        and not card.flags(line.number)
        and card.flagged.any(ride => look_alike(ride.number, line.number))
    })
    .map(line => line.number)
}

// Coming back, she'll only see the lines whose route passes her stop, stopping or not.
pub fn lookalikes_at(lines: [Line], day: Day, stop: Stop, card: Card) -> List<Text> {
  claim every number in result {
    (every ride in card.flagged { ride.number != number }) and any line in lines {
      line.number == number and gap_for(line, day) is not none and line.path.has(stop)
    }
  }

  claim every line in lines {
    if gap_for(line, day) is not none
        and line.path.has(stop)
        and (every ride in card.flagged { ride.number != line.number })
        and any ride in card.flagged { look_alike(ride.number, line.number) } {
      result.has(line.number)
    }
  }

  lookalikes(lines.filter(line => line.path.has(stop)), day, card)
}

// Two numbers look alike if one character is all that differs, or if only the order does.
fn look_alike(a: Str, b: Str) -> Bool {
  if a.size != b.size { return false }
  var differences = 0
  for i in 0..a.size {
    if a[i] != b[i] { differences += 1 }
  }

  differences == 1 or a.bytes.sorted() == b.bytes.sorted()
}

// Whether a bus from either side would get her there, or some stop would have a card for coming
// back.
spec fn would_do(lines: [Line], question: Question, trip: Trip, walk_limit: WalkLimit) -> Bool {
  offer = Question { ..question, walk_limit }
  match trip {
    :there => any line in lines {
      qualifies(line, offer, :hills) or qualifies(line, offer, :sea)
    }
    :back => any stop: Stop { has_a_card(stop, lines, offer) }
  }
}

// The shortest walk, beyond her limit, with which she could have a card for `trip`.
pub fn walk_that_would_do(lines: [Line], question: Question, trip: Trip) -> WalkLimit? {
  claim if result is some(found) {
    found > question.walk_limit
      and found % walk_step == 0
      and would_do(lines, question, trip, found)
  }

  // No shorter step of the slider would do.
  claim every shorter in question.walk_limit + 1..(result else longest_walk + 1) {
    if shorter % walk_step == 0 { not would_do(lines, question, trip, shorter) }
  }

  for meters in (question.walk_limit + 1).round_up(walk_step)..=longest_walk by walk_step {
    farther = Question { ..question, walk_limit: meters }
    has_some_card = match trip {
      :there => Direction.all.any(side => not card_for(lines, farther, side).flagged.is_empty())
      :back => not stop_cards(lines, farther).is_empty()
    }

    if has_some_card { return farther.walk_limit }
  }

  none
}

expect look_alike("875A", "875C") and look_alike("875A", "857A")
expect not look_alike("875A", "857C") and not look_alike("875", "875A")
