// What else is worth telling her, beyond the card.
import ./back_rule { has_a_card }
import ./card { Card }
import ./city { Stop }
import ./line { Day, Direction, Line }
import ./plan { card_for, quicker_direction }
import ./reach { Question, WalkLimit, longest_walk, walk_step }
import ./reach_rule { gap_for, qualifies }
import ./stop_card { stop_cards }

// The lines that she'll see today and might mistake for one on her card, though they aren't on it.
pub fn lookalikes(lines: [Line], day: Day, card: Card) -> List<Text> {
  // She's never warned off a bus that she should take, or one that won't come.
  claim every number in result {
    (every ride in card.flagged { ride.number != number })
      and any line in lines { line.number == number and gap_for(line, day) is not none }
  }

  // No other number that she'll see today and might mistake is left out.
  claim every line in lines {
    if gap_for(line, day) is not none
        and (every ride in card.flagged { ride.number != line.number })
        and any ride in card.flagged { look_alike(ride.number, line.number) } {
      result.has(line.number)
    }
  }

  lines
    .filter(line => {
      line.gap_on(day) is not none
        and not card.flags(line.number)
        and card.flagged.any(ride => look_alike(ride.number, line.number))
    })
    .map(line => line.number)
}

// Coming back, she'll only see the lines whose route passes her stop, stopping or not.
pub fn lookalikes_at(lines: [Line], day: Day, stop: Stop, card: Card) -> List<Text> {
  claim every number in result {
    (every ride in card.flagged { ride.number != number }) and any line in lines {
      line.number == number and gap_for(line, day) is not none and line.path.has(stop)
    }
  }

  claim every line in lines {
    if gap_for(line, day) is not none
        and line.path.has(stop)
        and (every ride in card.flagged { ride.number != line.number })
        and any ride in card.flagged { look_alike(ride.number, line.number) } {
      result.has(line.number)
    }
  }

  lookalikes(lines.filter(line => line.path.has(stop)), day, card)
}

// Two numbers look alike if one character is all that differs, or if only the order does.
fn look_alike(a: Str, b: Str) -> Bool {
  if a.size != b.size { return false }
  var differences = 0
  for i in 0..a.size {
    if a[i] != b[i] { differences += 1 }
  }

  differences == 1 or a.bytes.sorted() == b.bytes.sorted()
}

spec fn has_a_bus(lines: [Line], question: Question, walk_limit: WalkLimit) -> Bool {
  any line in lines {
    qualifies(line, Question { ..question, walk_limit, direction: :hills })
      or qualifies(line, Question { ..question, walk_limit, direction: :sea })
  }
}

// The shortest walk, beyond her limit, with which a bus from either side would get her there.
pub fn walk_that_would_do(lines: [Line], question: Question) -> WalkLimit? {
  claim if result is some(found) {
    found > question.walk_limit and found % walk_step == 0 and has_a_bus(lines, question, found)
  }

  // No shorter step of the slider would do.
  claim every shorter in question.walk_limit + 1..(result else longest_walk + 1) {
    if shorter % walk_step == 0 { not has_a_bus(lines, question, shorter) }
  }

  for meters in (question.walk_limit + 1).round_up(walk_step)..=longest_walk by walk_step {
    farther = Question { ..question, walk_limit: meters }
    best = Question { ..farther, direction: quicker_direction(lines, farther) }
    if not card_for(lines, best).flagged.is_empty() { return best.walk_limit }
  }

  none
}

spec fn has_a_stop(lines: [Line], question: Question, walk_limit: WalkLimit) -> Bool {
  any stop: Stop { has_a_card(stop, lines, Question { ..question, walk_limit }) }
}

// The shortest walk, beyond her limit, with which some stop would have a card for coming back.
pub fn walk_back_that_would_do(lines: [Line], question: Question) -> WalkLimit? {
  claim if result is some(found) {
    found > question.walk_limit and found % walk_step == 0 and has_a_stop(lines, question, found)
  }

  claim every shorter in question.walk_limit + 1..(result else longest_walk + 1) {
    if shorter % walk_step == 0 { not has_a_stop(lines, question, shorter) }
  }

  for meters in (question.walk_limit + 1).round_up(walk_step)..=longest_walk by walk_step {
    farther = Question { ..question, walk_limit: meters }
    if not stop_cards(lines, farther).is_empty() { return farther.walk_limit }
  }

  none
}

expect look_alike("875A", "875C") and look_alike("875A", "857A")
expect not look_alike("875A", "857C") and not look_alike("875", "875A")
