// Which stop to wait at, coming back. None of this depends on the question's side of the avenue.
import ./average { Average, Estimate, bus_count, is_nearest_tenth }
import ./back { card_back }
import ./back_rule { are_true_rides_back, has_a_card, is_back_sooner, minutes_back }
import ./card { Card }
import ./city { Place, Stop }
import ./geometry { walking_minutes }
import ./line { Line, period }
import ./reach { Question }
import ./reach_rule { is_her_stop, walk_from, walking_time }

// A way back from `place`: she walks to `stop`, and follows `card` there.
pub type StopCard { pub readonly place: Place, pub readonly stop: Stop, pub readonly card: Card }
  claim not @card.flagged.is_empty()

pub fn StopCard.meters(self) -> Int { @stop.meters_to(@place) }

// Unlike the card's own average, this counts the walk.
fn StopCard.average(self) -> Average {
  claim result.buses == bus_count(@card.flagged) and result.buses > 0
  claim result.minutes == minutes_back(@place, @stop, @card.flagged)

  @card.average().after_walking(walking_minutes(@meters()))
}

// The wait and the total are rounded to a tenth, and the ride is what's left.
pub fn StopCard.estimate(self) -> Estimate { @average().estimate() else panic("the card is empty") }

// The lower total goes first. A tie goes to fewer meters, and then alphabetically.
pub spec fn goes_before(a: StopCard, b: StopCard) -> Bool {
  if is_back_sooner(a.place, a.stop, a.card.flagged, b.stop, b.card.flagged) { return true }
  not is_back_sooner(a.place, b.stop, b.card.flagged, a.stop, a.card.flagged)
    and (walk_from(a.stop, a.place), a.stop.sort_key())
      < (walk_from(b.stop, a.place), b.stop.sort_key())
}

fn StopCard.is_better_than(self, other: StopCard) -> Bool {
  (own, theirs) = (@average(), other.average())
  if own.is_below(theirs) { return true }
  if theirs.is_below(own) { return false }
  (@meters(), @stop.sort_key()) < (other.meters(), other.stop.sort_key())
}

// Whether she may wait at `found`'s stop, and its card weighs just the buses that qualify there.
pub spec fn is_true_stop_card(found: StopCard, lines: [Line], question: Question) -> Bool {
  found.place == question.place
    and is_her_stop(found.stop, question)
    and are_true_rides_back(found.card.flagged + found.card.passed, lines, question.day, found.stop)
}

// Every stop that has a card, the best first.
pub fn stop_cards(lines: [Line], question: Question) -> List<StopCard> {
  claim every found in result { is_true_stop_card(found, lines, question) }
  claim every stop: Stop {
    has_a_card(stop, lines, question) == any found in result { found.stop == stop }
  }

  claim result.sorted(goes_before)

  var found = List<StopCard>()
  for stop in Stop.all {
    if not question.accepts(stop) { continue }
    card = card_back(lines, question.day, stop)
    if not card.flagged.is_empty() { found.push(StopCard { place: question.place, stop, card }) }
  }

  found.sort_with((a, b) => a.is_better_than(b))
  found
}

// Her pick, or the best stop while that isn't on the list.
pub fn choose_stop(listed: [StopCard], pick: Stop?) -> StopCard? {
  claim if any found in listed { pick == found.stop } {
    result is some(chosen) and listed.has(chosen) and pick == chosen.stop
  } else {
    result == listed.first()
  }

  listed.get(listed.find_where(found => pick == found.stop) else 0)
}
