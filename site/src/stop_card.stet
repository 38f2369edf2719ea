// Which stop to wait at, coming back.
import ./average { Average, Estimate, bus_count, is_nearest_tenth, minute_count, walking_count }
import ./back { card_back }
import ./back_rule { are_true_rides_back, has_a_card, minutes_back }
import ./card { Card }
import ./city { Place, Stop }
import ./geometry { walking_minutes }
import ./line { Line, period }
import ./reach { Question }
import ./reach_rule { is_her_stop, walk_from, walking_time }

// A way back from `place`: she walks to `stop`, and follows `card` there.
pub type StopCard { pub readonly place: Place, pub readonly stop: Stop, pub readonly card: Card }
  claim bus_count(@card.flagged) > 0 and minute_count(@card.flagged) >= 0
  // All her walking comes before the bus.
  claim walking_count(@card.flagged) == 0

pub fn StopCard.meters(self) -> Int { @stop.meters_to(@place) }

// Unlike the card's own average, this counts the walk.
fn StopCard.average(self) -> Average {
  claim result.buses == bus_count(@card.flagged) and result.buses > 0
  claim result.minutes == minutes_back(@place, @stop, @card.flagged)

  @card.average().after_walking(walking_minutes(@meters()))
}

// The wait and the total are rounded to a tenth, and the ride is what's left.
pub fn StopCard.estimate(self) -> Estimate {
  spec buses = bus_count(@card.flagged)
  spec minutes = minutes_back(@place, @stop, @card.flagged)
  claim result.walk == 10 * walking_time(@stop, @place)
  claim is_nearest_tenth(result.wait, period, buses)
    and is_nearest_tenth(result.total, minutes, buses)
  claim result.walk + result.wait + result.ride == result.total

  @average().estimate() else panic("the card is empty")
}

spec fn is_sooner(a: StopCard, b: StopCard) -> Bool {
  minutes_back(a.place, a.stop, a.card.flagged) * bus_count(b.card.flagged)
    < minutes_back(b.place, b.stop, b.card.flagged) * bus_count(a.card.flagged)
}

// The lower total goes first. A tie goes to fewer meters, and then alphabetically.
pub spec fn goes_before(a: StopCard, b: StopCard) -> Bool {
  if is_sooner(a, b) { return true }
  not is_sooner(b, a)
    and (walk_from(a.stop, a.place), a.stop.sort_key())
      < (walk_from(b.stop, b.place), b.stop.sort_key())
}

fn StopCard.is_better_than(self, other: StopCard) -> Bool {
  claim result == goes_before(self, other)

  (own, theirs) = (@average(), other.average())
  if own.is_below(theirs) { return true }
  if theirs.is_below(own) { return false }
  (@meters(), @stop.sort_key()) < (other.meters(), other.stop.sort_key())
}

// Whether she may wait at `found`'s stop, and its card weighs just the buses that qualify there.
pub spec fn is_true_stop_card(found: StopCard, lines: [Line], question: Question) -> Bool {
  found.place == question.place
    and is_her_stop(found.stop, question)
    and are_true_rides_back(found.card.flagged + found.card.passed, lines, question.day, found.stop)
}

// Every stop that has a card, the best first.
pub fn stop_cards(lines: [Line], question: Question) -> List<StopCard> {
  claim every found in result { is_true_stop_card(found, lines, question) }
  claim every stop: Stop {
    has_a_card(stop, lines, question) == any found in result { found.stop == stop }
  }

  claim result.all_distinct(found => found.stop)
  claim every later in 0..result.size {
    every earlier in 0..later { not goes_before(result[later], result[earlier]) }
  }

  var listed = List<StopCard>()
  for i, stop in Stop.all {
    invariant every found in listed {
      is_true_stop_card(found, lines, question)
        and has_a_card(found.stop, lines, question)
        and Int(found.stop) < i
    }

    invariant every done: Stop {
      if Int(done) < i and has_a_card(done, lines, question) {
        any found in listed { found.stop == done }
      }
    }

    invariant listed.all_distinct(found => found.stop)

    if stop_card(lines, question, stop) is some(found) { listed.push(found) }
  }

  best_first(listed)
}

// The totals are fractions, so there's no key to sort by, and each stop is put in its place
// instead.
fn best_first(listed: [StopCard]) -> List<StopCard> {
  claim is_permutation(result, listed) and result.sorted(goes_before)

  var ranked = List<StopCard>()
  for i, found in listed {
    // The stops that have been placed so far are in order.
    invariant is_permutation(ranked, listed[..i]) and ranked.sorted(goes_before)

    ranked.insert(rank_of(found, ranked), found)
  }

  ranked
}

// Where `found` belongs in `ranked`.
fn rank_of(found: StopCard, ranked: [StopCard]) -> Int {
  proved require ranked.sorted(goes_before)
  claim 0 <= result <= ranked.size
  claim every i in 0..result { not goes_before(found, ranked[i]) }
  claim every i in result..ranked.size { not goes_before(ranked[i], found) }

  for rank, other in ranked {
    if found.is_better_than(other) {
      prove every i in rank..ranked.size { not goes_before(ranked[i], found) } by {
        stops_have_an_order(ranked[i], other, found)
      }

      return rank
    }
  }

  ranked.size
}

fn stop_card(lines: [Line], question: Question, stop: Stop) -> StopCard? {
  claim (result is not none) == has_a_card(stop, lines, question)
  claim if result is some(found) {
    found.stop == stop and is_true_stop_card(found, lines, question)
  }

  if not question.accepts(stop) { return none }
  card = card_back(lines, question.day, stop)
  if card.flagged.is_empty() { none } else { StopCard { place: question.place, stop, card } }
}

// This is what a sort needs to know of its comparison.
proof fn stops_have_an_order(a: StopCard, b: StopCard, c: StopCard) {
  claim not goes_before(b, b) and not (goes_before(b, c) and goes_before(c, b))
  claim not goes_before(a, c) or goes_before(a, b) or goes_before(b, c)
}

// Her pick, or the best stop while that isn't on the list.
pub fn choose_stop(listed: [StopCard], pick: Stop?) -> StopCard? {
  claim if any found in listed { pick == found.stop } {
    result is some(chosen) and listed.has(chosen) and pick == chosen.stop
  } else {
    result == listed.first()
  }

  listed.get(listed.find_where(found => pick == found.stop) else 0)
}
