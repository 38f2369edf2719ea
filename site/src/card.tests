import ./average { Estimate }
import ./line { Gap, Heading }

type RideMinutes = Int where 1 <= it <= 90
type WalkMinutes = Int where 0 <= it <= 14

const gaps: List<Gap> = [5, 10, 12, 15, 20, 25, 30, 40, 45, 60, 90, 120]

fn ride(number: Str, gap: Gap, riding: Int, walking: Int = 0) -> Ride {
  Ride {
    number,
    heading: Heading { direction: :sea, next: :matriz },
    gap,
    riding,
    stop: :orla,
    walking,
  }
}

fn flagged(rides: [Ride]) -> List<Text> { Card(rides).flagged.map(it => it.number) }

test "no lines make an empty card, with no estimate" {
  expect flagged([]) == []
  expect Card([]).average().estimate() is none
}

test "a slow bus now beats a long wait for a fast one" {
  // The fast line alone takes 30 + 10 minutes. With both, the wait is 12 and the ride is 19.
  card = Card([ride("slow", 20, 25), ride("fast", 30, 10)])
  expect card.flagged.map(it => it.number) == ["fast", "slow"]
  expect card.average().estimate() == Estimate { wait: 120, ride: 190, walk: 0, total: 310 }
}

test "a line that would leave the total as it is stays off" {
  expect flagged([ride("fast", 10, 10), ride("slow", 10, 20)]) == ["fast"]
  expect flagged([ride("fast", 10, 10), ride("slow", 10, 19)]) == ["fast", "slow"]
}

test "a line that would help the fastest alone stays off once a better one has joined" {
  (fast, middling, slow) = (ride("fast", 30, 10), ride("middling", 10, 15), ride("slow", 5, 30))
  expect flagged([fast, slow]) == ["fast", "slow"]
  expect flagged([slow, fast, middling]) == ["fast", "middling"]
}

test "lines with the same ride are all taken, however rare" {
  expect flagged([ride("a", 5, 10), ride("b", 120, 10)]) == ["a", "b"]
}

test "figures are rounded to the nearest tenth, and add up" {
  // The wait is 6.67 minutes, the ride 10.67 and the walk 5.33, so the total is 22.67.
  average = Average.of([ride("a", 10, 10, walking: 5), ride("b", 20, 12, walking: 6)])
  expect average.estimate() == Estimate { wait: 67, ride: 106, walk: 54, total: 227 }
}

test "a short ride with a long walk is weighed by both, and ties keep their order" {
  (far, near) = (ride("far", 10, 4, walking: 13), ride("near", 10, 6, walking: 1))
  expect flagged([far, near]) == ["near"]
  expect flagged([Ride { ..far, walking: 12 }, near]) == ["near", "far"]
  expect flagged([near, Ride { ..far, walking: 3 }]) == ["near", "far"]
}

// The textbook's formula, in floating point.
fn expected_total(rides: [Ride]) -> F64 {
  var rate = 0.0, weighted = 1.0
  for it in rides {
    rate += 1.0 / F64(it.gap)
    weighted += F64(it.riding + it.walking) / F64(it.gap)
  }

  weighted / rate
}

test "trying every possible card finds none better" (lines: [(u8, RideMinutes, WalkMinutes); 6]) {
  rides = lines.map(
    ((gap, riding, walking)) => ride("", gaps[Int(gap) % gaps.size], riding, walking: walking)
  )
  best = expected_total(Card(rides).flagged)
  for subset in 1..(1 << rides.size) {
    var chosen = List<Ride>()
    for i, it in rides {
      if (subset >> i) % 2 == 1 { chosen.push(it) }
    }

    expect best <= expected_total(chosen) + 1e-9
  }
}
