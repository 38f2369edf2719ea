import ./average { Average }
import ./habit { Habit }
import ./network { line_numbered, lines }
import ./plan { card_for }
import ./reach { Question }

test "buses come in order, and only on lines that run that day" {
  var traffic = Traffic(lines, :sunday, 1), last = 0
  for _ in 0..500 {
    bus = traffic.next()
    expect bus.after >= last and line_numbered(bus.number).gap_on(:sunday) is not none
    last = bus.after
  }
}

// This checks the formula itself, which the proofs take as given.
test "simulated riders take as long as the formula says, to within 3%" {
  card =
    card_for(lines, Question { place: :beach, walk_limit: 500, day: :weekday, direction: :sea })
  rides = each(Habit.all).rides(card)
  expected = Average.of(rides).estimate()?.total else panic("the card is empty")
  simulated = Traffic(lines, :weekday, 7).mean_total(rides, 10_000)
  expect (simulated - expected).abs() * 100 <= 3 * expected
}
