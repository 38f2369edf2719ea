import ./average { Average }
import ./back { card_back }
import ./city { Stop }
import ./habit { Habit }
import ./line { Direction }
import ./network { line_numbered, lines }
import ./plan { card_for }
import ./reach { Question }

test "buses come in order, and only on lines that run that day" {
  var traffic = Traffic(lines, :sunday, :square(each(Direction.all)), 1), last = 0
  for _ in 0..500 {
    bus = traffic.next()
    expect bus.after >= last and line_numbered(bus.number).gap_on(:sunday) is not none
    last = bus.after
  }
}

// This checks the formula itself, which the proofs take as given.
test "simulated riders take as long as the formula says, to within 3%" {
  card = card_for(lines, Question { place: :beach, walk_limit: 500, day: :weekday }, :sea)
  rides = each(Habit.all).rides(card)
  expected = Average.of(rides).estimate()?.total else panic("the card is empty")
  simulated = Traffic(lines, :weekday, :square(:sea), 7).mean_total(rides, 10_000)
  expect (simulated - expected).abs() * 100 <= 3 * expected
}

test "at her stop, just the buses that she could board come, going both ways" {
  // 857X drives past Orla, 7103 isn't running, and 857P, 875A and 875P end there.
  var traffic = Traffic(lines, :weekday, :stop(:orla), 1), seen = Set<Text>()
  for _ in 0..1000 {
    bus = traffic.next()
    seen.add("{bus.number} {bus.heading.next.label}")
  }

  expected: List<Text> = [
    "637C Baluarte", "637C Coqueiros", "637G Baluarte", "637G Coqueiros", "857P Baluarte",
    "875A Paineiras", "875C Coqueiros", "875C Paineiras", "875P Coqueiros", "875X Coqueiros",
    "875X Paineiras",
  ]

  expect seen == Set.of(expected)
}

test "simulated riders come back as quickly as the formula says, to within 3%" {
  // At Baluarte, the card has 637C both ways.
  (day, stop) = each((Day.weekday, Stop.orla), (Day.sunday, Stop.baluarte))
  rides = each(Habit.all).rides(card_back(lines, day, stop))
  expected = Average.of(rides).estimate()?.total else panic("the card is empty")
  simulated = Traffic(lines, day, :stop(stop), 7).mean_total(rides, 10_000)
  expect (simulated - expected).abs() * 100 <= 3 * expected
}
