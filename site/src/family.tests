import ./back { card_back }
import ./city { Place }
import ./line { Direction }
import ./model { PlainSign, plain_signs }
import ./network { lines }
import ./plan { card_for }
import ./reach { Question, longest_walk, shortest_walk, walk_step }

fn signs_under(under: Stop, day: Day, origin: Origin, card: Card) -> List<PlainSign> {
  card_signs(lines, day, origin, card).filter(sign => sign.under == under).map(sign => {
    rides = sign.ranks.map(rank => card.flagged[rank])
    PlainSign { name: sign.family.map(family => "Any {family}") else rides[0].number, rides }
  })
}

fn going(place: Place, day: Day, walk: Int, side: Direction, exit: Stop) -> Text {
  card = card_for(lines, Question { place, walk_limit: walk, day }, side)
  signs_under(exit, day, :square(side), card).map(sign => sign.name).join(", ")
}

fn coming(stop: Stop, day: Day, next: Stop) -> Text {
  signs_under(next, day, :stop(stop), card_back(lines, day, stop)).map(sign => sign.name).join(", ")
}

test "a family folds where its first line stood, and numbers of four digits don't" {
  expect going(:hospital, :sunday, 450, :sea, :ouvidor)
    == "5110, 637A, 673C, 7103, 857C, Any 875, 5118"
}

test "a family doesn't fold while another of its lines is too slow" {
  // That's 857P.
  expect going(:beach, :sunday, 500, :sea, :coqueiros) == "9102, 857C, 857A"
}

test "a family doesn't fold while another of its lines doesn't get there" {
  // That's 637G, which doesn't run on Sundays.
  expect going(:stadium, :saturday, 450, :sea, :alfandega).contains("637C, 637A")
  expect going(:stadium, :sunday, 450, :sea, :alfandega).contains("Any 637")
}

test "a family doesn't fold while another of its lines lets her off elsewhere" {
  // 875P never comes to Ouvidor.
  expect going(:hospital, :saturday, 1000, :sea, :bosque).contains("875P")
  expect going(:hospital, :saturday, 1000, :sea, :ouvidor).contains("875A, 875C")
}

test "coming back, a line of the family with the same heading stops the fold" {
  // 875C is too slow from Orla, and 209X, which only runs on weekdays, drives past Bandeira.
  expect coming(:orla, :weekday, :paineiras) == "875X, 875A"
  expect coming(:bandeira, :weekday, :forum).starts_with("209A, 209P, ")
  expect coming(:bandeira, :saturday, :forum).starts_with("Any 209, ")
}

test "coming back, a line of the family with other headings stops the fold if it's off her card" {
  // 673G passes Fábrica, but never on its way to Estação. 407A is on her card, heading for Capela.
  expect coming(:fabrica, :sunday, :estacao).contains("673A, 673C")
  expect coming(:reitoria, :weekday, :bosque).contains("Any 407")
}

test "an empty card has no signs" {
  expect card_signs(lines, :sunday, each(Origin.square(:sea), Origin.no_stop), Card([])) == []
}

test "every card for going there has the model's signs" {
  set_time_limit(120s)
  for place in Place.all {
    for day in Day.all {
      for side in Direction.all {
        for walk_limit in shortest_walk..=longest_walk by walk_step {
          card = card_for(lines, Question { place, walk_limit, day }, side)
          for stop in card.groups(:square(side)) {
            rides = card.flagged.filter(ride => ride.stop == stop)
            expect signs_under(stop, day, :square(side), card) == plain_signs(rides, day)
          }
        }
      }
    }
  }
}

test "every card for coming back has the model's signs" {
  for stop in Stop.all {
    for day in Day.all {
      card = card_back(lines, day, stop)
      for next in card.groups(:stop(stop)) {
        rides = card.flagged.filter(ride => ride.heading.next == next)
        expect signs_under(next, day, :stop(stop), card)
          == plain_signs(rides, day, back: (stop, card.flagged))
      }
    }
  }
}
