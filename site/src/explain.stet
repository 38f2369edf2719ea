// Says why a line got its verdict.
import ./card { Card }
import ./plan { Verdict }
import ./reach { Question, Ride }
import ./words { decimal }

pub fn explain(verdict: Verdict, question: Question, card: Card) -> Text {
  match verdict {
    :flag_down(ride) => "{arrival(ride)}, which beats the {waiting_on(card)}."
    :too_slow(ride) => "{arrival(ride)}, which doesn’t beat the {waiting_on(card)}."
    :misses(:not_today) => "It doesn’t run on {question.day.plural}."
    :misses(:drives_past(stop)) => "It drives past {stop.label} without stopping."
    :misses(:already_been(stop)) => "It passed {stop.label} on its way here, and isn’t going back."
    :misses(:nowhere_near) => "None of its stops is close enough to {question.place.label}."
  }
}

fn arrival(ride: Ride) -> Text { "It reaches {ride.stop.label} in {ride.minutes} min" }

fn waiting_on(card: Card) -> Text {
  estimate = card.average().estimate() else panic("a line gets there, but the card is empty")
  "{decimal(estimate.total)} min that you can expect if you wait"
}
