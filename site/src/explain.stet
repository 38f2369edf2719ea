// Puts verdicts and cards into sentences.
import ./answer { Answer }
import ./card { Card }
import ./city { Stop, busy_stop }
import ./family { CardSign }
import ./line { Heading }
import ./plan { Verdict }
import ./reach { Ride }
import ./words { distance, fine_decimal }

pub const heading_warning =
  "Only the heading shown will do. A bus’s heading is the next stop on its route."

// Why a line got its verdict.
pub fn explain(verdict: Verdict, answer: Answer) -> Text {
  (question, card) = (answer.question, answer.card)
  match verdict {
    :flag_down(ride) => "{arrival(ride)}, which beats the {waiting_on(card)}."
    :too_slow(ride) => "{arrival(ride)}, which doesn’t beat the {waiting_on(card)}."
    :misses(:not_today) => "It doesn’t run on {question.day.plural}."
    :misses(:drives_past(stop)) => "It drives past {stop.label} without stopping."
    :misses(:already_been(stop)) => "It passed {stop.label} on its way here, and isn’t going back."
    :misses(:nowhere_near) => "None of its stops is close enough to {question.place.label}."
    :misses(:never_passes(stop)) => "It doesn’t pass {stop.label}."
    :misses(:wrong_way) => "It won’t stop at {busy_stop.label} before the end of the line."
  }
}

// Coming back, a bus is known by its heading as well as its number.
pub fn bus_name(number: Str, heading: Heading?) -> Text {
  if heading is some(way) { "{number} heading for {way.next.label}" } else { number }
}

pub fn describe_trip(answer: Answer) -> Text {
  (place, days) = (answer.question.place.label, answer.question.day.plural)
  :square(side) = answer.origin else return "From {place} back to {busy_stop.label} on {days}"
  "To {place} on {days}, on the side {side.phrase}"
}

// The card mustn't be empty.
pub fn card_as_text(answer: Answer) -> Text {
  (question, card) = (answer.question, answer.card)
  if answer.origin is :stop(her_stop) { return card_back_as_text(answer, her_stop) }
  var rows: List<Text> = [describe_trip(answer), "At {busy_stop.label}, take the first of these:"]
  signs = answer.signs()
  for stop in card.exits() {
    numbers = numbers_under(stop, signs, card)
    rows.push(
      "{numbers}: get off at {stop.label} and walk {distance(stop.meters_to(question.place))}."
    )
  }

  rows.join("\n")
}

fn card_back_as_text(answer: Answer, stop: Stop) -> Text {
  (question, card) = (answer.question, answer.card)
  var rows: List<Text> = [
    describe_trip(answer),
    "Walk {distance(stop.meters_to(question.place))} to {stop.label}, and take the first of these:",
  ]

  signs = answer.signs()
  for next in card.headings() {
    rows.push("{numbers_under(next, signs, card)}: heading for {next.label}.")
  }

  rows.push(heading_warning)
  rows.join("\n")
}

fn numbers_under(under: Stop, signs: [CardSign], card: Card) -> Text {
  signs
    .filter(sign => sign.under == under)
    .map(sign => sign.family.map(family => "any {family}") else card.flagged[sign.ranks[0]].number)
    .join(", ")
}

fn arrival(ride: Ride) -> Text {
  reaches = "It reaches {ride.stop.label} in {ride.riding} min"
  if ride.heading is not none { return reaches }
  "{reaches}, and {ride.walking} on foot make {ride.time()}"
}

fn waiting_on(card: Card) -> Text {
  cutoff = card.cutoff() else panic("a line gets there, but the card is empty")
  "{fine_decimal(cutoff)} min that you can expect if you wait"
}
