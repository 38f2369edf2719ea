// Puts verdicts and cards into sentences.
import ./answer { Answer }
import ./card { Card }
import ./city { Place, Stop, busy_stop }
import ./family { CardSign }
import ./line { Heading }
import ./plan { Verdict }
import ./reach { Ride }
import ./trip { Trip }
import ./words { distance, fine_decimal }

pub const heading_warning =
  "Only the heading shown will do. A bus’s heading is the next stop on its route."

// Why a line got its verdict.
pub fn explain(verdict: Verdict, answer: Answer) -> Text {
  (question, card) = (answer.question, answer.card)
  match verdict {
    :flag_down(ride) => "{arrival(ride, answer.trip())}, which beats the {waiting_on(card)}."
    :too_slow(ride) => "{arrival(ride, answer.trip())}, which doesn’t beat the {waiting_on(card)}."
    :misses(:not_today) => "It doesn’t run on {question.day.plural}."
    :misses(:drives_past(stop)) => "It drives past {stop.label} without stopping."
    :misses(:already_been(stop)) => "It passed {stop.label} on its way here, and isn’t going back."
    :misses(:nowhere_near) => "None of its stops is close enough to {question.place.label}."
    :misses(:never_passes(stop)) => "It doesn’t pass {stop.label}."
    :misses(:wrong_way) => "It won’t stop at {busy_stop.label} before the end of the line."
  }
}

// Coming back, a bus is known by its heading as well as its number.
pub fn bus_name(number: Str, heading: Heading, trip: Trip) -> Text {
  if trip == :back { "{number} heading for {heading.next.label}" } else { number }
}

pub fn describe_trip(answer: Answer) -> Text {
  (place, days) = (answer.question.place.label, answer.question.day.plural)
  :square(side) = answer.origin else return "From {place} back to {busy_stop.label} on {days}"
  "To {place} on {days}, on the side {side.phrase}"
}

// The card mustn't be empty.
pub fn card_as_text(answer: Answer) -> Text {
  place = answer.question.place
  start = match answer.origin {
    :stop(stop) => "Walk {distance(stop.meters_to(place))} to {stop.label}, and"
    else => "At {busy_stop.label},"
  }

  var rows: List<Text> = [describe_trip(answer), "{start} take the first of these:"]
  for group in answer.groups() {
    numbers = group.signs.map(sign => sign_as_text(sign, answer.card)).join(", ")
    rows.push("{numbers}: {describe_group(group.under, place, answer.trip())}.")
  }

  if answer.trip() == :back { rows.push(heading_warning) }
  rows.join("\n")
}

fn sign_as_text(sign: CardSign, card: Card) -> Text {
  sign.family.map(family => "any {family}") else card.flagged[sign.ranks[0]].number
}

fn describe_group(under: Stop, place: Place, trip: Trip) -> Text {
  match trip {
    :there => "get off at {under.label} and walk {distance(under.meters_to(place))}"
    :back => "heading for {under.label}"
  }
}

fn arrival(ride: Ride, trip: Trip) -> Text {
  reaches = "It reaches {ride.stop.label} in {ride.riding} min"
  if trip == :back { return reaches }
  "{reaches}, and {ride.walking} on foot make {ride.time()}"
}

fn waiting_on(card: Card) -> Text {
  cutoff = card.cutoff() else panic("a line gets there, but the card is empty")
  "{fine_decimal(cutoff)} min that you can expect if you wait"
}
