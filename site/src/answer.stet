// What the page tells her, for one question on one trip. The views are all handed this.
import ./advice { lookalikes, lookalikes_at }
import ./average { Estimate }
import ./card { Card }
import ./city { Stop }
import ./family { CardSign, card_signs }
import ./line { Direction }
import ./network { lines }
import ./plan { card_for, quicker_direction }
import ./reach { Question }
import ./stop_card { StopCard, choose_stop, stop_cards }
import ./trip { Origin, Trip }

// No other file can build one, so a card never parts from its question and its origin.
pub type Answer {
  pub readonly question: Question,
  pub readonly origin: Origin,
  pub readonly card: Card,
  // The figures at the foot of the card. An empty card has none.
  pub readonly estimate: Estimate?,
  // The stops that she could come back from, the best first.
  pub readonly stops: List<StopCard> = [],
}

// Until she picks a side, she's on the quicker one, or the sea's in a tie.
pub fn Answer.going_there(question: Question, pick: Direction?) -> Answer {
  side = pick else quicker_direction(lines, question, :sea)
  card = card_for(lines, question, side)
  Answer { question, origin: :square(side), card, estimate: card.average().estimate() }
}

// Until she picks a stop, she's at the quickest.
pub fn Answer.coming_back(question: Question, pick: Stop?) -> Answer {
  stops = stop_cards(lines, question)
  chosen = choose_stop(stops, pick)
    else return Answer { question, origin: :no_stop, card: Card([]), estimate: none }

  Answer {
    question,
    origin: :stop(chosen.stop),
    card: chosen.card,
    estimate: chosen.estimate(),
    stops,
  }
}

pub fn Answer.trip(self) -> Trip { @origin.trip() }

pub fn Answer.has_a_card(self) -> Bool { not @card.flagged.is_empty() }

pub fn Answer.signs(self) -> List<CardSign> { card_signs(lines, @question.day, @origin, @card) }

// The signs under one stop to get off at, or one heading.
pub data SignGroup { key under: Stop, signs: List<CardSign> }

pub fn Answer.groups(self) -> List<SignGroup> {
  signs = @signs()
  @card.groups(@origin)
    .map(under => SignGroup { under, signs: signs.filter(sign => sign.under == under) })
}

// She walks between these and the place. They're where she gets off, or where she waits to come
// back.
pub fn Answer.her_stops(self) -> List<Stop> {
  if @origin is :stop(stop) { [stop] } else { @card.groups(@origin) }
}

// The numbers that she's warned not to be fooled by.
pub fn Answer.warnings(self) -> List<Text> {
  if @origin is :stop(stop) { return lookalikes_at(lines, @question.day, stop, @card) }
  lookalikes(lines, @question.day, @card)
}
