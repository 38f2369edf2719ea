// Suggestions that go under the card, when a different question would serve her better.
import icons { Drawing, Icon }
import ./advice { walk_back_that_would_do, walk_that_would_do }
import ./card { Card }
import ./city { busy_stop }
import ./geometry { walking_minutes }
import ./line { Direction }
import ./network { lines }
import ./trip { Trip }
import ./plan { card_for, quicker_direction }
import ./reach { Question, WalkLimit }
import ./words { decimal, distance }

pub view Tips(question: Question, card: Card, on.cross: Direction, on.walk_farther: WalkLimit) {
  live better = Question { ..question, direction: quicker_direction(lines, question) }

  if @better != question and card_for(lines, @better).average().estimate() is some(across) {
    <Tip icon={icons.arrow_left_right}>
      <p>"From the side {@better.direction.phrase}, it takes {decimal(across.total)} min."</p>
      <button on.click={on.cross(@better.direction)}>"Cross the avenue"</button>
    </Tip>
  } else if card.flagged.is_empty() and walk_that_would_do(lines, question) is some(meters) {
    <Tip icon={icons.footprints}>
      <p>"On {question.day.plural}, no bus stops within {distance(question.walk_limit)} of it."</p>
      <button on.click={on.walk_farther(meters)}>"Walk up to {distance(meters)}"</button>
    </Tip>
  }
  <WholeWay question={question} trip={:there}/>
}

pub view TipsBack(question: Question, has_a_card: Bool, on.walk_farther: WalkLimit) {
  if not has_a_card and walk_back_that_would_do(lines, question) is some(meters) {
    <Tip icon={icons.footprints}>
      <p>
        "On {question.day.plural}, no bus back stops within {distance(question.walk_limit)} of {question.place.label}."
      </p>
      <button on.click={on.walk_farther(meters)}>"Walk up to {distance(meters)}"</button>
    </Tip>
  }
  <WholeWay question={question} trip={:back}/>
}

view WholeWay(question: Question, trip: Trip) {
  on_foot = busy_stop.meters_to(question.place)
  subject = if trip == :there { "It’s" } else { "The square is" }

  if on_foot <= question.walk_limit {
    <Tip icon={icons.footprints}>
      <p>
        "{subject} only {distance(on_foot)} away. You could walk there in {walking_minutes(on_foot)} min."
      </p>
    </Tip>
  }
}

view Tip(icon: Drawing, children: view()) {
  <div class="tip"><Icon name={icon}/>children()</div>
}
