// Suggestions that go under the card, when a different question would serve her better.
import icons { Drawing, Icon }
import ./advice { walk_that_would_do }
import ./answer { Answer }
import ./average { Estimate }
import ./city { busy_stop }
import ./geometry { walking_minutes }
import ./line { Direction }
import ./network { lines }
import ./plan { quicker_direction }
import ./reach { Question, WalkLimit }
import ./trip { Trip }
import ./words { decimal, distance }

pub view Tips(answer: Answer, on.cross: Direction, on.walk_farther: WalkLimit) {
  live across = quicker_across(answer)
  (question, trip) = (answer.question, answer.trip())

  if @across is some((side, estimate)) {
    <Tip icon={icons.arrow_left_right}>
      <p>"From the side {side.phrase}, it takes {decimal(estimate.total)} min."</p>
      <button on.click={on.cross(side)}>"Cross the avenue"</button>
    </Tip>
  } else if not answer.has_a_card() and walk_that_would_do(lines, question, trip) is some(meters) {
    (bus, place) = if trip == :there { ("bus", "it") } else { ("bus back", question.place.label) }
    <Tip icon={icons.footprints}>
      <p>
        "On {question.day.plural}, no {bus} stops within {distance(question.walk_limit)} of {place}."
      </p>
      <button on.click={on.walk_farther(meters)}>"Walk up to {distance(meters)}"</button>
    </Tip>
  }
  <WholeWay question={question} trip={trip}/>
}

// The other side of the avenue and its figures, if she's at the square and that side is quicker.
fn quicker_across(answer: Answer) -> (Direction, Estimate)? {
  :square(side) = answer.origin else return none
  better = quicker_direction(lines, answer.question, side)
  if better == side { return none }
  (better, try Answer.going_there(answer.question, better).estimate)
}

view WholeWay(question: Question, trip: Trip) {
  on_foot = busy_stop.meters_to(question.place)
  subject = if trip == :there { "It’s" } else { "The square is" }

  if on_foot <= question.walk_limit {
    <Tip icon={icons.footprints}>
      <p>
        "{subject} only {distance(on_foot)} away. You could walk there in {walking_minutes(on_foot)} min."
      </p>
    </Tip>
  }
}

view Tip(icon: Drawing, children: view()) {
  <div class="tip"><Icon name={icon}/>children()</div>
}
