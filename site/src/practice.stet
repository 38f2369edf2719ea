// A wait at the stop, one bus at a time, for trying the card out.
import icons { Icon }
import widgets/dialog
import ./card { Card }
import ./explain { explain }
import ./network { line_numbered, lines }
import ./plan { verdict }
import ./reach { Question }
import ./scores { Scores }
import ./sign { Sign }
import ./street_scene { StreetScene }
import ./traffic { Traffic }
import ./words { decimal }

const seeds = 1_000_000_000

// The card mustn't be empty.
pub view Practice(question: Question, card: Card, on.close) {
  var seed = Random.below(seeds)

  <dialog.Dialog class="practice" aria-label="At the stop" on.close={on.close()}>
    <header>
      <h2>"Waiting for a bus to {question.place.label}"</h2>
      <button class="ghost icon" aria-label="Close" on.click={on.close()}>
        <Icon name={icons.x}/>
      </button>
    </header>
    <Wait
      key={@seed}
      question={question}
      card={card}
      start={Traffic(lines, question.day, @seed)}
      on.again={@seed = Random.below(seeds)}
    />
  </dialog.Dialog>
}

view Wait(question: Question, card: Card, start: Traffic, on.again) {
  var curb = start.at_curb()
  var is_aboard = false
  live line = line_numbered(@curb.bus.number)

  <StreetScene bus={@curb.bus} line={@line} direction={question.direction} turn={@curb.passed}/>
  if @is_aboard {
    <p class="result" role="status">
      if @curb.bus.trip_on(card.rides()) is some(trip) {
        <strong>"You waited {decimal(trip.wait)} min for the {trip.number}."</strong>
      } else {
        <strong class="danger">"The {@line.number} won’t get you there."</strong>
      }
      " {explain(verdict(@line, question, card), question, card)}"
    </p>
    <Scores card={card} start={start} own={@curb.bus.trip_on(card.rides())}/>
    <button class="primary" autofocus on.click={on.again()}>"Wait again"</button>
  } else {
    <p class="arrival" role="status">
      "After {decimal(@curb.bus.after)} min, here comes the " <strong>{@line.number}</strong> "."
    </p>
    <div class="moves">
      <button autofocus on.click={@curb.let_pass()}>"Let it pass"</button>
      <button class="primary" on.click={@is_aboard = true}>
        <Icon name={icons.hand}/>"Flag it down"
      </button>
    </div>
    <p class="reminder">
      <span>"Your card:"</span>
      for ride in card.flagged { <Sign number={ride.number}/> }
    </p>
    <button class="link" on.click={@curb.skip_to(card.rides())}>
      "Skip to the next that gets there"
    </button>
    <p class="aside">
      "Every line’s buses come at random. Board one, and see how you did beside three other riders."
    </p>
  }
}
