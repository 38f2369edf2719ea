// The card itself: the numbers to flag down, grouped by where to get off.
import icons { Icon }
import ./advice { lookalikes }
import ./average { Estimate }
import ./card { Card }
import ./city { Stop }
import ./explain { describe_trip }
import ./geometry { walking_minutes }
import ./network { lines }
import ./reach { Question }
import ./sign { Sign, line_color }
import ./words { decimal, distance }

// A card with more lines than this has smaller signs.
const roomy_size = 8

pub view Ticket(question: Question, card: Card) {
  is_crowded = card.flagged.size > roomy_size

  <section class="ticket" class.crowded={is_crowded} aria-label="Your card">
    <header>
      <h2>{headline(card.flagged.size)}</h2>
      <p>{describe_trip(question)}</p>
    </header>
    for stop in card.exits() { <Exit question={question} card={card} stop={stop}/> }
    <Lookalikes numbers={lookalikes(lines, question.day, card)}/>
    if card.average().estimate() is some(estimate) { <Figures estimate={estimate}/> }
  </section>
}

pub table headline(flagged: Int) -> Str {
  0    => "No bus from here will do"
  1    => "Wait for this one"
  else => "Flag down whichever comes first"
}

view Exit(question: Question, card: Card, stop: Stop) {
  meters = stop.meters_to(question.place)

  <div class="exit">
    <p>
      <Icon name={icons.footprints}/>
      <span>
        "Get off at " <strong>{stop.label}</strong>
        " and walk {distance(meters)}, about {walking_minutes(meters)} min."
      </span>
    </p>
    <ul>
      for rank, ride in card.flagged if ride.stop == stop {
        <li>
          <Sign number={ride.number} stripe={line_color(rank)}/>
          <small>"{ride.riding} min ride"</small>
        </li>
      }
    </ul>
  </div>
}

view Lookalikes(numbers: [Text]) {
  if not numbers.is_empty() {
    <p class="lookalikes">
      "Don’t be fooled by "
      for number in numbers { <span>{number}</span> " " }
    </p>
  }
}

view Figures(estimate: Estimate) {
  <dl class="figures" aria-live="polite" aria-atomic="true">
    <div><dt>"Average wait"</dt><dd>"{decimal(estimate.wait)} min"</dd></div>
    <div><dt>"Average ride"</dt><dd>"{decimal(estimate.ride)} min"</dd></div>
    <div><dt>"Average walk"</dt><dd>"{decimal(estimate.walk)} min"</dd></div>
    <div class="total"><dt>"To the door"</dt><dd>"{decimal(estimate.total)} min"</dd></div>
  </dl>
}
