// The card itself: the numbers to flag down, grouped by where to get off, or by heading if she's
// coming back.
import icons { Icon }
import ./advice { lookalikes }
import ./answer { Answer }
import ./average { Estimate }
import ./card { Card }
import ./city { Stop }
import ./explain { describe_trip, heading_warning }
import ./family { CardSign }
import ./family_sign { FamilySign }
import ./geometry { walking_minutes }
import ./reach { Question, Ride }
import ./sign { Sign, line_color }
import ./trip { Trip }
import ./words { decimal, distance }

// A card with more lines than this has smaller signs.
const roomy_size = 8

pub view CardView(answer: Answer) {
  (question, card, signs) = (answer.question, answer.card, answer.signs())

  // The other trip's card is a new one, and not a change for a screen reader to read out.
  <section
    key={answer.trip()}
    class="her-card"
    class.crowded={card.flagged.size > roomy_size}
    aria-label="Your card"
  >
    <header>
      <h2>{headline(answer.trip(), card.flagged.size)}</h2>
      <p>{describe_trip(answer)}</p>
    </header>
    if answer.origin is :stop(stop) {
      <HerStop stop={stop} meters={stop.meters_to(question.place)}/>
      for next in card.headings() { <HeadingFor card={card} signs={signs} next={next}/> }
      <p class="caution"><Icon name={icons.triangle_alert}/><span>{heading_warning}</span></p>
    } else {
      for stop in card.exits() {
        <Exit question={question} card={card} signs={signs} stop={stop}/>
      }
    }
    <Lookalikes numbers={answer.warnings()}/>
    if answer.estimate is some(estimate) { <Figures estimate={estimate} trip={answer.trip()}/> }
  </section>
}

table headline(trip: Trip, flagged: Int) -> Str {
  :there | 0 => "No bus from here will do"
  :back  | 0 => "No stop within your walk will do"
  _      | 1 => "Wait for this one"
  _      | _ => "Flag down whichever comes first"
}

view HerStop(stop: Stop, meters: Int) {
  <p class="her-stop">
    <Icon name={icons.footprints}/>
    <span>
      "Walk {distance(meters)} to " <strong>{stop.label}</strong>
      ", about {walking_minutes(meters)} min, and wait there."
    </span>
  </p>
}

view Exit(question: Question, card: Card, signs: [CardSign], stop: Stop) {
  meters = stop.meters_to(question.place)

  <div class="exit">
    <p>
      <Icon name={icons.footprints}/>
      <span>
        "Get off at " <strong>{stop.label}</strong>
        " and walk {distance(meters)}, about {walking_minutes(meters)} min."
      </span>
    </p>
    <SignsUnder card={card} signs={signs} under={stop}/>
  </div>
}

view HeadingFor(card: Card, signs: [CardSign], next: Stop) {
  <div class="heading">
    <p><Icon name={icons.signpost}/><span>"Heading for " <strong>{next.label}</strong></span></p>
    <SignsUnder card={card} signs={signs} under={next}/>
  </div>
}

view SignsUnder(card: Card, signs: [CardSign], under: Stop) {
  <ul>
    for i, sign in signs if sign.under == under key i {
      if sign.family is some(family) {
        <li><FamilySign family={family} ranks={sign.ranks} card={card}/></li>
      } else {
        <Number ride={card.flagged[sign.ranks[0]]} rank={sign.ranks[0]}/>
      }
    }
  </ul>
}

view Number(ride: Ride, rank: Int) {
  <li>
    <Sign number={ride.number} stripe={line_color(rank)}/>
    <small>"{ride.riding} min ride"</small>
  </li>
}

view Lookalikes(numbers: [Text]) {
  if not numbers.is_empty() {
    <p class="lookalikes">
      "Don’t be fooled by "
      for number in numbers { <span>{number}</span> " " }
    </p>
  }
}

view Figures(estimate: Estimate, trip: Trip) {
  <dl class="figures" aria-live="polite" aria-atomic="true">
    if trip == :back {
      <div><dt>"Walk"</dt><dd>"{decimal(estimate.walk)} min"</dd></div>
    }
    <div><dt>"Average wait"</dt><dd>"{decimal(estimate.wait)} min"</dd></div>
    <div><dt>"Average ride"</dt><dd>"{decimal(estimate.ride)} min"</dd></div>
    if trip == :there {
      <div><dt>"Average walk"</dt><dd>"{decimal(estimate.walk)} min"</dd></div>
    }
    <div class="total">
      <dt>
        if trip == :there { "To the door" } else { "To the square" }
      </dt>
      <dd>"{decimal(estimate.total)} min"</dd>
    </div>
  </dl>
}
