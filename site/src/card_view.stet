// The card itself: the numbers to flag down, grouped by where to get off, or by heading if she's
// coming back.
import icons { Icon }
import ./advice { lookalikes, lookalikes_at }
import ./average { Estimate }
import ./card { Card }
import ./city { Stop }
import ./explain { describe_trip, describe_trip_back, heading_warning }
import ./family { CardSign, card_signs }
import ./family_sign { FamilySign }
import ./geometry { walking_minutes }
import ./network { lines }
import ./trip { Trip }
import ./reach { Question, Ride }
import ./sign { Sign, line_color }
import ./stop_card { StopCard }
import ./words { decimal, distance }

// A card with more lines than this has smaller signs.
const roomy_size = 8

pub view CardView(question: Question, card: Card) {
  is_crowded = card.flagged.size > roomy_size
  signs = card_signs(lines, question.day, :square, card)

  <section class="her-card" class.crowded={is_crowded} aria-label="Your card">
    <header>
      <h2>{headline(card.flagged.size)}</h2>
      <p>{describe_trip(question)}</p>
    </header>
    for stop in card.exits() {
      <Exit question={question} card={card} signs={signs} stop={stop}/>
    }
    <Lookalikes numbers={lookalikes(lines, question.day, card)}/>
    if card.average().estimate() is some(estimate) { <Figures estimate={estimate} trip={:there}/> }
  </section>
}

// `found` is none if no stop has a card.
pub view CardViewBack(question: Question, found: StopCard?) {
  size = found?.card.flagged.size else 0

  <section class="her-card" class.crowded={size > roomy_size} aria-label="Your card">
    <header>
      <h2>
        if found is none { "No stop within your walk will do" } else { {headline(size)} }
      </h2>
      <p>{describe_trip_back(question)}</p>
    </header>
    if found is some(chosen) {
      meters = chosen.meters()
      signs = card_signs(lines, question.day, :stop(chosen.stop), chosen.card)
      <p class="her-stop">
        <Icon name={icons.footprints}/>
        <span>
          "Walk {distance(meters)} to " <strong>{chosen.stop.label}</strong>
          ", about {walking_minutes(meters)} min, and wait there."
        </span>
      </p>
      for next in chosen.card.headings() {
        <HeadingFor card={chosen.card} signs={signs} next={next}/>
      }
      <p class="caution"><Icon name={icons.triangle_alert}/><span>{heading_warning}</span></p>
      <Lookalikes numbers={lookalikes_at(lines, question.day, chosen.stop, chosen.card)}/>
      <Figures estimate={chosen.estimate()} trip={:back}/>
    }
  </section>
}

pub table headline(flagged: Int) -> Str {
  0    => "No bus from here will do"
  1    => "Wait for this one"
  else => "Flag down whichever comes first"
}

view Exit(question: Question, card: Card, signs: [CardSign], stop: Stop) {
  meters = stop.meters_to(question.place)

  <div class="exit">
    <p>
      <Icon name={icons.footprints}/>
      <span>
        "Get off at " <strong>{stop.label}</strong>
        " and walk {distance(meters)}, about {walking_minutes(meters)} min."
      </span>
    </p>
    <SignsUnder card={card} signs={signs} under={stop}/>
  </div>
}

view HeadingFor(card: Card, signs: [CardSign], next: Stop) {
  <div class="heading">
    <p><Icon name={icons.signpost}/><span>"Heading for " <strong>{next.label}</strong></span></p>
    <SignsUnder card={card} signs={signs} under={next}/>
  </div>
}

view SignsUnder(card: Card, signs: [CardSign], under: Stop) {
  <ul>
    for i, sign in signs if sign.under == under key i {
      if sign.family is some(family) {
        <li><FamilySign family={family} ranks={sign.ranks} card={card}/></li>
      } else {
        <Number ride={card.flagged[sign.ranks[0]]} rank={sign.ranks[0]}/>
      }
    }
  </ul>
}

view Number(ride: Ride, rank: Int) {
  <li>
    <Sign number={ride.number} stripe={line_color(rank)}/>
    <small>"{ride.riding} min ride"</small>
  </li>
}

view Lookalikes(numbers: [Text]) {
  if not numbers.is_empty() {
    <p class="lookalikes">
      "Don’t be fooled by "
      for number in numbers { <span>{number}</span> " " }
    </p>
  }
}

view Figures(estimate: Estimate, trip: Trip) {
  <dl class="figures" aria-live="polite" aria-atomic="true">
    if trip == :back {
      <div><dt>"Walk"</dt><dd>"{decimal(estimate.walk)} min"</dd></div>
    }
    <div><dt>"Average wait"</dt><dd>"{decimal(estimate.wait)} min"</dd></div>
    <div><dt>"Average ride"</dt><dd>"{decimal(estimate.ride)} min"</dd></div>
    if trip == :there {
      <div><dt>"Average walk"</dt><dd>"{decimal(estimate.walk)} min"</dd></div>
    }
    <div class="total">
      <dt>
        if trip == :there { "To the door" } else { "To the square" }
      </dt>
      <dd>"{decimal(estimate.total)} min"</dd>
    </div>
  </dl>
}
