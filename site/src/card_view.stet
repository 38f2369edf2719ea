// The card itself: the numbers to flag down, grouped by where to get off, or by heading if she's
// coming back.
import icons { Icon }
import ./advice { lookalikes }
import ./answer { Answer, SignGroup }
import ./average { Estimate }
import ./card { Card }
import ./city { Place, Stop }
import ./explain { describe_trip, heading_warning }
import ./family { CardSign }
import ./family_sign { FamilySign }
import ./geometry { walking_minutes }
import ./reach { Ride }
import ./sign { Sign, line_color }
import ./trip { Trip }
import ./words { decimal, distance }

// A card with more lines than this has smaller signs.
const roomy_size = 8

pub view CardView(answer: Answer) {
  size = answer.card.flagged.size

  // The other trip's card is a new one, and not a change for a screen reader to read out.
  <section
    key={answer.trip()}
    class="her-card"
    class.crowded={size > roomy_size}
    aria-label="Your card"
  >
    <header>
      <h2>{headline(answer.trip(), size)}</h2>
      <p>{describe_trip(answer)}</p>
    </header>
    if answer.origin is :stop(stop) { <HerStop stop={stop} place={answer.question.place}/> }
    for group in answer.groups() { <Group answer={answer} group={group}/> }
    if answer.origin is :stop(_) {
      <p class="caution"><Icon name={icons.triangle_alert}/><span>{heading_warning}</span></p>
    }
    <Lookalikes numbers={answer.warnings()}/>
    if answer.estimate is some(estimate) { <Figures estimate={estimate} trip={answer.trip()}/> }
  </section>
}

table headline(trip: Trip, flagged: Int) -> Str {
  :there | 0 => "No bus from here will do"
  :back  | 0 => "No stop within your walk will do"
  _      | 1 => "Wait for this one"
  _      | _ => "Flag down whichever comes first"
}

view HerStop(stop: Stop, place: Place) {
  meters = stop.meters_to(place)

  <p class="her-stop">
    <Icon name={icons.footprints}/>
    <span>
      "Walk {distance(meters)} to " <strong>{stop.label}</strong>
      ", about {walking_minutes(meters)} min, and wait there."
    </span>
  </p>
}

view Group(answer: Answer, group: SignGroup) {
  if answer.trip() == :there {
    meters = group.under.meters_to(answer.question.place)
    <div class="exit">
      <p>
        <Icon name={icons.footprints}/>
        <span>
          "Get off at " <strong>{group.under.label}</strong>
          " and walk {distance(meters)}, about {walking_minutes(meters)} min."
        </span>
      </p>
      <Signs signs={group.signs} card={answer.card}/>
    </div>
  } else {
    <div class="heading">
      <p>
        <Icon name={icons.signpost}/>
        <span>"Heading for " <strong>{group.under.label}</strong></span>
      </p>
      <Signs signs={group.signs} card={answer.card}/>
    </div>
  }
}

view Signs(signs: [CardSign], card: Card) {
  <ul>
    for i, sign in signs key i {
      if sign.family is some(family) {
        <li><FamilySign family={family} ranks={sign.ranks} card={card}/></li>
      } else {
        <Number ride={card.flagged[sign.ranks[0]]} rank={sign.ranks[0]}/>
      }
    }
  </ul>
}

view Number(ride: Ride, rank: Int) {
  <li>
    <Sign number={ride.number} stripe={line_color(rank)}/>
    <small>"{ride.riding} min ride"</small>
  </li>
}

view Lookalikes(numbers: [Text]) {
  if not numbers.is_empty() {
    <p class="lookalikes">
      "Don’t be fooled by "
      for number in numbers { <span>{number}</span> " " }
    </p>
  }
}

view Figures(estimate: Estimate, trip: Trip) {
  <dl class="figures" aria-live="polite" aria-atomic="true">
    if trip == :back {
      <div><dt>"Walk"</dt><dd>"{decimal(estimate.walk)} min"</dd></div>
    }
    <div><dt>"Average wait"</dt><dd>"{decimal(estimate.wait)} min"</dd></div>
    <div><dt>"Average ride"</dt><dd>"{decimal(estimate.ride)} min"</dd></div>
    if trip == :there {
      <div><dt>"Average walk"</dt><dd>"{decimal(estimate.walk)} min"</dd></div>
    }
    <div class="total">
      <dt>
        if trip == :there { "To the door" } else { "To the square" }
      </dt>
      <dd>"{decimal(estimate.total)} min"</dd>
    </div>
  </dl>
}
