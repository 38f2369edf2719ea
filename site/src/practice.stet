// A wait at the stop, one bus at a time, for trying the card out.
import icons { Icon }
import widgets/dialog
import ./answer { Answer }
import ./card { Card }
import ./city { busy_stop }
import ./explain { bus_name, explain }
import ./family { CardSign }
import ./family_sign { FamilySign }
import ./network { line_numbered, lines }
import ./ruling { rulings }
import ./scores { Scores }
import ./sign { Sign }
import ./street_scene { StreetScene }
import ./traffic { Traffic }
import ./words { decimal }

const seeds = 1_000_000_000

// The card mustn't be empty.
pub view Practice(answer: Answer, on.close) {
  var seed = Random.below(seeds)

  <dialog.Dialog class="practice" aria-label="At the stop" on.close={on.close()}>
    <header>
      <h2>
        if answer.origin is :stop(stop) {
          "Waiting at {stop.label} for a bus to {busy_stop.label}"
        } else {
          "Waiting for a bus to {answer.question.place.label}"
        }
      </h2>
      <button class="ghost icon" aria-label="Close" on.click={on.close()}>
        <Icon name={icons.x}/>
      </button>
    </header>
    <Wait
      key={@seed}
      answer={answer}
      start={Traffic(lines, answer.question.day, answer.origin, @seed)}
      on.again={@seed = Random.below(seeds)}
    />
  </dialog.Dialog>
}

view Wait(answer: Answer, start: Traffic, on.again) {
  var curb = start.at_curb()
  var is_aboard = false
  live line = line_numbered(@curb.bus.number)
  live name = bus_name(@curb.bus.number, @curb.bus.heading, answer.trip())
  live ruling = rulings(@line, answer).first_where(it => it.covers(@curb.bus.heading))
    else panic("the {@name} doesn't leave her stop")

  <StreetScene bus={@curb.bus} line={@line} trip={answer.trip()} turn={@curb.passed}/>
  if @is_aboard {
    <p class="result" role="status">
      if @curb.bus.outcome_on(answer.card.rides()) is some(outcome) {
        <strong>"You waited {decimal(outcome.wait)} min for the {@name}."</strong>
      } else {
        <strong class="danger">"The {@name} won’t get you there."</strong>
      }
      " {explain(@ruling.verdict, answer)}"
    </p>
    <Scores answer={answer} start={start} own={@curb.bus.outcome_on(answer.card.rides())}/>
    <button class="primary" autofocus on.click={on.again()}>"Wait again"</button>
  } else {
    <p class="arrival" role="status">
      "After {decimal(@curb.bus.after)} min, here comes the " <strong>{@name}</strong> "."
    </p>
    <div class="moves">
      <button autofocus on.click={@curb.let_pass()}>"Let it pass"</button>
      <button class="primary" on.click={@is_aboard = true}>
        <Icon name={icons.hand}/>"Flag it down"
      </button>
    </div>
    <Reminder answer={answer}/>
    <button class="link" on.click={@curb.skip_to(answer.card.rides())}>
      "Skip to the next that gets there"
    </button>
    <p class="aside">
      "Every line’s buses come at random. Board one, and see how you did beside three other riders."
    </p>
  }
}

// Going there it's one row, in order of time, since where she gets off doesn't matter yet.
view Reminder(answer: Answer) {
  if answer.trip() == :there {
    <ReminderRow label="Your card:" signs={answer.signs()} card={answer.card}/>
  } else {
    for group in answer.groups() {
      <ReminderRow
        label="Your card, heading for {group.under.label}:"
        signs={group.signs}
        card={answer.card}
      />
    }
  }
}

view ReminderRow(label: Str, signs: [CardSign], card: Card) {
  <p class="reminder">
    <span>{label}</span>
    for i, sign in signs key i {
      if sign.family is some(family) {
        <FamilySign family={family} ranks={sign.ranks} card={card}/>
      } else {
        <Sign number={card.flagged[sign.ranks[0]].number}/>
      }
    }
  </p>
}
