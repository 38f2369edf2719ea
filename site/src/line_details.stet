// One line's verdict, the reason for it, and its stops in the direction that she's facing.
import ./card { Card }
import ./city { busy_stop }
import ./explain { explain }
import ./line { Line }
import ./plan { Verdict, verdict }
import ./reach { Question }
import ./sign { Sign }

pub view LineDetails(line: Line, question: Question, card: Card) {
  found = verdict(line, question, card)

  <article class="details">
    <header>
      <Sign number={line.number}/>
      <div>
        <h3>"To {line.terminus(question.direction).label}"</h3>
        <small>{describe(line, question)}</small>
      </div>
    </header>
    <p class="reason">
      if found is :flag_down(_) {
        <strong class="success">"Flag it down."</strong>
      } else {
        <strong class="danger">"Not this one."</strong>
      }
      " {explain(found, question, card)}"
    </p>
    <Itinerary line={line} question={question} found={found}/>
  </article>
}

fn describe(line: Line, question: Question) -> Text {
  var facts: List<Text> = [line.service.label]
  if line.is_circular() { facts.push("circular") }
  if line.gap_on(question.day) is some(gap) { facts.push("about every {gap} min") }
  facts.join(", ")
}

view Itinerary(line: Line, question: Question, found: Verdict) {
  path = line.path_toward(question.direction)
  boarding = path.size - line.path_from(busy_stop, question.direction).size

  <ol aria-label="Stops">
    for i, stop in path key i {
      <li class.behind={i < boarding}>
        if i == boarding {
          <b>"You"</b>
        } else if line.skipped.has(stop) {
          <s>{stop.label}</s>
        } else if i > boarding and found.ride()?.stop == stop {
          <mark>{stop.label}</mark>
        } else {
          {stop.label}
        }
      </li>
    }
  </ol>
}
