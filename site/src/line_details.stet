// One line's verdict, the reason for it, and its stops in the direction that she's facing. Coming
// back, it has those for each way that it leaves her stop.
import ./answer { Answer }
import ./city { Stop }
import ./explain { explain }
import ./line { Day, Direction, Line }
import ./plan { Verdict }
import ./ruling { Ruling, rulings }
import ./sign { Sign }
import ./trip { Origin }

pub view LineDetails(line: Line, answer: Answer) {
  for i, ruling in rulings(line, answer) key i {
    <article class="details">
      <header>
        <Sign number={line.number}/>
        <div>
          <h3>{title(line, answer.origin, ruling)}</h3>
          <small>{describe(line, answer.question.day)}</small>
        </div>
      </header>
      <p class="reason">
        if ruling.verdict is :flag_down(_) {
          <strong class="success">"Flag it down."</strong>
        } else {
          <strong class="danger">"Not this one."</strong>
        }
        " {explain(ruling.verdict, answer)}"
      </p>
      <Itinerary line={line} boarding={ruling.boarding(answer.origin)} found={ruling.verdict}/>
    </article>
  }
}

fn title(line: Line, origin: Origin, ruling: Ruling) -> Text {
  if origin is :square(side) { return "To {line.terminus(side).label}" }
  if ruling.heading is some(heading) { return "Heading for {heading.next.label}" }
  (first, last) = (line.terminus(:hills).label, line.terminus(:sea).label)
  if line.is_circular() { "From {first} and back" } else { "Between {first} and {last}" }
}

fn describe(line: Line, day: Day) -> Text {
  var facts: List<Text> = [line.service.label]
  if line.is_circular() { facts.push("circular") }
  if line.gap_on(day) is some(gap) { facts.push("about every {gap} min") }
  facts.join(", ")
}

view Itinerary(line: Line, boarding: (Stop, Direction)?, found: Verdict) {
  path = if boarding is some((_, direction)) { line.path_toward(direction) } else { line.path }
  here = if boarding is some((her_stop, _)) { path.find(her_stop) } else { none }

  <ol aria-label="Stops">
    for i, stop in path key i {
      is_behind = here is some(position) and i < position
      <li class.behind={is_behind}>
        if here == i {
          <b>"You"</b>
        } else if line.skipped.has(stop) {
          <s>{stop.label}</s>
        } else if not is_behind and found.ride()?.stop == stop {
          <mark>{stop.label}</mark>
        } else {
          {stop.label}
        }
      </li>
    }
  </ol>
}
