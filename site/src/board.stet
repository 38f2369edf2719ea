// All forty numbers, for asking about the bus that's coming.
import ./answer { Answer }
import ./line_details { LineDetails }
import ./network { line_numbered, lines }
import ./plan { Verdict }
import ./ruling { rulings }
import ./trip { Origin }

table Standing | label: Str {
  flagged      | "on your card"
  slow         | "too slow"
  wrong        | "won’t get you there"
  resting      | "not running"
}

table standing(verdict: Verdict) -> Standing {
  :flag_down(_)       => :flagged
  :too_slow(_)        => :slow
  :misses(:not_today) => :resting
  :misses(_)          => :wrong
}

fn introduce(origin: Origin) -> Text {
  match origin {
    :square(_) => "These are all the lines at the square."
    :stop(stop) => "These are all forty lines, whether or not they pass {stop.label}."
    :no_stop => "These are all forty lines."
  }
}

pub view Board(answer: Answer, edit picked: Text?) {
  live standings = lines.map(line => standing(rulings(line, answer)[0].verdict))

  <section class="part board">
    <h2>"What about the one that’s coming?"</h2>
    <p>"{introduce(answer.origin)} Pick a number to see where it goes."</p>
    <div class="tiles">
      for i, line in lines {
        is_picked = @picked == line.number
        <button
          class="plain tile"
          data-standing={@standings[i].name}
          aria-label="{line.number}, {@standings[i].label}"
          aria-pressed={is_picked}
          on.click={@picked = if @picked == line.number { none } else { line.number }}
        >
          {line.number}
        </button>
      }
    </div>
    <ul class="legend">
      for kind in Standing.all {
        <li>
          <i data-standing={kind.name}></i>"{@standings.count(it => it == kind)} {kind.label}"
        </li>
      }
    </ul>
    <div aria-live="polite">
      if @picked is some(number) {
        <LineDetails line={line_numbered(number)} answer={answer}/>
      }
    </div>
  </section>
}
