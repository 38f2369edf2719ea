// The stops that she could come back from, the best first.
import ./answer { Answer }
import ./city { Stop }
import ./words { decimal, distance }

pub view StopList(answer: Answer, on.pick: Stop) {
  :stop(chosen) = answer.origin else return

  <div class="stops" role="group" aria-labelledby="stops">
    <span id="stops">"Where to wait, quickest first"</span>
    for found in answer.stops key found.stop {
      <button aria-pressed={found.stop == chosen} on.click={on.pick(found.stop)}>
        <strong>{found.stop.label}</strong>
        " "
        <small>"{distance(found.meters())}, {decimal(found.estimate().total)} min in all"</small>
      </button>
    }
  </div>
}
