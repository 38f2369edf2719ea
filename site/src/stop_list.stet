// The stops that she could come back from, the best first.
import ./city { Stop }
import ./stop_card { StopCard }
import ./words { decimal, distance }

pub view StopList(listed: [StopCard], chosen: Stop, on.pick: Stop) {
  <div class="stops" role="group" aria-labelledby="stops">
    <span id="stops">"Where to wait, quickest first"</span>
    for found in listed key found.stop {
      <button aria-pressed={found.stop == chosen} on.click={on.pick(found.stop)}>
        <strong>{found.stop.label}</strong>
        " "
        <small>"{distance(found.meters())}, {decimal(found.estimate().total)} min in all"</small>
      </button>
    }
  </div>
}
