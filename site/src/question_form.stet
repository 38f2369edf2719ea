// Where the rider says where she's going, how far she'll walk, when, and from which side.
import ./answer { Answer }
import ./city { Place }
import ./line { Day, Direction }
import ./reach { WalkLimit, longest_walk, shortest_walk, walk_step }
import ./trip { Trip }
import ./words { distance }

pub view TripSwitch(chosen: Trip, on.trip: Trip) {
  <div class="segmented trip" role="group" aria-label="Trip">
    for trip in Trip.all {
      <button aria-pressed={trip == chosen} on.click={on.trip(trip)}>{trip.label}</button>
    }
  </div>
}

pub view QuestionForm(
  answer: Answer,
  on.place: Place,
  on.walk_limit: WalkLimit,
  on.day: Day,
  on.direction: Direction,
) {
  question = answer.question

  <section class="question" aria-label="Your trip">
    <label>
      if answer.trip() == :there { "Where to?" } else { "Where from?" }
      <select value={question.place} on.change={on.place(value)}>
        for place in Place.all {
          <option value={place.name}>"{place.label} ({place.english})"</option>
        }
      </select>
    </label>
    <div class="walk">
      <label for="walk">"How far will you walk?"</label>
      <output for="walk">{distance(question.walk_limit)}</output>
      <input
        id="walk"
        type="range"
        min={shortest_walk}
        max={longest_walk}
        step={walk_step}
        aria-valuetext={distance(question.walk_limit)}
        value={question.walk_limit}
        on.input={on.walk_limit(value)}
      />
    </div>
    <Choices id="day" label="Day">
      for day in Day.all {
        <button aria-pressed={day == question.day} on.click={on.day(day)}>{day.label}</button>
      }
    </Choices>
    if answer.origin is :square(side) {
      <Choices id="side" label="Side of the avenue">
        for direction in Direction.all {
          <button aria-pressed={direction == side} on.click={on.direction(direction)}>
            {direction.label}
          </button>
        }
      </Choices>
    }
  </section>
}

view Choices(id: HtmlName, label: Str, children: view()) {
  <div class="choices">
    <span id={id}>{label}</span>
    <div class="segmented" role="group" aria-labelledby={id}>children()</div>
  </div>
}
