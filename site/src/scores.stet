// How her wait went, beside three riders who stood next to her and saw the same buses.
import ./answer { Answer }
import ./card { Card }
import ./habit { Habit }
import ./percent { nearest_percent }
import ./traffic { Outcome, Traffic }
import ./words { decimal }

const many_waits = 1000

// `own` is none if she boarded a bus that doesn't get there.
pub view Scores(answer: Answer, start: Traffic, own: Outcome?) {
  live rivals = Habit.all.map(habit => first_outcome(start, habit, answer.card))
  live longest = max(own?.total() else 0, @rivals.map(outcome => outcome.total()).max() else 0)
  live means = Habit.all.map(habit => start.mean_total(habit.rides(answer.card), many_waits))

  <p class="key">
    "With the same buses, "
    <span class="wait">"waiting"</span>
    if answer.trip() == :there { ", " } else { " and " }
    <span class="ride">"riding"</span>
    if answer.trip() == :there { " and " <span class="walk">"walking"</span> }
    " took:"
  </p>
  <ul class="scores">
    if own is some(outcome) {
      <Score rider="You" outcome={outcome} longest={@longest}/>
    }
    for i, habit in Habit.all key i {
      <Score rider={habit.label} outcome={@rivals[i]} longest={@longest}/>
    }
  </ul>
  <p class="long-run">
    "Luck decides any one wait. Over {many_waits.with_commas()} simulated waits, the card averaged "
    <strong>"{decimal(@means[Int(Habit.follow_card)])} min"</strong>
    ", against {decimal(@means[Int(Habit.fastest_only)])} for only the fastest"
    " and {decimal(@means[Int(Habit.any_that_goes)])} for any that gets there."
  </p>
}

fn first_outcome(start: Traffic, habit: Habit, card: Card) -> Outcome {
  var traffic = copy start
  traffic.wait_for(habit.rides(card))
}

view Score(rider: Str, outcome: Outcome, longest: Int) {
  <li>
    <span class="rider">"{rider} " <small>{outcome.number}</small></span>
    <span class="bars">
      <i class="wait" style.width="{nearest_percent(outcome.wait, longest)}%"></i>
      <i class="ride" style.width="{nearest_percent(outcome.ride, longest)}%"></i>
      <i class="walk" style.width="{nearest_percent(outcome.walk, longest)}%"></i>
    </span>
    <strong>"{decimal(outcome.total())} min"</strong>
  </li>
}
