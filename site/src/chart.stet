// Shows why the card stops where it does, and lets her try to beat it with a choice of her own.
import ./answer { Answer }
import ./average { Average }
import ./explain { bus_name }
import ./habit { Habit }
import ./line { Heading }
import ./percent { nearest_percent }
import ./reach { Ride }
import ./sign { Sign, line_color }
import ./trip { Trip }
import ./words { decimal, fine_decimal }

// The card mustn't be empty. Her ticks are for this card alone, so give the view a key.
pub view Chart(answer: Answer) {
  var ticked = buses_of(answer.card.flagged)
  live rides = answer.card.rides()
  live chosen = Average.of(@rides.filter(ride => @ticked.has(ride.bus())))
  live cutoff = answer.card.cutoff() else panic("the card is empty")

  // The chart is as wide as this many hundredths of a minute.
  live scale = max(@cutoff, 100 * @rides[@rides.size - 1].time()) * 21 / 20

  fn toggle(bus: (Text, Heading)) {
    if @ticked.has(bus) { @ticked.swap_remove(bus) } else { @ticked.add(bus) }
  }

  <section class="part chart" style.--cutoff="{nearest_percent(@cutoff, @scale)}%">
    <h2>"When does a slow bus beat waiting?"</h2>
    <p>
      "If you let a bus go, you can expect another " <strong>"{fine_decimal(@cutoff)} min"</strong>
      if answer.trip() == :there {
        " of waiting, riding and walking, however long you’ve stood there. So take any bus whose ride and walk add up to less than that."
      } else {
        " of waiting and riding, however long you’ve stood there. So take any bus whose ride to the square is shorter than that."
      }
    </p>
    if answer.trip() == :there {
      <p class="key" aria-hidden="true">
        <span><i class="riding"></i>"Riding"</span>
        <span><i class="walking"></i>"Walking"</span>
      </p>
    }
    <div class="heads" aria-hidden="true">
      <span>"Line"</span>
      <span class="track"><b>{fine_decimal(@cutoff)}</b></span>
      <span>"Total as each joins"</span>
    </div>
    <ol>
      for rank, ride in @rides {
        <li class.slow={rank >= answer.card.flagged.size}>
          <label>
            <input
              type="checkbox"
              aria-label="Take {bus_name(ride.number, ride.heading, answer.trip())}"
              checked={@ticked.has(ride.bus())}
              on.change={toggle(ride.bus())}
            />
            <Sign number={ride.number}/>
          </label>
          <div class="track">
            <small>{caption(ride, answer.trip())}</small>
            <div
              class="bar"
              style.width="{nearest_percent(100 * ride.time(), @scale)}%"
              style.color={
                if rank < answer.card.flagged.size { line_color(rank) } else { "#9a937f" }
              }
            >
              <i class="riding" style.flex-grow={ride.riding}></i>
              <i class="walking" style.flex-grow={ride.walking}></i>
            </div>
            <i class="cutoff"></i>
          </div>
          <span class="running">{running_total(@rides, rank)}</span>
        </li>
      }
    </ol>
    <div class="habits" role="group" aria-label="Ways to choose">
      for habit in Habit.all {
        boarded = habit.rides(answer.card)
        <button
          aria-pressed={@ticked == buses_of(boarded)}
          on.click={@ticked = buses_of(habit.rides(answer.card))}
        >
          <span>{habit.label}</span>
          <strong>"{decimal(total_of(boarded))} min"</strong>
        </button>
      }
    </div>
    <p class="outcome" role="status">{compare(@chosen, answer.card.average())}</p>
  </section>
}

fn buses_of(rides: [Ride]) -> Set<(Text, Heading)> { Set.of(rides.map(ride => ride.bus())) }

fn caption(ride: Ride, trip: Trip) -> Text {
  detail = match trip {
    :there => "+ {ride.walking} min walk"
    :back => "heading for {ride.heading.next.label}"
  }

  "{ride.riding} min ride {detail}, about every {ride.gap} min"
}

fn total_of(rides: [Ride]) -> Int {
  Average.of(rides).estimate()?.total else panic("there are no lines to wait for")
}

// The expected total of the lines down to `rank`, and which way the last of them moved it.
fn running_total(rides: [Ride], rank: Int) -> Text {
  (before, after) = (Average.of(rides[..rank]), Average.of(rides[..=rank]))
  total = decimal(total_of(rides[..=rank]))
  if rank == 0 { return total }
  if after.is_below(before) { return "↓ {total}" }
  if before.is_below(after) { "↑ {total}" } else { "= {total}" }
}

fn compare(chosen: Average, best: Average) -> Text {
  (some(mine), some(theirs)) = (chosen.estimate(), best.estimate())
    else return "With no line ticked, you’ll be waiting forever."

  opening = "The ticked lines take {decimal(mine.total)} min"
  if not best.is_below(chosen) { return "{opening}. No other choice is quicker. Try one!" }
  loss = mine.total - theirs.total
  "{opening}, which is {if loss == 0 { "a shade" } else { "{decimal(loss)} min" }} more than the card."
}
