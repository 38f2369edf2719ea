// The page. The rider's question is kept in the address, so a card can be bookmarked or shared.
import icons { Icon }
import widgets/toasts
import ./answer { Answer }
import ./board { Board }
import ./card_actions { CardActions }
import ./card_view { CardView }
import ./chart { Chart }
import ./city { Place, Stop, busy_stop }
import ./city_map { CityMap }
import ./copier { BrowserCopier, Copier }
import ./geometry { walking_meters_a_minute }
import ./line { Day, Direction }
import ./printer { BrowserPrinter, Printer }
import ./question_form { QuestionForm, TripSwitch }
import ./reach { Question, WalkLimit }
import ./stop_list { StopList }
import ./tips { Tips }
import ./today
import ./trip { Trip }

with Printer = BrowserPrinter {}
with Copier = BrowserCopier {}

const first_place = Place.beach
const first_walk = 500

view Page(
  edit to: Place = first_place,
  edit walk: WalkLimit = first_walk,
  edit day: Day? = none,
  edit side: Direction? = none,
  edit trip: Trip = :there,
  edit stop: Stop? = none,
) at "/" {
  <Planner
    to={edit @to}
    walk={edit @walk}
    day={edit @day}
    side={edit @side}
    trip={edit @trip}
    stop={edit @stop}
  />
}

// This is the page's own name on many hosts. It doesn't move to "/", which they may not serve.
view PageByName(
  edit to: Place = first_place,
  edit walk: WalkLimit = first_walk,
  edit day: Day? = none,
  edit side: Direction? = none,
  edit trip: Trip = :there,
  edit stop: Stop? = none,
) at "/index.html" {
  <Planner
    to={edit @to}
    walk={edit @walk}
    day={edit @day}
    side={edit @side}
    trip={edit @trip}
    stop={edit @stop}
  />
}

// Until she chooses, the day is today, and the side or the stop is whichever is quickest.
view Planner(
  edit to: Place,
  edit walk: WalkLimit,
  edit day: Day?,
  edit side: Direction?,
  edit trip: Trip,
  edit stop: Stop?,
) {
  // The number of the line that she's asking about.
  var picked: Text? = none

  live question = Question { place: @to, walk_limit: @walk, day: @day else today.day }
  live answer = match @trip {
    :there => Answer.going_there(@question, @side)
    :back => Answer.coming_back(@question, @stop)
  }

  // A side or a stop that suited the last place is as likely as not to be wrong for this one.
  fn go_to(place: Place) {
    if place != @to { (@to, @side, @stop, @picked) = (place, none, none, none) }
  }

  fn switch_to(other: Trip) {
    if other != @trip { (@trip, @stop) = (other, none) }
  }

  <title>"Which Buses Will Do"</title>
  <Masthead trip={@trip}/>
  <main class="planner">
    <div class="answer">
      <TripSwitch chosen={@trip} on.trip={switch_to(value)}/>
      <QuestionForm
        answer={@answer}
        on.place={go_to(value)}
        on.walk_limit={@walk = value}
        on.day={@day = value}
        on.direction={@side = value}
      />
      <StopList answer={@answer} on.pick={@stop = value}/>
      <CardView answer={@answer}/>
      if @answer.has_a_card() { <CardActions answer={@answer}/> }
      <Tips
        answer={@answer}
        on.cross={@side = value}
        on.walk_farther={(@walk, @side) = (value, none)}
      />
    </div>
    <div class="map-column">
      <CityMap answer={@answer} picked={@picked} on.place={go_to(value)}/>
    </div>
    <div class="reasons">
      if @answer.has_a_card() {
        <Chart key={(@answer.question, @answer.origin)} answer={@answer}/>
      }
      <Board answer={@answer} picked={edit @picked}/>
      <Method trip={@trip}/>
    </div>
  </main>
  <toasts.ToastList/>
}

view Masthead(trip: Trip) {
  <header class="masthead">
    <div>
      <span class="logo"><Icon name={icons.bus_front}/></span>
      <h1>"Which buses will do?"</h1>
      <p>
        if trip == :there {
          "You’re at {busy_stop.label}, in Porto das Garças. Forty lines stop here, and none keeps to a timetable."
        } else {
          "You’re going back to {busy_stop.label}, in Porto das Garças. Forty lines go there, and none keeps to a timetable."
        }
      </p>
    </div>
  </header>
}

view Method(trip: Trip) {
  small_print = "Walks are measured in a straight line, at {walking_meters_a_minute} m a minute. The city and its buses are made up."

  <section class="part method">
    <h2>"How it’s worked out"</h2>
    if trip == :there {
      <p>
        "A line counts only if it runs that day, and stops near your destination after it leaves your side of the avenue. Everyone gets off at the end of the line, even on a circular one."
      </p>
      <p>
        "Buses are taken to come at random, so the average wait for one line is its whole gap. Each line that you add shortens the wait, but may lengthen the ride or the walk. Lines join the card in order of their time to the door, for as long as the total of all three falls."
      </p>
      <p>
        "Of the stops that are within your walk, you get off at the one that gets you to the door soonest. {small_print}"
      </p>
    } else {
      <p>
        "A bus counts only if it runs that day, picks you up at your stop, and goes on to the square. You can flag one going either way, so check its heading, which is the next stop on its route. Everyone gets off at the end of the line, even on a circular one."
      </p>
      <p>
        "Buses are taken to come at random, so the average wait for one line, going one way, is its whole gap. Each bus that you add shortens the wait, but may lengthen the ride. They join the card in order of their rides, for as long as the total of the two falls."
      </p>
      <p>
        "Of the stops that are within your walk, the quickest is the one with the lowest total of walking, waiting and riding. {small_print}"
      </p>
    }
  </section>
}
