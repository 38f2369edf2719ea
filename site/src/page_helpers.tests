// What the page tests share: ways to open the page and read it back, and every card that it has.
import test_tabs { BrowserTab, css, open_tab }
import ./answer { Answer }
import ./city { Place, Stop }
import ./line { Day, Direction }
import ./model { PlainAnswer, PlainStop, plain_list, plain_signs, plain_walk }
import ./network { lines }
import ./reach { Question, Ride, WalkLimit, longest_walk }
import ./stop_card { stop_cards }
import ./trip { Trip }

pub fn open_back(place: Str, day: Str, walk: Int) -> BrowserTab {
  open_tab("/?trip=back&to={place}&day={day}&walk={walk}")
}

pub fn pick_stop(tab: BrowserTab, label: Str) { tab.click(css(".stops strong", text: label)) }

// The day, and the side if she's going there.
pub fn pressed(tab: BrowserTab) -> List<Text> { tab.texts(css(".question [aria-pressed=true]")) }

// Where she waits to come back. The card and the list have to agree on it.
pub fn her_stop(tab: BrowserTab) -> Text {
  named = tab.texts(css(".her-stop strong"))
  expect tab.texts(css(".stops [aria-pressed=true] strong")) == named
  named.join("")
}

pub fn figures(tab: BrowserTab) -> List<Text> { tab.texts(css(".figures dd")) }

pub fn warned_of(tab: BrowserTab) -> List<Text> { tab.texts(css(".lookalikes span")) }

pub fn copied_rows(tab: BrowserTab) -> List<Text> {
  tab.click("Copy")
  (tab.copied() else "").lines().map(row => Text(row))
}

// Each stop to get off at, with its signs and rides, as in "Matriz: 857C (8) Any 875 (A 8, C 10)".
pub fn by_stop(tab: BrowserTab) -> List<Text> { by_group(tab, ".exit") }

// The same for each heading, coming back.
pub fn by_heading(tab: BrowserTab) -> List<Text> { by_group(tab, ".heading") }

fn by_group(tab: BrowserTab, kind: Str) -> List<Text> {
  stops = tab.texts(css("{kind} strong"))
  List.filled_by(stops.size, i => {
    group = "{kind}:nth-of-type({i + 1})"
    names = tab.texts(css("{group} .sign"))
    signs = List.filled_by(names.size, j => {
      rides = tab.texts(css("{group} li:nth-child({j + 1}) small"))
      unit = if rides.size == 1 { " min ride" } else { " min" }
      "{names[j]} ({rides.join(", ").replace(unit, "")})"
    })

    "{stops[i]}: {signs.join(" ")}"
  })
}

// Reads back each part of the page that says which bus to take, and compares it with the model's
// `answer`. If she's coming back, `back` has her stop.
pub fn expect_answer(
  tab: BrowserTab,
  question: Question,
  answer: PlainAnswer,
  back: PlainStop? = none,
) {
  (to_take, to_pass) = (numbers(answer.flagged), numbers(answer.passed))
  expect tab.texts(css(".chart li:not(.slow) .sign")) == to_take
  expect tab.texts(css(".chart .slow .sign")) == to_pass
  expect tab.count(css("polyline.flagged")) == to_take.size
  expect tab.count(css("polyline.passed")) == to_pass.size

  // A line that leaves her stop both ways has one tile, which goes by the better.
  board = lines.map(line => line.number)
  expect tab.texts(css(".tile[data-standing=flagged]")) == board.filter(it => to_take.has(it))
  expect tab.texts(css(".tile[data-standing=slow]"))
    == board.filter(it => to_pass.has(it) and not to_take.has(it))

  expect_groups(tab, question, answer.flagged, back?.stop)
  if answer.total is some(total) {
    shown = figures(tab)[3].cut(' ').0.to_float() else panic("no total is shown")
    expect (shown - (back?.total else total)).abs() <= 0.05 + 1e-9
  } else {
    expect figures(tab) == [] and tab.is_visible("No bus from here will do")
  }
}

fn numbers(rides: [Ride]) -> List<Text> { rides.map(ride => ride.number) }

// The card and its copy have a group for each stop to get off at, or each heading from `back_from`.
fn expect_groups(tab: BrowserTab, question: Question, flagged: [Ride], back_from: Stop?) {
  var groups = Map<Stop, List<Ride>>()
  for ride in flagged {
    groups.get_or_insert(if back_from is none { ride.stop } else { ride.heading.next }, [])
      .push(ride)
  }

  kind = if back_from is none { ".exit" } else { ".heading" }
  expect tab.texts(css("{kind} strong")) == groups.keys().map(stop => Text(stop.label))

  var message = List<Text>()
  for under, rides in groups {
    group = "{kind}:nth-of-type({message.size + 1})"
    signs = plain_signs(rides, question.day, back: back_from.map(stop => (stop, flagged.list())))
    expect tab.texts(css("{group} .sign")) == signs.map(sign => sign.name)
    expect tab.texts(css("{group} small")) == signs.flat_map(sign => sign.captions())
    if back_from is none {
      walk = "walk {plain_walk(under, question.place).with_commas()} m"
      expect tab.has_text(css("{group} p"), "{walk}, about {rides[0].walking} min.")
      message.push("{plain_list(signs)}: get off at {under.label} and {walk}.")
    } else {
      message.push("{plain_list(signs)}: heading for {under.label}.")
    }
  }

  if message.is_empty() { return }

  // The copy opens with two rows about the trip, and coming back it ends with a warning.
  rows = copied_rows(tab)
  expect rows[2..rows.size - (if back_from is none { 0 } else { 1 })] == message
}

// An answer, and an address that shows it.
pub data CardAt { address: Text, answer: Answer }

// Every different card for `place` that isn't empty, on both trips. This goes by the meter, since
// an address can ask for a walk that's between two of the slider's steps.
pub fn every_card(place: Place) -> List<CardAt> {
  var cards = List<CardAt>()
  for day in Day.all {
    start = "/?to={place.name}&day={day.name}"
    for side in Direction.all {
      var seen: List<List<Ride>> = [[]]

      // A card can only change when the walk brings another stop within reach.
      for walk_limit in Stop.all.filter_map(stop => WalkLimit.of(stop.meters_to(place))) {
        answer = Answer.going_there(Question { place, walk_limit, day }, side)
        if seen.has(answer.card.flagged) { continue }
        seen.push(answer.card.flagged)
        cards.push(CardAt { address: "{start}&walk={walk_limit}&side={side.name}", answer })
      }
    }

    // A stop's card doesn't depend on her walk, so the longest walk lists them all.
    question = Question { place, walk_limit: longest_walk, day }
    for found in stop_cards(lines, question) {
      address = "{start}&walk={longest_walk}&trip=back&stop={found.stop.name}"
      cards.push(CardAt { address, answer: Answer.coming_back(question, found.stop) })
    }
  }

  cards
}

// The stops that are named on a map, and an address that shows them.
pub data NamedMap { place: Place, trip: Trip, stops: List<Stop>, address: Text }

// Every different set of names that the map can have for `place`.
pub fn named_maps(place: Place) -> List<NamedMap> {
  var maps = Map<(Trip, List<Stop>), Text>()
  for found in every_card(place) {
    maps[(found.answer.trip(), found.answer.her_stops())] = found.address
  }

  maps.map((key, address) => NamedMap { place, trip: key.0, stops: key.1, address })
}
