import test_tabs { BrowserTab, css, open_tab }
import ./advice { lookalikes }
import ./city { Place }
import ./network { lines }
import ./page_helpers { every_card, warned_of }

with test_tabs

// In CSS pixels, this is what's inside half-inch margins on both A4 and Letter paper.
const sheet_width = 697
const sheet_height = 960

type FakePrinter {}

FakePrinter is Printer {
  fn print(self) {}
}

fn printed(address: Str) -> BrowserTab {
  tab = open_tab(address)
  tab.resize(sheet_width, sheet_height)
  tab.set_printing(true)
  tab
}

// The first line of a screen is its address.
fn rows(tab: BrowserTab) -> List<Text> { tab.screen().lines()[1..].map(row => Text(row)) }

test "Print opens the print dialog, once" with Printer = FakePrinter {} {
  tab = open_tab("/?day=weekday")
  expect Printer.print.calls.size == 0
  tab.click("Print")
  expect Printer.print.calls.size == 1
}

// This is README.md's example.
test "the printout is the whole card and nothing else" {
  tab = open_tab("/?to=beach&day=weekday&walk=500")
  tab.click(css(".tile", text: "857P"))
  tab.click("Copy")
  tab.click("Print")
  tab.set_printing(true)
  expect rows(tab) == [
    "Flag down whichever comes first To Praia Grande on weekdays, on the side toward the sea",
    "Get off at Orla and walk 332 m, about 5 min.",
    "875X9 min ride",
    "875A16 min ride",
    "Get off at Coqueiros and walk 454 m, about 7 min.",
    "875P16 min ride",
    "857C20 min ride",
    "857A21 min ride",
    "Don’t be fooled by 857P 857X 875C 875M",
    "Average wait",
    "5.4 min",
    "Average ride",
    "17.2 min",
    "Average walk",
    "6.3 min",
    "To the door",
    "28.9 min",
  ]
}

test "printing from the browser while she's trying it at the stop prints the card" {
  tab = open_tab("/?day=weekday")
  tab.click("Try it at the stop")
  tab.click("Let it pass")
  arrival = tab.texts(css(".arrival"))
  tab.set_printing(true)
  expect tab.is_visible("Flag down whichever comes first") and not tab.is_visible("Let it pass")

  // Her wait goes on afterward.
  tab.set_printing(false)
  expect tab.is_visible("Let it pass") and tab.texts(css(".arrival")) == arrival
}

test "whatever she has opened, the printout is the same" {
  presses: List<List<Text>> = [
    ["Cross the avenue", "To the hills"],
    ["Zoom in", "Take 637C", "875C, on your card"],
    ["Copy", "Try it at the stop"],
    ["Try it at the stop", "Flag it down"],
    ["Try it at the stop", "Flag it down", "Wait again"],
  ]

  tab = printed("/?day=weekday&side=hills")
  (card, box) = (rows(tab), tab.bounding_box(css(".her-card")))
  tab.set_printing(false)
  for target in each(presses) { tab.click(target) }
  tab.set_printing(true)
  expect rows(tab) == card
  expect tab.bounding_box(css(".her-card")).height == box.height
}

test "an empty card is printed without the suggestion under it" {
  tab = printed("/?to=airport&day=weekday&side=hills")
  expect rows(tab)
    == ["No bus from here will do To Aeroporto on weekdays, on the side toward the hills"]
  tab.set_printing(false)
  expect tab.is_visible("Cross the avenue")
}

test "the cards with the most lines and the most stops fit on one sheet, with nothing overlapping" {
  (place, day, size) =
    each(("library", "weekday", 24), ("theater", "weekday", 20), ("hospital", "saturday", 14))
  tab = printed("/?to={place}&walk=1000&day={day}")
  expect tab.bounding_box(css("html")).height <= F64(sheet_height)
  expect not tab.overflows_horizontally(css("html"))

  card = tab.bounding_box(css(".her-card"))
  signs = tab.bounding_boxes(css(".exit .sign"))
  expect signs.size == size
  for i, sign in signs {
    expect card.x < sign.x and sign.x + sign.width < card.x + card.width
    expect card.y < sign.y and sign.y + sign.height < card.y + card.height
    expect not signs[..i].any(other => other.overlaps(sign))
  }
}

test "the longest card is printed with its look-alikes" {
  tab = printed("/?to=library&day=weekday&walk=850")
  expect tab.bounding_boxes(css(".exit .sign")).size == 24
  expect tab.bounding_boxes(css(".lookalikes span")).size == 12
  expect tab.bounding_box(css("html")).height <= F64(sheet_height)
}

// The tallest card needn't be the one with the most lines, so this prints them all.
test "every card fits on one sheet, with its warning going there and its stop coming back" {
  set_time_limit(240s)
  tab = printed("/")
  for found in every_card(each(Place.all)) {
    tab.visit(found.address)
    if found.answer.origin is :stop(stop) {
      expect tab.texts(css(".her-stop strong")) == [stop.label]
    } else {
      expect warned_of(tab) == lookalikes(lines, found.answer.question.day, found.answer.card)
    }

    expect tab.bounding_box(css("html")).height <= F64(sheet_height)
    expect not tab.overflows_horizontally(css("html"))
  }
}

test "the printout for coming back gives the stop, the walk and the headings, and nothing else" {
  expect rows(printed("/?trip=back&to=beach&day=weekday&walk=500")) == [
    "Flag down whichever comes first From Praia Grande back to Praça do Relógio on weekdays",
    "Walk 332 m to Orla, about 5 min, and wait there.",
    "Heading for Paineiras",
    "875X9 min ride",
    "875A16 min ride",
    "Heading for Coqueiros",
    "875P20 min ride",
    "Only the heading shown will do. A bus’s heading is the next stop on its route.",
    "Don’t be fooled by 857P 857X 875C",
    "Walk",
    "5.0 min",
    "Average wait",
    "10.6 min",
    "Average ride",
    "15.3 min",
    "To the square",
    "30.9 min",
  ]
}

test "if no stop has a card, the printout only says so" {
  expect rows(printed("/?to=hospital&day=sunday&walk=350&trip=back"))
    == ["No stop within your walk will do From Santa Casa back to Praça do Relógio on Sundays"]
}
