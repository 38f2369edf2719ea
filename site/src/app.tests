import test_tabs { BrowserTab, css, open_blank_tab, open_tab, wait }
import ./model { plain_answer, plain_side }
import ./page_helpers { by_stop, expect_answer, figures, pressed, warned_of }
import ./reach { Ride }

with test_tabs

fn flagged(tab: BrowserTab) -> List<Text> { tab.texts(css(".exit .sign")) }

test "the card has the lines to flag down, where to get off, and how long it takes" {
  tab = open_tab("/?day=weekday")
  expect flagged(tab) == ["875X", "875A", "875P", "857C", "857A"]
  expect tab.texts(css(".exit small")) == [9, 16, 16, 20, 21].map(minutes => "{minutes} min ride")
  expect tab.texts(css(".exit p")) == [
    "Get off at Orla and walk 332 m, about 5 min.",
    "Get off at Coqueiros and walk 454 m, about 7 min.",
  ]

  // Gaps of 40, 24, 36, 20 and 24 minutes give 90 + 150 + 100 + 180 + 150 = 670 buses in 3,600
  // minutes, and those buses' rides add up to 11,560 minutes and their walks to 4,210.
  expect tab.texts(css(".figures dt"))
    == ["Average wait", "Average ride", "Average walk", "To the door"]
  expect figures(tab) == ["5.4 min", "17.2 min", "6.3 min", "28.9 min"]
}

fn expect_advice(tab: BrowserTab, ride: Ride, advice: Str) {
  tile = css(".tile", text: ride.number)
  tab.click(tile)
  sum = "{ride.riding} min, and {ride.walking} on foot make {ride.riding + ride.walking},"
  expect tab.has_text(css(".reason"), "{advice} It reaches {ride.stop.label} in {sum}")
  tab.click(tile)
}

fn expect_way_there(tab: BrowserTab, question: Question, side: Direction) {
  answer = plain_answer(question, side)
  expect pressed(tab) == [question.day.label, side.label]
  expect_answer(tab, question, answer)

  // The lines on each side of the cutoff are the likeliest to get the wrong advice.
  if answer.flagged.last() is some(ride) { expect_advice(tab, ride, "Flag it down.") }
  if answer.passed.first() is some(ride) { expect_advice(tab, ride, "Not this one.") }
}

// The proofs stop at the views, so this checks that the page hands them her question, and shows
// their answer.
test "for each place, the page follows her choices and agrees with a plain model" {
  set_time_limit(120s)
  tab = open_tab("/")
  for i, place in Place.all {
    (day, walk_limit) = (Day.all[i % 3], [350, 500, 700, 1000][i % 4])
    tab.click("Go to {place.label}")
    tab.click(day.label)
    tab.type("How far will you walk?", "{walk_limit}")

    question = Question { place, walk_limit, day }
    quicker = plain_side(question, :sea)
    expect_way_there(tab, question, quicker)

    slower: Direction = if quicker == :sea { :hills } else { :sea }
    tab.click(slower.label)
    expect_way_there(tab, question, slower)
  }
}

test "offering to walk farther doesn't send her across the avenue for a longer trip" {
  tab = open_tab("/?to=observatory&day=weekday&walk={each(850, 900)}")
  expect pressed(tab) == ["Weekday", "To the hills"]
  expect by_stop(tab)
    == ["Saudade: 875X (5) 209P (8) 5101 (8) 5110 (8) 857A (8) 470M (10) 5111 (10) 7130 (10)"]
  expect figures(tab) == ["3.8 min", "8.3 min", "8.0 min", "20.1 min"]
}

test "the tip to cross goes by the time to the door" {
  tab = open_tab("/?to=observatory&day=weekday&walk=900")
  tab.click("To the sea")
  expect figures(tab).last() == "23.8 min"
  expect tab.texts(css(".tip p")) == ["From the side toward the hills, it takes 20.1 min."]
}

test "a short ride with a long walk is too slow, and its reason says so" {
  tab = open_tab("/?to=hospital&day=weekday&walk=1000")
  expect pressed(tab) == ["Weekday", "To the sea"]
  expect by_stop(tab) == [
    "Ouvidor: 407P (8) 5110 (8) 637A (8) 673C (8) 857C (8) 875A (8) 5111 (10) 875C (10)",
    "Paineiras: 857X (7)",
    "Bosque: 5118 (8) 673A (8) 875M (8) 875P (8)",
  ]

  expect figures(tab) == ["2.0 min", "8.3 min", "6.3 min", "16.6 min"]
  tab.click("9120, too slow")
  expect tab.texts(css(".reason")) == [
    "Not this one. It reaches Matriz in 4 min, and 13 on foot make 17, which doesn’t beat the 16.6 min that you can expect if you wait.",
  ]
}

test "she stays on past a stop that will do, for one that gets her to the door sooner" {
  tab = open_tab("/?to=beach&day=weekday&walk=1000")
  expect pressed(tab) == ["Weekday", "To the sea"]
  expect by_stop(tab) == [
    "Orla: 875X (9) 875A (16)",
    "Paineiras: 857X (7) 5110 (12) 637A (12) 857C (12)",
    "Coqueiros: 875P (16)",
    "Saúde: 875M (12)",
  ]

  expect figures(tab) == ["3.4 min", "12.2 min", "10.6 min", "26.2 min"]
}

test "when two stops take the same time, the card has the one with the shorter walk" {
  tab = open_tab("/?to=fort&day=weekday&walk=700")
  expect pressed(tab) == ["Weekday", "To the sea"]
  expect by_stop(tab) == ["Baluarte: 857X (12) 637C (20)", "Cais: 290A (16) 637A (21)"]
  expect figures(tab) == ["7.0 min", "17.6 min", "7.2 min", "31.8 min"]
}

test "a line whose time equals the total stays off the card" {
  tab = open_tab("/?to=rowing_club&day=sunday&walk=850")
  expect pressed(tab) == ["Sunday", "To the hills"]
  expect by_stop(tab) == ["Ipês: 470A (12) 7103 (12) 7031 (20)", "Ginásio: 673G (10)"]
  expect figures(tab) == ["12.0 min", "13.3 min", "6.7 min", "32.0 min"]
  expect tab.texts(css(".chart .slow .sign")) == ["5011", "637A"]
  tab.click("5011, too slow")
  expect tab.has_text(
    css(".reason"),
    "26 min, and 6 on foot make 32, which doesn’t beat the 32.0 min",
  )
}

test "the page explains that the walk counts" {
  tab = open_tab("/?day=weekday")
  expect tab.has_text(css(".chart"), "another 28.9 min of waiting, riding and walking")
  expect tab.has_text(css(".method"), "the one that gets you to the door soonest")
}

test "a shorter walk drops the lines that stop too far away" {
  tab = open_tab("/?day=weekday")
  tab.type("How far will you walk?", "350")
  expect tab.texts(css("output")) == ["350 m"]
  expect flagged(tab) == ["875X", "875A", "875P"]
}

test "on a Sunday the card has only lines that run on Sundays" {
  tab = open_tab("/?day=weekday")
  tab.click("Sunday")

  // The first three stop at Coqueiros, and the others at Orla.
  expect flagged(tab) == ["9102", "857C", "857A", "7103", "875A"]
}

test "the day is today, even after midnight, until she chooses one" {
  // A test begins at nine on a Monday morning.
  tab = open_tab("/")
  wait(4 * 24h)
  expect pressed(tab)[0] == "Weekday"
  wait(24h)
  expect pressed(tab)[0] == "Saturday"
  tab.click("Weekday")
  wait(24h)
  expect pressed(tab)[0] == "Weekday"
}

test "today is the day where she is, and the card changes with it" {
  tab = open_blank_tab()
  tab.set_time_zone("America/Sao_Paulo")
  tab.visit("/")

  // It's then one on Sunday morning in London, and ten on Saturday night in São Paulo.
  wait(5 * 24h + 16h)
  expect pressed(tab)[0] == "Saturday"
  wait(2h + 2m)
  expect pressed(tab)[0] == "Sunday"
  expect flagged(tab) == ["9102", "857C", "857A", "7103", "875A"]
  wait(24h)
  expect pressed(tab)[0] == "Weekday"
}

test "across the avenue, only the circular lines get there" {
  tab = open_tab("/?day=weekday")
  tab.click("To the hills")
  expect flagged(tab) == ["637C", "875C"]
  expect figures(tab) == ["12.0 min", "32.6 min", "7.0 min", "51.6 min"]
  expect tab.is_visible("To Praia Grande on weekdays, on the side toward the hills")
}

test "a new destination puts her on the quicker side" {
  tab = open_tab("/?day=weekday&side=sea")
  tab.type("Where to?", "Zoológico (zoo)")
  expect pressed(tab) == ["Weekday", "To the hills"]
  expect flagged(tab) == ["407P", "637P", "875P", "5011"]
}

test "picking the place that she's already going to keeps her side, and the line that she picked" {
  tab = open_tab("/?day=weekday")
  tab.click("To the hills")
  tab.click(css(".tile", text: "875C"))
  tab.click("Go to Praia Grande")
  expect pressed(tab) == ["Weekday", "To the hills"]
  expect flagged(tab) == ["637C", "875C"] and tab.count(css(".details")) == 1
}

test "choosing again what's already chosen never changes her answer" {
  side = each(Direction.all)
  tab = open_tab("/?to=fort&walk=650&day=saturday&side={side.name}")
  tab.click(css(".tile", text: "637C"))
  tab.click("Take 637C")
  before = tab.screen()

  tab.type("Where to?", "Forte (fort)")
  tab.type("How far will you walk?", "650")
  expect tab.screen() == before
  for chosen in ["Go to Forte", "Saturday", side.label] {
    tab.click(chosen)
    expect tab.screen() == before
  }
}

test "the address keeps the whole question" {
  tab = open_tab("/")
  tab.type("Where to?", "Forte (fort)")
  tab.type("How far will you walk?", "350")
  tab.click("Saturday")
  tab.click("To the hills")
  shared = open_tab(tab.address())
  expect pressed(shared) == ["Saturday", "To the hills"]
  expect shared.texts(css("output")) == ["350 m"]
  expect shared.texts(css(".her-card h2")) == ["Wait for this one"] and flagged(shared) == ["637C"]
}

test "/index.html opens the page, and keeps her choices" {
  tab = open_tab("/index.html?to=fort&walk=700&day=sunday")
  expect pressed(tab) == ["Sunday", "To the sea"] and figures(tab).last() == "37.4 min"
  expect by_stop(tab) == ["Cais: 290A (16) 637A (21)", "Baluarte: 637C (20) 7103 (20) 857P (32)"]
  tab.click("Saturday")
  tab.reload()
  expect tab.value("Where to?") == "fort" and tab.texts(css("output")) == ["700 m"]
  expect pressed(tab)[0] == "Saturday"
}

test "whatever the address asks, /index.html shows what / does, and stays /index.html" {
  // Each choice is both left out and given, and the last of these is garbled.
  query = each(
    "",
    "to=fort&walk=700",
    "day=sunday&side=hills",
    "trip=back",
    "to=library&walk=1000&day=saturday&side=sea&trip=back&stop=fabrica",
    "to=moon&walk=99999&day=someday&side=up&trip=away&stop=none",
  )

  (top, named) = (open_tab("/?{query}"), open_tab("/index.html?{query}"))

  // The first line of a screen is its address.
  expect named.screen().lines()[1..] == top.screen().lines()[1..] and named.title() == top.title()
  for tab in [top, named] {
    tab.type("How far will you walk?", "850")
    for choice in ["Going there", "To the hills", "Saturday", "Coming back"] { tab.click(choice) }
  }

  expect named.address() == "/index.html{top.address()[1..]}"
}

test "any other address has nothing at it" {
  tab = open_tab(each("/index", "/index.htm", "/fort", "/fort/index.html", "/index.html/fort"))
  expect tab.has_text(css("body"), "nothing at this address") and tab.count(css(".her-card")) == 0
}

test "a garbled address still gives a card" {
  tab = open_tab("/?to=moon&walk=99999&day=someday&side=up")
  expect tab.texts(css("output")) == ["500 m"]
  expect not flagged(tab).is_empty()
}

test "the card warns of the day's look-alikes" {
  tab = open_tab("/?day=weekday")
  expect warned_of(tab) == ["857P", "857X", "875C", "875M"]

  // 857X and 875M don't run on Sundays, while 7103 and 9102 join the card and bring their own.
  tab.click("Sunday")
  expect warned_of(tab) == ["7031", "7130", "857P", "875C", "9012", "9120"]
}

test "a card warns of look-alikes however long it is" {
  tab = open_tab("/?to=mall&day=weekday")
  expect flagged(tab).size == 8 and tab.count(css(".lookalikes")) == 1
  tab.visit("/?to=museum&day=sunday")
  expect tab.count(css(".exit small")) == 9 and tab.count(css(".lookalikes")) == 1

  tab.visit("/?to=theater&day=weekday&walk=850")
  expect pressed(tab) == ["Weekday", "To the sea"]
  expect flagged(tab).size == 20 and tab.texts(css(".exit strong")) == ["Matriz", "Fórum"]
  expect figures(tab) == ["1.3 min", "4.1 min", "6.5 min", "11.9 min"]
  expect warned_of(tab).join(" ")
    == "209X 407A 407M 407X 470M 5101 5118 637G 673A 673G 7031 7130 857A 857X 875M 875P 875X 9012"
}

test "on the wrong side, she's told to cross" {
  tab = open_tab("/?to=airport&day=weekday&side=hills")
  expect tab.is_visible("No bus from here will do")
  expect flagged(tab) == [] and figures(tab) == []
  expect tab.texts(css(".tip p")) == ["From the side toward the sea, it takes 30.7 min."]
  tab.click("Cross the avenue")
  expect figures(tab).last() == "30.7 min"
  expect tab.count(css(".tip")) == 0
}

test "with too short a walk, she's offered the shortest that will do, from the right side" {
  tab = open_tab("/?day=weekday&walk=100&side=hills")
  expect tab.texts(css(".tip p")) == ["On weekdays, no bus stops within 100 m of it."]
  tab.click("Walk up to 350 m")
  expect flagged(tab) == ["875X", "875A", "875P"]
}

test "an address can ask for a walk that's between the slider's steps" {
  // Orla is 332 m from the beach.
  tab = open_tab("/?to=beach&day=weekday&walk=331")
  expect tab.texts(css("output")) == ["331 m"] and tab.is_visible("No bus from here will do")
  expect tab.texts(css(".tip p")) == ["On weekdays, no bus stops within 331 m of it."]
  expect tab.is_visible("Walk up to 350 m")
  tab.visit("/?to=beach&day=weekday&walk=332")
  expect tab.texts(css("output")) == ["332 m"] and flagged(tab) == ["875X", "875A", "875P"]
  expect figures(tab).last() == "30.9 min"
}

test "each suggestion can send her to the hills' side too" {
  (walk, suggestion) = each((400, "Cross the avenue"), (100, "Walk up to 400 m"))
  tab = open_tab("/?to=zoo&day=weekday&side=sea&walk={walk}")
  tab.click(suggestion)
  expect pressed(tab) == ["Weekday", "To the hills"]
  expect flagged(tab) == ["407P", "637P", "875P", "5011"]
}

test "she's told when the whole way is within her walk" {
  tab = open_tab("/?to=theater&day=weekday&walk=900")
  expect tab.count(css(".tip")) == 0
  tab.type("How far will you walk?", "950")
  expect tab.texts(css(".tip p")) == ["It’s only 924 m away. You could walk there in 13 min."]
}

test "the card is copied as a message" {
  tab = open_tab("/?day=weekday")
  tab.click("Copy")
  expect tab.copied() == """
    To Praia Grande on weekdays, on the side toward the sea
    At Praça do Relógio, take the first of these:
    875X, 875A: get off at Orla and walk 332 m.
    875P, 857C, 857A: get off at Coqueiros and walk 454 m.
    """
  expect tab.is_visible("Your card is copied, ready to paste in a message.")
  expect not tab.is_visible("This browser wouldn’t copy the card. You can print it instead.")
}

type RefusingCopier {}

RefusingCopier is Copier {
  fn write(self, _text: Str) -> Copier.write { :refused }
}

test "if the browser refuses, she isn't told that it's copied" with Copier = RefusingCopier {} {
  tab = open_tab("/?to=beach&day=weekday&walk=500")
  tab.click("Copy")
  expect Copier.write.calls.size == 1 and tab.copied() is none
  expect tab.is_visible("This browser wouldn’t copy the card. You can print it instead.")
  expect not tab.is_visible("Your card is copied, ready to paste in a message.")
}

test "an empty card can't be copied or tried" {
  tab = open_tab("/")
  expect tab.is_visible("Copy") and tab.is_visible("Try it at the stop")
  tab.type("How far will you walk?", "100")
  expect not tab.is_visible("Copy") and not tab.is_visible("Try it at the stop")
}

test "the longest cards fit a small phone, and so does the wait at the stop" {
  tab = open_tab("/?to={each("library", "theater")}&walk=1000&day=weekday")
  tab.resize(340, 700)

  // No figure is broken over two lines.
  expect tab.bounding_boxes(css(".figures dd")).all(figure => figure.height < 35.0)
  tab.click(css(".tile", text: "875C"))
  expect not tab.overflows_horizontally(css("html"))
  tab.click("Try it at the stop")
  tab.click("Flag it down")
  expect not tab.overflows_horizontally(css("dialog"))
}

test "pressing things at random breaks nothing" {
  set_time_limit(120s)
  open_tab("/").run_random_steps(150)
}
