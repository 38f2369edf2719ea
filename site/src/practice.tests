import test_tabs { BrowserTab, css, open_tab }
import ./page_helpers { open_back }

with test_tabs

const flagged: List<Text> = ["875X", "875A", "875P", "857C", "857A"]

// The ride and the walk to the beach on each line that gets there, in minutes.
table time_to_door(number: Str) -> Int? {
  "875X" => 9 + 5
  "875A" => 16 + 5
  "875P" => 16 + 7
  "857C" => 20 + 7
  "857A" => 21 + 7
  "407M" => 28 + 7
  "637G" => 30 + 7
  "857P" => 36 + 5
  else   => none
}

fn start_waiting() -> BrowserTab {
  tab = open_tab("/?day=weekday")
  tab.click("Try it at the stop")
  tab
}

fn coming(tab: BrowserTab) -> Text { tab.texts(css(".arrival strong"))[0] }

fn minutes_waited(tab: BrowserTab) -> F64 {
  tab.texts(css(".arrival"))[0].words().list()[1].to_float() else panic("no time is shown")
}

// The score of someone who boards the bus that's here, which has to be one that gets there.
fn score_on_boarding(tab: BrowserTab) -> Text {
  time = time_to_door(coming(tab)) else panic("this bus doesn't get there")
  "{coming(tab)}: {(minutes_waited(tab) + F64(time)).to_fixed(1)} min"
}

fn scores(tab: BrowserTab) -> List<Text> {
  (numbers, totals) = (tab.texts(css(".scores small")), tab.texts(css(".scores strong")))
  List.filled_by(numbers.size, i => "{numbers[i]}: {totals[i]}")
}

test "the three other riders are scored on the very buses that she saw" {
  set_time_limit(120s)
  tab = start_waiting()
  for _ in 0..3 {
    var first_that_goes: Text? = none, first_on_card: Text? = none
    loop {
      number = coming(tab)
      expect tab.texts(css(".bus .number")) == [number]
      if first_that_goes is none and time_to_door(number) is not none {
        first_that_goes = score_on_boarding(tab)
      }

      if first_on_card is none and flagged.has(number) { first_on_card = score_on_boarding(tab) }
      if number == "875X" { break }
      tab.click("Let it pass")
    }

    own = score_on_boarding(tab)
    tab.click("Flag it down")
    expect scores(tab) == [own, own, first_on_card else "", first_that_goes else ""]
    expect tab.has_text(
      css(".result"),
      "It reaches Orla in 9 min, and 5 on foot make 14, which beats the 28.9 min",
    )
    tab.click("Wait again")
  }
}

test "flagging down the wrong bus gets a reason, and no score" {
  tab = start_waiting()
  while time_to_door(coming(tab)) is not none { tab.click("Let it pass") }
  number = coming(tab)
  tab.click("Flag it down")
  expect tab.texts(css(".result strong")) == ["The {number} won’t get you there."]
  expect scores(tab).size == 3
  expect tab.is_focused("Wait again")
}

test "boarding a slow bus gets the reason for her own side, day and walk" {
  // The card's five lines send 440 buses in 3,600 minutes, and their times add up to 10,130
  // minutes. With a walk of 500 m, 637A would be on the card, and she'd stay on it until Sítio.
  tab = open_tab("/?to=zoo&walk=700&day=saturday")
  tab.click("Try it at the stop")
  while coming(tab) != "637A" { tab.click("Skip to the next that gets there") }
  tab.click("Flag it down")
  expect tab.has_text(
    css(".result"),
    "It reaches Remo in 26 min, and 8 on foot make 34, which doesn’t beat the 31.2 min",
  )
}

test "skipping always moves on, to a bus that gets there" {
  tab = start_waiting()
  for _ in 0..5 {
    before = tab.texts(css(".arrival"))
    tab.click("Skip to the next that gets there")
    expect tab.texts(css(".arrival")) != before and time_to_door(coming(tab)) is not none
  }
}

test "a thousand waits come near the formula's 28.9, 54.0 and 32.0 minutes" {
  tab = start_waiting()
  tab.click("Flag it down")
  means = tab.texts(css(".long-run"))[0].words().list().filter_map(word => word.to_float())
  expect means.size == 3
  for i, expected in [28.9, 54.0, 32.0] { expect (means[i] - expected).abs() < 0.06 * expected }
}

test "leaving partway and coming back starts a new wait" {
  tab = start_waiting()
  tab.click("Flag it down")
  tab.press("escape")
  expect tab.count(css("dialog")) == 0
  tab.click("Try it at the stop")
  expect tab.is_focused("Let it pass") and scores(tab) == []
  expect tab.texts(css(".reminder .sign")) == flagged
}

test "the drawing shows the bus's terminus, the time on the clock and the parts of her trip" {
  tab = start_waiting()
  while coming(tab) != "875X" { tab.click("Skip to the next that gets there") }
  expect tab.texts(css(".bus .terminus")) == ["COQUEIROS"]

  waited = minutes_waited(tab)
  degrees = (waited * 6.0 + 0.01).floor().to_fixed(0)
  expect tab.count(css(".hand[style*='rotate: {degrees}deg']")) == 1

  tab.click("Flag it down")
  wait_bar = tab.bounding_box(css(".scores li:first-child .wait"))
  ride_bar = tab.bounding_box(css(".scores li:first-child .ride"))
  walk_bar = tab.bounding_box(css(".scores li:first-child .walk"))
  whole = wait_bar.width + ride_bar.width + walk_bar.width
  for (bar, minutes) in [(wait_bar, waited), (ride_bar, 9.0), (walk_bar, 5.0)] {
    expect (bar.width / whole - minutes / (waited + 14.0)).abs() < 0.02
  }

  expect tab.texts(css("dialog .key span")) == ["waiting", "riding", "walking"]
}

test "across the avenue, a bus shows the other end of its line" {
  tab = open_tab("/?to=zoo&day=weekday")
  tab.click("Try it at the stop")
  while coming(tab) != "407P" { tab.click("Skip to the next that gets there") }
  expect tab.texts(css(".bus .terminus")) == ["SÍTIO"]
}

test "on a Sunday, only Sunday's lines come" {
  set_time_limit(120s)
  tab = open_tab("/?day=sunday")
  resting = tab.texts(css(".tile[data-standing=resting]"))
  expect resting.has("875X")
  tab.click("Try it at the stop")
  for _ in 0..20 {
    expect not resting.has(coming(tab))
    tab.click("Let it pass")
  }
}

test "coming back, each bus has its heading, and one that's going the wrong way won't do" {
  set_time_limit(120s)
  tab = open_back("beach", "weekday", 500)
  tab.click("Try it at the stop")
  expect tab.is_visible("Waiting at Orla for a bus to Praça do Relógio")
  expect tab.texts(css(".reminder span")) == [
    "Your card, heading for Paineiras:",
    "875X",
    "875A",
    "Your card, heading for Coqueiros:",
    "875P",
  ]

  while coming(tab) != "637C heading for Baluarte" {
    expect coming(tab).contains(" heading for ") and not coming(tab).starts_with("857X")
    tab.click("Let it pass")
  }

  expect tab.texts(css(".bus text")) == ["637C", "→ BALUARTE"]
  tab.click("Flag it down")
  expect tab.texts(css(".result")) == [
    "The 637C heading for Baluarte won’t get you there. It won’t stop at Praça do Relógio before the end of the line.",
  ]

  expect scores(tab).size == 3
}

test "coming back, she's scored on the wait and that heading's ride, with no walk" {
  set_time_limit(120s)
  (heading, ride, outcome) = each(("Ouvidor", 15, "beats"), ("Orla", 47, "doesn’t beat"))
  tab = open_back("beach", "weekday", 950)
  tab.click("Try it at the stop")
  while coming(tab) != "875C heading for {heading}" {
    tab.click("Skip to the next that gets there")
  }

  total = minutes_waited(tab) + F64(ride)
  tab.click("Flag it down")
  expect scores(tab)[0] == "875C: {total.to_fixed(1)} min"
  expect tab.has_text(css(".result"), "in {ride} min, which {outcome} the 15.9 min")
  expect tab.texts(css("dialog .key")) == ["With the same buses, waiting and riding took:"]
}

fn reminder(tab: BrowserTab) -> Text { tab.texts(css(".reminder .sign")).join(", ") }

test "the reminder folds as the card does, but a bus that pulls in shows its whole number" {
  set_time_limit(120s)
  tab = open_back("coach_station", "saturday", 750)
  tab.click("Try it at the stop")
  expect reminder(tab) == "Any 209, 470A, 857P, 9021, 7130, 290P"
  expect tab.texts(css(".reminder small")) == ["A 8 min", "P 8 min"]
  while coming(tab) != "209P heading for Fórum" { tab.click("Skip to the next that gets there") }
  expect tab.texts(css(".bus .number")) == ["209P"]
}

test "going there, the reminder stays in order of time, and folds only what the card does" {
  (question, signs) = each(
    ("to=stadium&day=sunday&walk=450", "5011, 857P, 290A, Any 637, 673C, 5118"),
    ("to=fort&day=sunday&walk=700", "290A, 637C, 7103, 637A, 857P"),
  )

  tab = open_tab("/?{question}")
  tab.click("Try it at the stop")
  expect reminder(tab) == signs
}

test "a reminder with the widest folds fits a small phone" {
  tab = open_tab("/?to=museum&day=weekday&walk=500&trip={each("there", "back")}")
  tab.resize(320, 700)
  tab.click("Try it at the stop")
  expect reminder(tab).contains("Any 637") and not tab.overflows_horizontally(css("dialog"))
}
