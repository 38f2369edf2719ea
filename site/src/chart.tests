import test_tabs { BrowserTab, css, open_tab }
import ./page_helpers { open_back, pick_stop }

with test_tabs

// Four lines reach the fort on a weekday. In 3,600 minutes they send 100, 120, 144 and 90 buses,
// with rides of 12, 20, 32 and 40 minutes. Each leaves her 5 minutes' walk.
fn open_fort() -> BrowserTab { open_tab("/?to=fort&day=weekday") }

fn outcome(tab: BrowserTab) -> Text { tab.texts(css(".outcome")).join("") }

test "the total falls with each line on the card, and rises with the next" {
  tab = open_fort()
  expect tab.texts(css(".chart .sign")) == ["857X", "637C", "857P", "637G"]
  expect tab.texts(css(".chart small"))[0] == "12 min ride + 5 min walk, about every 36 min"

  // These are 5300 / 100, 8300 / 220, 13628 / 364 and 17678 / 454.
  expect tab.texts(css(".running")) == ["53.0", "↓ 37.7", "↓ 37.4", "↑ 38.9"]
  expect tab.texts(css(".chart .slow .sign")) == ["637G"]
  expect tab.texts(css(".chart > p strong")) == ["37.4 min"]
}

test "the bars and the cutoff are drawn to one scale" {
  // The chart is 47.25 minutes wide.
  tab = open_fort()
  for row, width in [36, 53, 78, 95] {
    expect tab.count(css("li:nth-child({row + 1}) .bar[style*='width: {width}%']")) == 1
  }

  expect tab.count(css(".chart[style*='--cutoff: 79%']")) == 1
}

test "the cutoff line crosses every bar, and none of the captions" {
  tab = open_tab("/?day=weekday&trip={each("there", "back")}")
  tab.resize(each(340, 1280), 800)
  pieces = tab.bounding_boxes(css(".chart .cutoff"))
  captions = tab.bounding_boxes(css(".chart small"))
  bars = tab.bounding_boxes(css(".bar"))
  figure = tab.bounding_box(css(".heads b"))
  expect bars.size > 1 and pieces.size == bars.size and captions.size == bars.size
  for row, piece in pieces {
    expect not captions.any(caption => caption.overlaps(piece))
    expect piece.y < bars[row].y and bars[row].y + bars[row].height < piece.y + piece.height
    expect (piece.x - figure.x - figure.width / 2.0).abs() < 1.0
  }
}

test "each bar shows the ride, and then the walk" {
  // The first two lines take 9 + 5 and 7 + 13 minutes.
  tab = open_tab("/?to=beach&walk=1000&day=weekday")
  rides = tab.bounding_boxes(css(".bar .riding"))
  walks = tab.bounding_boxes(css(".bar .walking"))
  bars = tab.bounding_boxes(css(".bar"))
  for row, (riding, walking) in [(9.0, 5.0), (7.0, 13.0)] {
    minute = bars[row].width / (riding + walking)
    expect (rides[row].width - riding * minute).abs() < 1.0
    expect (walks[row].width - walking * minute).abs() < 1.0
    expect (walks[row].x - rides[row].x - rides[row].width).abs() < 1.0
  }
}

test "the card is compared with the two obvious habits" {
  tab = open_fort()
  expect tab.texts(css(".habits strong")) == ["53.0 min", "37.4 min", "38.9 min"]
  expect outcome(tab) == "The ticked lines take 37.4 min. No other choice is quicker. Try one!"
  tab.click(css(".habits span", text: "Only the fastest"))
  expect tab.is_checked("Take 857X") and not tab.is_checked("Take 637C")
  expect outcome(tab) == "The ticked lines take 53.0 min, which is 15.6 min more than the card."
}

test "she can tick her own choice, or none, and the card stays as it is" {
  tab = open_fort()
  tab.click("Take 857X")
  expect outcome(tab) == "The ticked lines take 45.2 min, which is 7.8 min more than the card."
  expect tab.count(css(".habits [aria-pressed=true]")) == 0
  tab.click("Take 637C")
  tab.click("Take 857P")
  expect outcome(tab) == "With no line ticked, you’ll be waiting forever."
  expect tab.count(css(".exit .sign")) == 3

  for number in ["857P", "857X", "637C"] { tab.click("Take {number}") }
  expect tab.texts(css(".habits [aria-pressed=true] span")) == ["The card"]
}

test "a loss that's too small to show is still called a loss" {
  // The card takes 17.98 minutes, and 673A's time is 18.
  tab = open_tab("/?to=samba_school&day=weekday")
  tab.click("Take 673A")
  expect outcome(tab) == "The ticked lines take 18.0 min, which is a shade more than the card."
}

test "her ticks start over with a new question" {
  tab = open_fort()
  tab.click("Take 857X")
  tab.click("Saturday")
  expect tab.is_checked("Take 857X")
  tab.type("How far will you walk?", "100")
  expect tab.count(css(".chart")) == 0
}

test "only the fastest means all the lines that tie for it" {
  // Three lines take 16 + 6 minutes, and between them send 344 buses in 3,600 minutes.
  expect open_tab("/?to=zoo&day=weekday").texts(css(".habits strong"))[0] == "32.5 min"
}

test "only the fastest goes by the time to the door, and not by the ride" {
  // 857X has the shortest ride, but takes 7 + 13 minutes. 875X takes 9 + 5, and comes every 40.
  tab = open_tab("/?to=beach&walk=1000&day=weekday")
  expect tab.texts(css(".habits strong")) == ["54.0 min", "26.2 min", "29.1 min"]

  // 857X takes 7 + 7 to the hospital, and ties with six lines that take 8 + 6.
  tab.visit("/?to=hospital&walk=1000&day=weekday")
  tab.click(css(".habits span", text: "Only the fastest"))
  expect tab.is_checked("Take 857X") and tab.is_checked("Take 875A")
  expect not tab.is_checked("Take 5118")
}

test "a line that leaves the total as it is gets no arrow" {
  heading = Heading { direction: :sea, next: :matriz }
  fast = Ride { number: "1", heading, gap: 10, riding: 10, stop: :orla, walking: 0 }
  expect running_total([fast, Ride { ..fast, number: "2", riding: 20 }], 1) == "= 20.0"
}

test "a time that only just beats waiting is shorter than the figure that she's given" {
  // The card takes 32.030 minutes, and 875P takes 20 + 12.
  tab = open_tab("/?to=fort&walk=900&day=saturday")
  on_card = tab.texts(css(".chart li:not(.slow) .sign"))
  expect on_card.size == 7 and on_card.last() == "875P"
  expect tab.texts(css(".figures .total dd")) == ["32.0 min"]
  expect tab.texts(css(".chart > p strong, .heads b")) == ["32.04 min", "32.04"]
  tab.click(css(".tile", text: "875P"))
  expect tab.has_text(
    css(".reason"),
    "in 20 min, and 12 on foot make 32, which beats the 32.04 min",
  )
}

test "coming back, the cutoff counts only waiting and riding" {
  (place, day, walk, cutoff) = each(
    ("hospital", "sunday", 450, "14.0"),
    ("beach", "weekday", 950, "15.9"),
    ("samba_school", "weekday", 450, "12.0"),
  )

  tab = open_back(place, day, walk)
  expect tab.has_text(css(".chart"), "another {cutoff} min of waiting and riding, however")
  expect tab.texts(css(".heads b")) == [cutoff] and not tab.has_text(css(".chart"), "alk")
}

test "coming back, a ride that equals the shown cutoff is too slow" {
  // The card takes 10,952 / 914 minutes, which is 11.98.
  tab = open_back("samba_school", "weekday", 450)
  expect tab.texts(css(".chart .slow .sign"))[..5] == ["673A", "673C", "875M", "9021", "9120"]
  expect tab.texts(css(".slow .running"))[..5].all(total => total == "↑ 12.0")
}

test "each way of a circular line has its own bar and its own tick" {
  // In 3,600 minutes, these send 60, 120, 72 and 60 buses.
  tab = open_back("fort", "sunday", 500)
  expect tab.texts(css(".chart .sign")) == ["637C", "7103", "857P", "637C"]
  expect tab.texts(css(".chart small")) == [
    "20 min ride heading for Cais, about every 60 min",
    "20 min ride heading for Orla, about every 30 min",
    "32 min ride heading for Cais, about every 50 min",
    "34 min ride heading for Orla, about every 60 min",
  ]

  expect tab.texts(css(".running")) == ["80.0", "↓ 40.0", "↓ 37.7", "↓ 37.0"]
  expect tab.texts(css(".habits strong")) == ["40.0 min", "37.0 min", "37.0 min"]
  tab.click("Take 637C heading for Orla")
  expect tab.is_checked("Take 637C heading for Cais")
    and not tab.is_checked("Take 637C heading for Orla")
  expect tab.count(css(".habits [aria-pressed=true]")) == 0
  expect outcome(tab) == "The ticked lines take 37.7 min, which is 0.7 min more than the card."
}

test "her ticks start over at another stop, and on the other trip" {
  tab = open_back("hospital", "sunday", 450)
  tab.click("Take 5110 heading for Matriz")
  pick_stop(tab, "Saúde")
  expect outcome(tab) == "The ticked lines take 37.2 min. No other choice is quicker. Try one!"
  tab.click("Going there")
  expect tab.is_checked("Take 5110")
}
