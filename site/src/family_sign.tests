// Folded cards, as the page shows them.
import test_tabs { BrowserTab, css, open_tab }
import ./page_helpers { by_heading, by_stop, copied_rows, open_back, warned_of }

with test_tabs

fn total(tab: BrowserTab) -> Text { tab.texts(css(".total dd")).join("") }

test "two 875s share a sign on the card and in its copy, but not on the board or the chart" {
  tab = open_tab("/?to=hospital&day=sunday&walk=450")
  expect by_stop(tab)
    == ["Ouvidor: 5110 (8) 637A (8) 673C (8) 7103 (8) 857C (8) Any 875 (A 8, C 10) 5118 (12)"]
  expect tab.texts(css(".family small")) == ["A 8 min", "C 10 min"] and total(tab) == "20.0 min"
  expect copied_rows(tab).last()
    == "5110, 637A, 673C, 7103, 857C, any 875, 5118: get off at Ouvidor and walk 407 m."
  expect tab.count(css(".tile[data-standing=flagged]")) == 8
  expect tab.texts(css(".chart .sign"))
    == ["5110", "637A", "673C", "7103", "857C", "875A", "875C", "5118"]
}

test "the letters are in the card's order, and the look-alikes go by single lines" {
  tab = open_tab("/?to=stadium&day=sunday&walk=450")
  expect by_stop(tab) == [
    "Tiradentes: 5011 (12) 857P (12) 673C (16)",
    "Alfândega: 290A (12) Any 637 (C 12, A 17) 5118 (20)",
  ]

  expect total(tab) == "27.9 min"
  expect warned_of(tab) == ["209A", "5110", "673A", "673G", "857A", "857C"]
}

test "the size of the signs goes by the lines on the card, however they fold" {
  tab = open_tab("/?to=museum&day=sunday&walk=500")
  signs = tab.texts(css(".exit .sign"))
  expect tab.count(css(".exit small")) == 9 and signs.size == 8 and signs.has("Any 637")
  smaller = tab.bounding_boxes(css(".exit li > .sign"))[0]

  tab.visit("/?to=mall&day=weekday&walk=500")
  expect tab.count(css(".exit small")) == 8 and tab.count(css(".exit .sign")) == 8
  larger = tab.bounding_boxes(css(".exit li > .sign"))[0]

  // Their lettering is 19.2 and 28.8 pixels high.
  expect (smaller.width / larger.width - 19.2 / 28.8).abs() < 0.01
}

test "nothing folds across stops" {
  expect by_stop(open_tab("/?to=fort&day=sunday&walk=700"))
    == ["Cais: 290A (16) 637A (21)", "Baluarte: 637C (20) 7103 (20) 857P (32)"]
}

test "coming back, a family folds under its heading" {
  tab = open_back("fort", "sunday", 700)
  expect tab.texts(css(".her-stop strong")) == ["Cais"] and total(tab) == "39.9 min"
  expect by_heading(tab)
    == ["Alfândega: 290A (16) Any 637 (C 16, A 21)", "Baluarte: 7103 (24)", "Pontal: 857P (28)"]
  expect copied_rows(tab).has("290A, any 637: heading for Alfândega.")
}

test "a circular line doesn't fold with itself across headings" {
  tab = open_back("fort", "sunday", 500)
  expect tab.texts(css(".her-stop strong")) == ["Baluarte"]
  expect by_heading(tab) == ["Cais: 637C (20) 857P (32)", "Orla: 7103 (20) 637C (34)"]
}

test "the printout folds as the card does" {
  tab = open_back("coach_station", "saturday", 750)
  tab.set_printing(each(false, true))
  expect tab.texts(css(".her-stop strong")) == ["Bandeira"]
  expect by_heading(tab)
    == ["Fórum: Any 209 (A 8, P 8) 470A (8) 857P (8) 9021 (8) 7130 (10) 290P (14)"]
}

test "neither the card nor its copy says any 875 while she's warned off one" {
  tab = open_tab("/?to=beach&day=weekday&walk=500")
  expect warned_of(tab).has("875C")
  expect by_stop(tab)[0] == "Orla: 875X (9) 875A (16)"
  expect copied_rows(tab).has("875X, 875A: get off at Orla and walk 332 m.")
}

test "coming back, nothing says any 673 while she's warned off the 673G" {
  tab = open_back("library", "sunday", 450)
  numbers: List<Text> = ["9102", "407A", "5011", "673A", "673C", "875A", "9120", "7031"]
  expect tab.texts(css(".her-stop strong, .heading strong")) == ["Fábrica", "Estação"]
  expect tab.texts(css(".heading .sign")) == numbers and total(tab) == "19.8 min"
  expect warned_of(tab).has("673G")
  expect copied_rows(tab).has("{numbers.join(", ")}: heading for Estação.")
  tab.click("Try it at the stop")
  expect tab.texts(css(".reminder .sign")) == numbers
  tab.set_printing(true)
  expect tab.texts(css(".sign")) == numbers
}

test "a family that she isn't warned off still folds on that card" {
  tab = open_tab("/?to=library&walk=450&day=weekday&trip=back&stop=fabrica")
  expect tab.texts(css(".heading strong")) == ["Estação"]
  expect tab.texts(css(".heading .sign"))
    == ["407A", "5011", "673A", "673C", "Any 875", "9021", "9120", "7031"]
  expect tab.texts(css(".family small")) == ["A 8 min", "M 8 min"] and total(tab) == "17.2 min"
  expect warned_of(tab).has("673G")
}

test "a family still folds if its other line is on her card under another heading" {
  tab = open_back("university", "weekday", 400)
  expect tab.texts(css(".her-stop strong")) == ["Reitoria"]
  groups = by_heading(tab)
  expect groups.any(it => it.starts_with("Bosque: Any 407 (X 7, P 16)"))
  expect groups.any(it => it.starts_with("Capela:") and it.contains("407A"))
}

test "each letter has its line's color from the map, and so does a sign after the fold" {
  tab = open_tab("/?to=stadium&day=sunday&walk=450")
  (number, target, color, rgb) = each(
    ("637C", "C 12 min", "#a245d6", "162, 69, 214"),
    ("637A", "A 17 min", "#00a6b2", "0, 166, 178"),
    ("5118", "5118", "#e0459b", "224, 69, 155"),
  )

  expect tab.attribute(css(".flagged[data-line='{number}']"), "stroke") == color
  expect tab.texts(css(".exit [style*='rgb({rgb})']")) == [target]
}

test "the widest folds are readable on a small phone, with each letter under its own sign" {
  tab = open_tab(
    each(
      "/?to=museum&day=weekday&walk=500",
      "/?to=museum&day=weekday&walk=500&trip=back",
      "/?to=fort&day=sunday&walk=700&trip=back",
    )
  )

  tab.resize(320, 700)
  expect not tab.overflows_horizontally(css("html"))
  card = tab.bounding_box(css(".her-card"))
  signs = tab.bounding_boxes(css(".family .sign"))
  letters = tab.bounding_boxes(css(".family small"))
  expect not letters.is_empty()
  for i, letter in letters {
    expect card.x < letter.x and letter.x + letter.width < card.x + card.width
    expect letter.height < 30.0 and not letters[..i].any(other => other.overlaps(letter))
    expect signs.any(sign => {
      (letter.y - sign.y - sign.height).abs() < 1.0
        and sign.x - 1.0 < letter.x
        and letter.x + letter.width < sign.x + sign.width + 1.0
    })
  }
}
