import test_tabs { BoundingBox, css, open_tab }
import ./ticket { open_back, pick_stop }

with test_tabs

test "each line that gets there is drawn from the square to where she gets off" {
  tab = open_tab("/?to=fort&day=weekday")
  expect (tab.count(css("polyline.flagged")), tab.count(css("polyline.passed"))) == (3, 1)

  // 857X has the avenue to itself, by Matriz, Ouvidor, Paineiras and Orla to Baluarte.
  expect tab.attribute(css(".flagged[data-line='857X']"), "points")
    == "3000,2700 3600,2700 3600,2700 4200,2700 4200,2700 4800,2700 4800,2700 5400,2950 5400,2950 5450,2300"
  expect tab.attribute(css(".passed[data-line='637G']"), "points")
    == "3000,2700 3450,3150 3450,3750 4050,3950 4050,3300 4600,3350 5200,3550 5400,2950 5450,2300"
  expect tab.texts(css(".exit-name")) == ["Baluarte"]
}

test "a line has the same color on the map as on the card" {
  tab = open_tab("/?day=sunday")

  // 7103 is the second fastest, though the card lists it fourth, under the second stop.
  expect tab.attribute(css(".flagged[data-line='7103']"), "stroke") == "#1d7fe0"
  expect tab.texts(css(".exit .sign[style*='rgb(29, 127, 224)']")) == ["7103"]
}

test "the circle is her walking limit, round the place that she picked on the map" {
  tab = open_tab("/?walk=650")
  tab.click("Go to Museu")
  expect tab.value("Where to?") == "museum"
  circle = ["cx", "cy", "r"].map(name => tab.attribute(css(".walking-range"), name) else "")
  expect circle == ["2280", "3430", "650"]
}

test "the walk is drawn from her stop to the place's pin" {
  tab = open_tab("/?to=fort&day=weekday")
  ends = ["x1", "y1", "x2", "y2"].map(name => tab.attribute(css("line.walk"), name) else "")
  expect ends == ["5450", "2300", "5720", "2130"]

  // The map is 6,300 m wide and 5,250 m high.
  expect tab.count(css(".pin[data-place=fort][style*='left: 90.7%'][style*='top: 40.5%']")) == 1
}

test "a picked line's number is drawn at the end that it's heading for" {
  tab = open_tab("/?side=hills")
  tab.click(css(".tile", text: "875A"))
  expect tab.attribute(css(".map .terminus"), "transform") == "translate(550 2600)"
}

test "coming back, the map has her walk, her stop and the routes from there to the square" {
  tab = open_back("hospital", "sunday", 450)
  expect tab.attribute(css(".flagged[data-line='5118']"), "points")
    == "4200,2700 4050,3300 4050,3300 3450,3150 3450,3150 3000,2700"
  pick_stop(tab, "Saúde")
  ends = ["x1", "y1", "x2", "y2"].map(name => tab.attribute(css("line.walk"), name) else "")
  expect ends == ["4600", "3350", "4450", "3020"]
  expect tab.texts(css(".exit-name, .here-name")) == ["Saúde", "The square"]
  expect tab.count(css("polyline.flagged")) == 2
  expect tab.attribute(css(".sheet > svg"), "aria-label")
    == "The routes from Santa Casa to Praça do Relógio"

  tab.click("Come back from Forte")
  expect tab.texts(css(".exit-name")) == ["Baluarte"] and not tab.address().contains("saude")
  tab.type("How far will you walk?", "100")
  expect tab.count(css("line.walk, .exit-name, polyline.flagged")) == 0
}

test "each way of a circular line has its own route back" {
  tab = open_back("beach", "weekday", 950)
  expect tab.count(css(".flagged[data-line='875C']")) == 1
  expect tab.attribute(css(".passed[data-line='875C']"), "points")
    == "4800,2700 5400,2950 5200,3550 4850,4100 4400,4650 4050,3950 3450,3750 2600,3750 2550,3150 3000,2700"
}

test "coming back, a picked line is drawn from her stop, or whole if she can't board it" {
  tab = open_back("beach", "weekday", 950)
  tab.click(css(".tile", text: "875A"))
  expect tab.attribute(css(".picked-behind"), "points") == "4800,2700 5400,2950"
  expect tab.attribute(css(".map .terminus"), "transform") == "translate(550 2600)"
  expect tab.is_visible("Where 875A has already been")
  pick_stop(tab, "Saúde")
  expect (tab.attribute(css(".picked-ahead"), "points") else "").words().list().size == 9
  expect not tab.is_visible("Where 875A has already been")
}

fn is_inside(inner: BoundingBox, outer: BoundingBox) -> Bool {
  outer.x <= inner.x
    and outer.y <= inner.y
    and inner.x + inner.width <= outer.x + outer.width
    and inner.y + inner.height <= outer.y + outer.height
}

test "on a phone, all of Terminal Oeste is inside the map, and clear of the pin" {
  tab = open_tab("/?to=mall&day=weekday&walk=450")
  tab.resize(each(320, 390), 800)
  name = tab.bounding_box(css(".exit-name", text: "Terminal Oeste"))
  expect is_inside(name, tab.bounding_box(css(".sheet")))
  expect not name.overlaps(tab.bounding_box("Go to Shopping"))
}

test "on a wide screen, no other name runs into her stops', and the places can still be picked" {
  (place, stops, neighbor) = each(
    ("mall", "Cohab Fábrica Olaria", "Escola de Samba"),
    ("hospital", "Bosque Ouvidor Paineiras", "Teatro"),
  )

  tab = open_tab("/?to={place}&day=weekday&walk=1000")
  tab.resize(1400, 900)
  expect tab.texts(css(".exit-name")).sorted().join(" ") == stops
  every_name = tab.bounding_boxes(css(".sheet text, .pin span"))
  for name in tab.bounding_boxes(css(".exit-name")) {
    expect every_name.count(other => other.overlaps(name)) == 1
  }

  tab.click("Go to {neighbor}")
  expect tab.texts(css(".pin[aria-pressed=true] span")) == [neighbor]
}
