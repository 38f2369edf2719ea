import test_tabs { BoundingBox, BrowserTab, becomes_true, css, open_tab }
import ./page_helpers { NamedMap, named_maps, open_back, pick_stop }

with test_tabs

test "each line that gets there is drawn from the square to where she gets off" {
  tab = open_tab("/?to=fort&day=weekday")
  expect (tab.count(css("polyline.flagged")), tab.count(css("polyline.passed"))) == (3, 1)

  // 857X has the avenue to itself, by Matriz, Ouvidor, Paineiras and Orla to Baluarte.
  expect tab.attribute(css(".flagged[data-line='857X']"), "points")
    == "3000,2700 3600,2700 3600,2700 4200,2700 4200,2700 4800,2700 4800,2700 5400,2950 5400,2950 5450,2300"
  expect tab.attribute(css(".passed[data-line='637G']"), "points")
    == "3000,2700 3450,3150 3450,3750 4050,3950 4050,3300 4600,3350 5200,3550 5400,2950 5450,2300"
  expect tab.texts(css(".exit-name")) == ["Baluarte"]
}

test "a line has the same color on the map as on the card" {
  tab = open_tab("/?day=sunday")

  // 7103 is the second fastest, though the card lists it fourth, under the second stop.
  expect tab.attribute(css(".flagged[data-line='7103']"), "stroke") == "#1d7fe0"
  expect tab.texts(css(".exit .sign[style*='rgb(29, 127, 224)']")) == ["7103"]
}

test "the circle is her walking limit, round the place that she picked on the map" {
  tab = open_tab("/?walk=650")
  tab.click("Go to Museu")
  expect tab.value("Where to?") == "museum"
  circle = ["cx", "cy", "r"].map(name => tab.attribute(css(".walking-range"), name) else "")
  expect circle == ["2280", "3430", "650"]
}

test "the walk is drawn from her stop to the place's pin" {
  tab = open_tab("/?to=fort&day=weekday")
  ends = ["x1", "y1", "x2", "y2"].map(name => tab.attribute(css("line.walk"), name) else "")
  expect ends == ["5450", "2300", "5720", "2130"]

  // The map is 6,300 m wide and 5,250 m high.
  expect tab.count(css(".pin[data-place=fort][style*='left: 90.7%'][style*='top: 40.5%']")) == 1
}

test "a picked line's number is drawn at the end that it's heading for" {
  tab = open_tab("/?side=hills")
  tab.click(css(".tile", text: "875A"))
  expect tab.attribute(css(".map .terminus"), "transform") == "translate(550 2600)"
}

test "coming back, the map has her walk, her stop and the routes from there to the square" {
  tab = open_back("hospital", "sunday", 450)
  expect tab.attribute(css(".flagged[data-line='5118']"), "points")
    == "4200,2700 4050,3300 4050,3300 3450,3150 3450,3150 3000,2700"
  pick_stop(tab, "Saúde")
  ends = ["x1", "y1", "x2", "y2"].map(name => tab.attribute(css("line.walk"), name) else "")
  expect ends == ["4600", "3350", "4450", "3020"]
  expect tab.texts(css(".here-name, .exit-name")) == ["The square", "Saúde"]
  expect tab.count(css("polyline.flagged")) == 2
  expect tab.attribute(css(".sheet > svg"), "aria-label")
    == "The routes from Santa Casa to Praça do Relógio"

  tab.click("Come back from Forte")
  expect tab.texts(css(".exit-name")) == ["Baluarte"] and not tab.address().contains("saude")
  tab.type("How far will you walk?", "100")
  expect tab.count(css("line.walk, .exit-name, polyline.flagged")) == 0
}

test "each way of a circular line has its own route back" {
  tab = open_back("beach", "weekday", 950)
  expect tab.count(css(".flagged[data-line='875C']")) == 1
  expect tab.attribute(css(".passed[data-line='875C']"), "points")
    == "4800,2700 5400,2950 5200,3550 4850,4100 4400,4650 4050,3950 3450,3750 2600,3750 2550,3150 3000,2700"
}

test "coming back, a picked line is drawn from her stop, or whole if she can't board it" {
  tab = open_back("beach", "weekday", 950)
  tab.click(css(".tile", text: "875A"))
  expect tab.attribute(css(".picked-behind"), "points") == "4800,2700 5400,2950"
  expect tab.attribute(css(".map .terminus"), "transform") == "translate(550 2600)"
  expect tab.is_visible("Where 875A has already been")
  pick_stop(tab, "Saúde")
  expect (tab.attribute(css(".picked-ahead"), "points") else "").words().list().size == 9
  expect not tab.is_visible("Where 875A has already been")
}

fn is_inside(inner: BoundingBox, outer: BoundingBox) -> Bool {
  outer.x <= inner.x
    and outer.y <= inner.y
    and inner.x + inner.width <= outer.x + outer.width
    and inner.y + inner.height <= outer.y + outer.height
}

test "on a phone, all of Terminal Oeste is inside the map, and clear of the pin" {
  tab = open_tab("/?to=mall&day=weekday&walk=450")
  tab.resize(each(320, 390), 800)
  name = tab.bounding_box(css(".exit-name", text: "Terminal Oeste"))
  expect is_inside(name, tab.bounding_box(css(".sheet")))
  expect not name.overlaps(tab.bounding_box("Go to Shopping"))
}

test "on a wide screen, no other name runs into her stops', and the places can still be picked" {
  (place, stops, neighbor) = each(
    ("mall", "Cohab Fábrica Olaria", "Escola de Samba"),
    ("hospital", "Bosque Ouvidor Paineiras", "Teatro"),
  )

  tab = open_tab("/?to={place}&day=weekday&walk=1000")
  tab.resize(1400, 900)
  expect tab.texts(css(".exit-name")).sorted().join(" ") == stops
  every_name = tab.bounding_boxes(css(".exit-name, .sheet text, .pin span"))
  for name in tab.bounding_boxes(css(".exit-name")) {
    expect every_name.count(other => other.overlaps(name)) == 1
  }

  tab.click("Go to {neighbor}")
  expect tab.texts(css(".pin[aria-pressed=true] span")) == [neighbor]
}

fn unnamed_places(tab: BrowserTab) -> List<Text> {
  named = tab.texts(css(".pin span"))
  Place.all.map(place => Text(place.label)).filter(label => not named.has(label))
}

test "a place's name gives way to her stop's only on a map that has no room for both" {
  tab = open_tab("/?to=stadium&walk=950&day=saturday&side=sea")
  tab.resize(600, 900)
  expect tab.texts(css(".exit-name")) == ["Palmeiras", "Tiradentes", "Bandeira"]
  expect unnamed_places(tab) == ["Rodoviária"]
  tab.resize(1400, 900)
  expect unnamed_places(tab) == []
}

test "a phone's map names the places only once she zooms in" {
  tab = open_tab("/?to=beach&day=weekday")
  tab.resize(390, 900)
  expect unnamed_places(tab).size == 20
  tab.click("Zoom in")
  expect becomes_true(2s, () => unnamed_places(tab) == [])
}

// In pixels, across and down from the middle of `circle` to the nearest point of `name`.
fn offset(name: BoundingBox, circle: BoundingBox) -> (F64, F64) {
  (x, y) = (circle.x + circle.width / 2.0, circle.y + circle.height / 2.0)
  (x.clamp(name.x, name.x + name.width) - x, y.clamp(name.y, name.y + name.height) - y)
}

fn reach(name: BoundingBox, circle: BoundingBox) -> F64 {
  (across, down) = offset(name, circle)
  (across * across + down * down).sqrt()
}

fn expect_readable_names(tab: BrowserTab, map: NamedMap) {
  sheet = tab.bounding_box(css(".sheet"))
  stops = tab.bounding_boxes(css(".exit-stop"))
  pins = tab.bounding_boxes(css(".pin"))
  things = tab.bounding_boxes(
    css(".exit-name, .sheet text, .pin span, .pin[aria-pressed=true], .here, .zoomable-buttons")
  )

  expect tab.texts(css(".exit-name")) == map.stops.map(stop => Text(stop.label))
  for i, name in tab.bounding_boxes(css(".exit-name")) {
    expect is_inside(name, sheet)
    expect things.count(thing => thing.overlaps(name)) == 1

    // It's within two lines of its own stop, nearer than to any other of hers, and hides none.
    expect reach(name, stops[i]) < min(2.0 * name.height, sheet.width / 20.0)
    expect stops.all(stop => reach(name, stop) >= reach(name, stops[i]))
    expect stops.all(stop => reach(name, stop) > stop.width / 2.0)

    // Where it lies over a pin, the pointer has to reach the pin.
    for j, pin in pins {
      (radius, (across, down)) = (pin.width / 2.0, offset(name, pin))
      if reach(name, pin) > radius - 2.0 { continue }
      tab.point_at(css(".pin[data-place={Place.all[j].name}]"), radius + across, radius + down)
    }
  }

  // The place that she chose keeps its name, on any map that names the places.
  named = tab.texts(css(".pin span"))
  expect named.is_empty() or named.has(map.place.label)
}

// The map is about 270 pixels wide in the narrowest of these, as it is at 320 with a scroll bar.
// The rest are phones, a wide screen, and the widths at which its lettering changes.
test "every stop's name is whole, inside the map, by its stop and clear of the rest" {
  set_time_limit(120s)
  tab = open_tab("/")
  for map in named_maps(each(Place.all)) {
    tab.visit(map.address)
    for width in [305, 390, 466, 666, 1400] {
      tab.resize(width, 900)
      expect_readable_names(tab, map)
    }
  }
}
