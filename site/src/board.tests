import test_tabs { BrowserTab, css, open_tab }
import ./page_helpers { open_back, pick_stop }

with test_tabs

fn ask_about(tab: BrowserTab, number: Str) -> Text {
  tab.click(css(".tile", text: number))
  tab.texts(css(".reason")).join("")
}

test "every line is on the board, sorted into its kind" {
  tab = open_tab("/?day=weekday")
  expect tab.count(css(".tile")) == 40
  expect tab.texts(css(".legend li"))
    == ["5 on your card", "3 too slow", "30 won’t get you there", "2 not running"]
  expect tab.texts(css(".tile[data-standing=flagged]")) == ["857A", "857C", "875A", "875P", "875X"]
  expect tab.texts(css(".tile[data-standing=slow]")) == ["407M", "637G", "857P"]
  expect tab.texts(css(".tile[data-standing=resting]")) == ["7103", "9102"]
}

test "each kind of verdict has its reason" {
  tab = open_tab("/?day=weekday")
  expect ask_about(tab, "875A")
    == "Flag it down. It reaches Orla in 16 min, and 5 on foot make 21, which beats the 28.9 min that you can expect if you wait."
  expect ask_about(tab, "857P")
    == "Not this one. It reaches Orla in 36 min, and 5 on foot make 41, which doesn’t beat the 28.9 min that you can expect if you wait."
  expect ask_about(tab, "857X") == "Not this one. It drives past Orla without stopping."
  expect ask_about(tab, "875C")
    == "Not this one. It passed Coqueiros on its way here, and isn’t going back."
  expect ask_about(tab, "875M")
    == "Not this one. None of its stops is close enough to Praia Grande."
  expect ask_about(tab, "7103") == "Not this one. It doesn’t run on weekdays."
}

test "a line's stops are listed and drawn in the direction that she's facing" {
  tab = open_tab("/?day=weekday")
  _ = ask_about(tab, "875X")
  expect tab.texts(css(".details h3, .details small"))
    == ["To Coqueiros", "Express, about every 40 min"]
  expect tab.texts(css(".details .behind"))
    == ["Alto da Serra", "Caixa d’Água", "Saudade", "Santana"]
  expect tab.texts(css(".details li:not(.behind) s")) == ["Matriz", "Ouvidor", "Paineiras"]
  expect tab.texts(css(".details mark")) == ["Orla"]

  tab.click("To the hills")
  expect tab.texts(css(".details h3")) == ["To Alto da Serra"]
  expect tab.count(css(".details mark")) == 0
  expect tab.attribute(css(".picked-ahead"), "points")
    == "3000,2700 2550,2250 2550,1650 2300,1100 1750,700"
  expect tab.attribute(css(".picked-behind"), "points")
    == "3000,2700 3600,2700 4200,2700 4800,2700 5400,2950 5200,3550"
}

test "picking a line again, or a new place, puts the line away" {
  tab = open_tab("/")
  for _ in 0..2 { _ = ask_about(tab, "875A") }
  expect tab.count(css(".details, .picked-ahead")) == 0
  _ = ask_about(tab, "875A")
  expect tab.count(css(".details, .picked-ahead")) == 2
  tab.click("Go to Forte")
  expect tab.count(css(".details, .picked-ahead")) == 0
}

test "a circular line shows the day's gap, and marks her stop only after the square" {
  tab = open_tab("/?to=fort&day=sunday&side=sea")
  _ = ask_about(tab, "637C")
  expect tab.texts(css(".details small")) == ["Local, circular, about every 60 min"]
  expect tab.texts(css(".details li"))[0] == "Baluarte"
  expect tab.count(css(".details mark")) == 1 and tab.count(css(".details li:last-child mark")) == 1
}

test "coming back, the reasons are for the stop that she picked" {
  tab = open_back("hospital", "sunday", 450)
  pick_stop(tab, "Saúde")
  expect tab.count(css(".tile")) == 40
  expect tab.texts(css(".tile[data-standing=flagged]")) == ["5110", "857C"]
  expect ask_about(tab, "5110")
    == "Flag it down. It reaches Praça do Relógio in 16 min, which beats the 37.2 min that you can expect if you wait."
  expect ask_about(tab, "9102") == "Not this one. It drives past Saúde without stopping."
  expect tab.texts(css(".details s")).has("Saúde")
  expect ask_about(tab, "875P") == "Not this one. It doesn’t run on Sundays."
  expect ask_about(tab, "875A") == "Not this one. It doesn’t pass Saúde."
  expect tab.texts(css(".details h3")) == ["Between Terminal Oeste and Orla"]
  expect tab.count(css(".details li")) == 9 and tab.count(css(".details b, .behind, mark")) == 0
}

test "a circular line gets a verdict for each way, and is on her card if either is" {
  tab = open_back("beach", "weekday", 950)
  tab.click("875C, on your card")
  expect tab.texts(css(".details h3")) == ["Heading for Ouvidor", "Heading for Orla"]
  expect tab.texts(css(".reason")) == [
    "Flag it down. It reaches Praça do Relógio in 15 min, which beats the 15.9 min that you can expect if you wait.",
    "Not this one. It reaches Praça do Relógio in 47 min, which doesn’t beat the 15.9 min that you can expect if you wait.",
  ]

  expect tab.texts(css(".details li:first-child")) == ["You", "You"]
  expect tab.texts(css(".details mark")) == ["Praça do Relógio", "Praça do Relógio"]
}

test "a line that also leaves her stop the wrong way says so" {
  tab = open_back("beach", "weekday", 950)
  tab.click("7013, too slow")
  expect tab.texts(css(".details h3")) == ["Heading for Ouvidor", "Heading for Saúde"]
  expect tab.texts(css(".reason")) == [
    "Not this one. It reaches Praça do Relógio in 16 min, which doesn’t beat the 15.9 min that you can expect if you wait.",
    "Not this one. It won’t stop at Praça do Relógio before the end of the line.",
  ]

  expect tab.texts(css(".details:first-child li"))[..4] == ["Bosque", "Saúde", "You", "Ouvidor"]
  expect tab.texts(css(".details:first-child .behind")) == ["Bosque", "Saúde"]
  expect tab.count(css(".details mark")) == 1
}

test "the line that she picked stays picked on the way back, and gets that trip's verdicts" {
  tab = open_tab("/?to=beach&day=weekday&walk=500")
  _ = ask_about(tab, "875C")
  tab.click("Coming back")
  expect tab.texts(css(".tile[aria-pressed=true]")) == ["875C"]
  expect tab.texts(css(".details h3")) == ["Heading for Coqueiros", "Heading for Paineiras"]
  expect tab.texts(css(".reason")) == [
    "Not this one. It reaches Praça do Relógio in 42 min, which doesn’t beat the 25.9 min that you can expect if you wait.",
    "Not this one. It won’t stop at Praça do Relógio before the end of the line.",
  ]
}

test "a circular line that doesn't pass her stop is named by where it begins" {
  tab = open_back("beach", "weekday", 500)
  expect tab.has_text(css(".board"), "These are all forty lines, whether or not they pass Orla.")
  expect ask_about(tab, "857C") == "Not this one. It doesn’t pass Orla."
  expect tab.texts(css(".details h3, .details small"))
    == ["From Pescadores and back", "Local, circular, about every 20 min"]
}

test "a number that's on her card twice is counted once" {
  tab = open_back("fort", "sunday", 500)
  expect tab.texts(css(".tile[data-standing=flagged]")) == ["637C", "7103", "857P"]
  expect tab.texts(css(".legend li"))[..2] == ["3 on your card", "0 too slow"]
}

test "with no stop to wait at, every number still has a reason" {
  tab = open_back("hospital", "sunday", 350)
  expect tab.count(css(".tile[data-standing=wrong], .tile[data-standing=resting]")) == 40
  expect ask_about(tab, "5110") == "Not this one. None of its stops is close enough to Santa Casa."
  expect ask_about(tab, "875P") == "Not this one. It doesn’t run on Sundays."
}
