import test_tabs { BrowserTab, css, open_tab }

with test_tabs

fn ask_about(tab: BrowserTab, number: Str) -> Text {
  tab.click(css(".tile", text: number))
  tab.texts(css(".reason")).join("")
}

test "every line is on the board, sorted into its kind" {
  tab = open_tab("/?day=weekday")
  expect tab.count(css(".tile")) == 40
  expect tab.texts(css(".legend li"))
    == ["5 on your card", "3 too slow", "30 won’t get you there", "2 not running"]
  expect tab.texts(css(".tile[data-standing=flagged]")) == ["857A", "857C", "875A", "875P", "875X"]
  expect tab.texts(css(".tile[data-standing=slow]")) == ["407M", "637G", "857P"]
  expect tab.texts(css(".tile[data-standing=resting]")) == ["7103", "9102"]
}

test "each kind of verdict has its reason" {
  tab = open_tab("/?day=weekday")
  expect ask_about(tab, "875A")
    == "Flag it down. It reaches Orla in 16 min, and 5 on foot make 21, which beats the 28.9 min that you can expect if you wait."
  expect ask_about(tab, "857P")
    == "Not this one. It reaches Orla in 36 min, and 5 on foot make 41, which doesn’t beat the 28.9 min that you can expect if you wait."
  expect ask_about(tab, "857X") == "Not this one. It drives past Orla without stopping."
  expect ask_about(tab, "875C")
    == "Not this one. It passed Coqueiros on its way here, and isn’t going back."
  expect ask_about(tab, "875M")
    == "Not this one. None of its stops is close enough to Praia Grande."
  expect ask_about(tab, "7103") == "Not this one. It doesn’t run on weekdays."
}

test "a line's stops are listed and drawn in the direction that she's facing" {
  tab = open_tab("/?day=weekday")
  _ = ask_about(tab, "875X")
  expect tab.texts(css(".details h3, .details small"))
    == ["To Coqueiros", "Express, about every 40 min"]
  expect tab.texts(css(".details .behind"))
    == ["Alto da Serra", "Caixa d’Água", "Saudade", "Santana"]
  expect tab.texts(css(".details li:not(.behind) s")) == ["Matriz", "Ouvidor", "Paineiras"]
  expect tab.texts(css(".details mark")) == ["Orla"]

  tab.click("To the hills")
  expect tab.texts(css(".details h3")) == ["To Alto da Serra"]
  expect tab.count(css(".details mark")) == 0
  expect tab.attribute(css(".picked-ahead"), "points")
    == "3000,2700 2550,2250 2550,1650 2300,1100 1750,700"
  expect tab.attribute(css(".picked-behind"), "points")
    == "3000,2700 3600,2700 4200,2700 4800,2700 5400,2950 5200,3550"
}

test "picking a line again, or a new place, puts the line away" {
  tab = open_tab("/")
  for _ in 0..2 { _ = ask_about(tab, "875A") }
  expect tab.count(css(".details, .picked-ahead")) == 0
  _ = ask_about(tab, "875A")
  expect tab.count(css(".details, .picked-ahead")) == 2
  tab.click("Go to Forte")
  expect tab.count(css(".details, .picked-ahead")) == 0
}

test "a circular line shows the day's gap, and marks her stop only after the square" {
  tab = open_tab("/?to=fort&day=sunday&side=sea")
  _ = ask_about(tab, "637C")
  expect tab.texts(css(".details small")) == ["Local, circular, about every 60 min"]
  expect tab.texts(css(".details li"))[0] == "Baluarte"
  expect tab.count(css(".details mark")) == 1 and tab.count(css(".details li:last-child mark")) == 1
}
