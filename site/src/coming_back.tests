// The card for coming back, and the choices that lead to it. app.tests has those for going there.
import test_tabs { BrowserTab, css, open_tab }
import ./city { Place }
import ./line { Day }
import ./model { PlainStop, plain_stops }
import ./page_helpers {
  by_heading, expect_answer, figures, her_stop, open_back, pick_stop, pressed, warned_of,
}
import ./reach { Question }

with test_tabs

// Each stop with its meters and its total.
fn stops(tab: BrowserTab) -> List<Text> {
  (names, notes) = (tab.texts(css(".stops strong")), tab.texts(css(".stops small")))
  List.filled_by(names.size, i => "{names[i]}: {notes[i].replace(" min in all", "")}")
}

fn expect_card_at_saude(tab: BrowserTab) {
  expect her_stop(tab) == "Saúde" and by_heading(tab) == ["Paineiras: 5110 (16) 857C (16)"]
  expect figures(tab) == ["5.0 min", "21.2 min", "16.0 min", "42.2 min"]
}

test "the switch keeps her place, walk, day and side, and coming back has no side to choose" {
  tab = open_tab("/?to=hospital&walk=450&day=sunday&side=hills")
  expect tab.texts(css(".trip [aria-pressed=true]")) == ["Going there"]
    and tab.is_visible("To the sea")
  going_there = tab.screen()
  tab.click("Coming back")
  tab.reload()
  expect tab.texts(css(".trip [aria-pressed=true]")) == ["Coming back"]
  expect her_stop(tab) == "Ouvidor" and not tab.is_visible("To the sea")
  tab.click("Going there")
  expect tab.screen() == going_there
}

test "she's sent to the stop with the lowest total, though another is nearer" {
  tab = open_back("hospital", "sunday", 450)
  expect stops(tab) == ["Ouvidor: 407 m, 20.0", "Saúde: 363 m, 42.2"]
  expect tab.is_visible("From Santa Casa back to Praça do Relógio on Sundays")
  expect tab.texts(css(".her-stop")) == ["Walk 407 m to Ouvidor, about 6 min, and wait there."]
  expect by_heading(tab) == [
    "Matriz: 5110 (8) 637A (8) 673C (8) 7103 (8) 857C (8) Any 875 (A 8, C 10)",
    "Bosque: 5118 (12)",
  ]

  expect tab.has_text(css(".caution"), "Only the heading shown will do.")
  expect tab.texts(css(".figures dt")) == ["Walk", "Average wait", "Average ride", "To the square"]
  expect figures(tab) == ["6.0 min", "5.5 min", "8.5 min", "20.0 min"]
  expect tab.count(css(".lookalikes, .tip")) == 0
}

test "a stop with just one bus has her wait for that one" {
  tab = open_tab("/?to=observatory&day=saturday&walk=500&trip=back&stop=quartel")
  expect tab.texts(css(".her-card h2")) == ["Wait for this one"]
  expect tab.texts(css(".her-stop")) == ["Walk 467 m to Quartel, about 7 min, and wait there."]
  expect by_heading(tab) == ["Saudade: 5101 (11)"] and warned_of(tab) == []
  expect figures(tab) == ["7.0 min", "30.0 min", "11.0 min", "48.0 min"]
}

test "the address keeps her pick, and the switch drops it" {
  tab = open_back("hospital", "sunday", 450)
  pick_stop(tab, "Saúde")
  expect_card_at_saude(tab)
  expect_card_at_saude(open_tab(tab.address()))
  tab.click("Going there")
  expect not tab.address().contains("saude")
  tab.click("Coming back")
  expect her_stop(tab) == "Ouvidor"
}

test "a new place drops her pick, but choosing again what's already chosen doesn't" {
  tab = open_back("hospital", "weekday", 950)
  pick_stop(tab, "Saúde")
  tab.click("Coming back")
  tab.type("Where from?", "Santa Casa (hospital)")
  expect her_stop(tab) == "Saúde"
  tab.type("Where from?", "Praia Grande (beach)")
  expect her_stop(tab) == "Paineiras" and stops(tab).has("Saúde: 946 m, 32.9")
}

test "the look-alikes are those that pass her stop, stopping or not" {
  tab = open_back("beach", "weekday", 500)
  expect stops(tab) == ["Orla: 332 m, 30.9", "Coqueiros: 454 m, 32.1"]
  expect by_heading(tab) == ["Paineiras: 875X (9) 875A (16)", "Coqueiros: 875P (20)"]
  expect figures(tab) == ["5.0 min", "10.6 min", "15.3 min", "30.9 min"]
  expect warned_of(tab) == ["857P", "857X", "875C"]
}

test "while her pick isn't on the list, she gets the best stop" {
  tab = open_back("beach", "weekday", 500)
  pick_stop(tab, "Coqueiros")
  tab.type("How far will you walk?", "400")
  expect her_stop(tab) == "Orla"
  tab.click("Saturday")
  tab.type("How far will you walk?", "1000")
  expect her_stop(tab) == "Coqueiros" and not stops(tab)[0].starts_with("Coqueiros")
  tab.visit("/?trip=back&day=weekday&stop={each("relogio", "moon")}")
  expect her_stop(tab) == "Orla"
}

test "a long walk to a busier stop can be the quickest" {
  tab = open_back("beach", "weekday", 950)
  expect stops(tab) == [
    "Paineiras: 923 m, 28.9",
    "Orla: 332 m, 30.9",
    "Coqueiros: 454 m, 32.1",
    "Saúde: 946 m, 32.9",
  ]
  expect by_heading(tab) == ["Ouvidor: Any 857 (X 7, C 12) 5110 (12) 637A (12) 875A (12) 875C (15)"]
  expect warned_of(tab) == ["875M", "875X"]
}

test "where a circular line begins, it can be on the card under both headings" {
  tab = open_back("fort", "sunday", 500)
  expect stops(tab) == ["Baluarte: 320 m, 42.0"]
  expect by_heading(tab) == ["Cais: 637C (20) 857P (32)", "Orla: 7103 (20) 637C (34)"]
  expect figures(tab) == ["5.0 min", "11.5 min", "25.5 min", "42.0 min"]
}

test "buses that would raise the total by a shade stay off the card" {
  tab = open_back("samba_school", "weekday", 450)
  expect stops(tab) == ["Ladeira: 439 m, 18.0", "Cruzeiro: 351 m, 24.2", "Olaria: 432 m, 25.3"]
  expect by_heading(tab)
    == ["Santana: Any 407 (X 5, M 8) 209A (8) 7013 (8) 857P (8) 290P (10) 9012 (10)"]
}

test "if no stop has a card, she's offered the shortest walk that would do" {
  tab = open_back("hospital", "sunday", 350)
  expect tab.is_visible("No stop within your walk will do")
  expect stops(tab) == [] and by_heading(tab) == [] and figures(tab) == []
  expect tab.texts(css(".tip p")) == ["On Sundays, no bus back stops within 350 m of Santa Casa."]
  tab.click("Walk up to 400 m")
  expect_card_at_saude(tab)
}

test "a longer walk that she takes coming back puts her on the quicker side going there" {
  tab = open_tab("/?to=beach&day=weekday&walk=100&side=hills&trip=back")
  tab.click("Walk up to 350 m")
  expect her_stop(tab) == "Orla" and figures(tab).last() == "30.9 min"
  tab.click("Going there")
  expect pressed(tab) == ["Weekday", "To the sea"] and figures(tab).last() == "30.9 min"
  expect tab.texts(css(".exit .sign")) == ["875X", "875A", "875P"]
}

test "she's told when the whole way back is within her walk" {
  tab = open_back("theater", "weekday", 900)
  expect tab.count(css(".tip")) == 0
  tab.type("How far will you walk?", "950")
  expect tab.texts(css(".tip p"))
    == ["The square is only 924 m away. You could walk there in 13 min."]
}

test "the copy gives the stop, the walk and the headings" {
  tab = open_back("fort", "sunday", 500)
  tab.click("Copy")
  expect tab.copied() == """
    From Forte back to Praça do Relógio on Sundays
    Walk 320 m to Baluarte, and take the first of these:
    637C, 857P: heading for Cais.
    7103, 637C: heading for Orla.
    Only the heading shown will do. A bus’s heading is the next stop on its route.
    """
  tab.type("How far will you walk?", "300")
  expect not tab.is_visible("Copy")
}

test "coming back, nothing says that she's waiting at the square" {
  phrases: List<Text> = [
    "You’re at Praça", "stop here", "at the square", "of the avenue", "from Praça do Relógio",
    "the door", "Where to?", "Go to", "Get off",
  ]

  tab = open_tab("/?day=weekday")
  tab.click(css(".tile", text: "875X"))
  expect phrases.all(phrase => tab.screen().contains(phrase))
  tab.click("Coming back")
  tab.type("How far will you walk?", each("100", "500"))
  expect phrases.filter(phrase => tab.screen().contains(phrase)) == []
}

fn expect_way_back(tab: BrowserTab, question: Question, expected: PlainStop) {
  expect her_stop(tab) == expected.stop.label
  expect tab.has_text(css(".her-stop"), "Walk {expected.meters} m to")
  expect_answer(tab, question, expected.answer, back: expected)
}

test "for each place, the best stop and the worst agree with a plain model" {
  set_time_limit(120s)
  tab = open_tab("/?trip=back")
  for i, place in Place.all {
    (day, walk_limit) = (Day.all[i % 3], [400, 500, 700, 1000][i % 4])
    tab.click("Come back from {place.label}")
    tab.click(day.label)
    tab.type("How far will you walk?", "{walk_limit}")

    question = Question { place, walk_limit, day }
    expected = plain_stops(question)
    expect tab.texts(css(".stops strong")) == expected.map(it => Text(it.stop.label))
    expect_way_back(tab, question, expected[0])
    worst = expected[expected.size - 1]
    pick_stop(tab, worst.stop.label)
    expect_way_back(tab, question, worst)
  }
}

test "the longest lists of stops fit a small phone, and so does the wait at one" {
  tab = open_back(each("library", "theater"), "weekday", 1000)
  tab.resize(340, 700)
  expect tab.bounding_boxes(css(".figures dd")).all(figure => figure.height < 35.0)
  tab.click(css(".tile", text: "5110"))
  expect not tab.overflows_horizontally(css("html"))
  tab.click("Try it at the stop")
  expect not tab.overflows_horizontally(css("dialog"))
  tab.click("Flag it down")
  expect not tab.overflows_horizontally(css("dialog"))
}

test "pressing things at random on the way back breaks nothing" {
  set_time_limit(120s)
  open_back("beach", "weekday", 950).run_random_steps(100)
}
