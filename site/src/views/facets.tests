import test_tabs { css }
import ../page_helpers { choose, open_college, outcomes }

with test_tabs

test "each college, major and subject shows the share of its credit that's lost" {
  tab = open_college()
  expect tab.texts(css(".choice")) == [
    "Elm 47%", "Oak 38%", "Engineering 45%", "Psychology 40%",
    "Arts 100%", "English 67%", "Mathematics 6%", "Social science 100%", "Trades 100%",
  ]
  oak = ".facet-college .choice:last-child"
  expect tab.attribute(css("{oak} .split-bar"), "aria-label")
    == "8 required, 0 elective, 0 surplus, 5 refused"
  expect (tab.attribute(css("{oak} .is-refused"), "style") else "").contains("width: 38.46")
}

test "clicking a college, a major or a subject redraws the flow" {
  tab = open_college()
  choose(tab, "Elm")
  expect outcomes(tab) == ["7", "5", "3.5", "7"]
  choose(tab, "Engineering")
  expect outcomes(tab) == ["4", "2", "3.5", "3"]
  expect tab.texts(css(".facet-college .choice")) == ["Elm 52%", "Oak 38%"]
  choose(tab, "Mathematics")
  expect outcomes(tab) == ["4", "2", "1", "0"]
  choose(tab, "Oak")
  expect tab.texts(css(".headline")) == ["1 student brought 8 credits. Nothing is lost."]
  tab.click("Stop showing only Mathematics")
  expect outcomes(tab) == ["8", "0", "0", "5"]
  tab.click("Show everyone")
  expect outcomes(tab) == ["15", "5", "3.5", "12"]
}

test "a source in the flow can be clicked, and clicked again to go back" {
  tab = open_college()
  tab.click("By subject")
  tab.click(css(".source button", text: "English"))
  expect outcomes(tab) == ["3", "0", "0", "6"]
  tab.click(css(".source button"))
  expect outcomes(tab) == ["15", "5", "3.5", "12"]
}

test "choices that nobody matches get a sentence, and can be undone" {
  tab = open_college()
  choose(tab, "Oak")
  choose(tab, "Psychology")
  expect tab.is_visible("Nobody brought any credits like these.")
  choose(tab, "Oak")
  expect outcomes(tab) == ["3", "3", "0", "4"]
}

test "the loss for each student is shared among just those in focus" {
  tab = open_college()
  choose(tab, "Elm")
  expect tab.texts(css(".summary .detail")) == [
    "That's 47% lost, or 5.25 credits a student: 7 refused, and 3.5 accepted with nowhere to go.",
  ]
}
