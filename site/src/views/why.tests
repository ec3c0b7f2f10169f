import test_tabs { css, open_tab }
import ./steps { bio, chem, enter }

with test_tabs

test "the page opens on the most tangled tie, with a smaller table for each pass" {
  tab = open_tab("/")
  expect tab.is_visible("Why Bio Hazards is 4th")
  expect tab.is_visible("2 wins × 3 + 2 ties × 1 + 2 losses × 0 = 8 points.")
  expect tab.texts(css(".pass td.value")).join(" ") == "4 4 4 3 +2 −1 −1 3 0"
  expect tab.texts(css(".pass:nth-child(2) .team-name"))
    == ["Thesis Defense", "Bio Hazards", "Net Profits"]
  expect tab.texts(css(".pass:nth-child(2) td.game")).join("|") == "|3–0|0–1|0–3||2–0|1–0|0–2|"
  expect tab.texts(css(".tried li")) == [
    "Head-to-head points: separates them",
    "Head-to-head points: level on 3",
    "Head-to-head difference: separates them",
    "Head-to-head points: separates them",
  ]
}

test "choosing a team shows its sum, with a forfeit charged once" {
  tab = open_tab("/")
  tab.click("Explain Late Additions")
  expect tab.is_visible("Why Late Additions is 8th")
  expect tab.is_visible("1 tie × 1 + 3 losses × 0 + 1 forfeit × −1 = 0 points.")
  expect tab.count(css(".pass")) == 0
}

test "a skipped tiebreaker names two teams that haven't played" {
  tab = open_tab("/")
  enter(tab, chem, bio, "0-1")
  tab.click("Explain Chem Kickers")
  expect tab.texts(css(".tried li")) == [
    "Head-to-head points: skipped, as Chem Kickers and Late Additions haven't played",
    "Head-to-head difference: skipped, as Chem Kickers and Late Additions haven't played",
    "Fewest forfeits: separates them",
  ]
  expect tab.texts(css(".pass td.value")) == ["0", "1"]
}

test "the rope labels each split, and follows the team that's chosen" {
  tab = open_tab("/")
  expect tab.texts(css(".ends b")) == ["3", "4", "5", "6"]
  expect tab.texts(css(".rope text.followed")) == [
    "4 teams on 8 points",
    "Head-to-head points: 4",
    "Head-to-head difference: −1",
    "Head-to-head points: 3",
  ]
  tab.click("Follow Dorm Storm")
  expect tab.is_visible("Why Dorm Storm is 6th")
  expect tab.texts(css(".rope text.followed")) == ["4 teams on 8 points", "Head-to-head points: 3"]
  expect (tab.attribute(css("path.followed"), "d") else "").ends_with(" 1010 154")
}

test "a what-if tie shows the penciled game that settles it" {
  tab = open_tab("/")
  tab.click("Pencil")
  tab.click("Bio Hazards to beat Office Hours")
  tab.click("Explain Office Hours")
  expect tab.is_visible("Why Office Hours would be 3rd")
  expect tab.texts(css(".pass .source-penciled")) == ["1–0", "0–1"]
  expect tab.texts(css(".pass td.value")) == ["3", "0"]
}
