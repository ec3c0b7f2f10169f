import test_tabs { css, open_tab }
import ./steps { add_team, column, open_league, ranked, remove_team }

with test_tabs

test "renaming a tied team and moving its row leaves it tied, with its own results" {
  tab = open_tab("/")
  open_league(tab, "Open Volleyball (sample)")
  tab.click("Teams")
  tab.type("Name of Setting Ducks", "Aardvarks")
  tab.press("enter")
  tab.press_in(css(".roster li:nth-child(5) > button:first-child"), "space")
  for _ in 0..4 { tab.press("up") }
  tab.press("space")
  tab.click("Done")
  expect ranked(tab) == "1 Block, T2 Aardvarks, T2 Dig, T2 Net, 5 Spike, 6 Served"
  expect tab.texts(css(".cross tbody tr:first-child > *"))
    == ["Aardvarks", "", "0–2", "2–1", "1–2", "2–0", "2–0"]
}

test "two teams can't have the same name" {
  tab = open_tab("/")
  tab.click("Teams")
  tab.type("Name of Dorm Storm", "net profits")
  tab.press("enter")
  expect tab.is_visible("Dorm Storm wasn't renamed. The name Net Profits is already in use.")
  expect tab.value("Name of Dorm Storm") == "Dorm Storm"
  tab.type("New team", "BIO HAZARDS")
  tab.click("Add team")
  expect tab.is_visible("The name Bio Hazards is already in use.")
}

test "Done keeps what was typed last" {
  tab = open_tab("/")
  tab.click("Teams")
  tab.type("New team", "Walk Ons")
  tab.type("League name", "Spring Soccer")
  tab.click("Done")
  expect ranked(tab).ends_with("7 Chem, 8 Walk, 9 Late")
  expect tab.texts(css(".league")) == ["Spring Soccer"]
}

test "removing a team asks first, and takes its games with it" {
  tab = open_tab("/")
  tab.click("Teams")
  tab.click("Remove Late Additions")
  tab.click("Cancel")
  tab.click("Remove Late Additions")
  tab.click("Remove")
  tab.click("Done")
  expect column(tab, "points") == "13 8 8 7 5 5 1"
}

test "the grid's cursor doesn't stay on a team that has been removed" {
  tab = open_tab("/")
  tab.click("Late Additions against Net Profits")
  expect not tab.is_disabled("Canceled")
  remove_team(tab, "Late Additions")
  expect tab.has_text(css(".readout"), "Pick a cell") and tab.is_disabled("Canceled")
}

test "a question about a team that has gone can't remove the next team that joins" {
  (one, other) = (open_tab("/"), open_tab("/"))
  for tab in [other, one] {
    tab.click("Teams")
    tab.click("Remove Late Additions")
  }

  one.click("Remove")
  one.type("New team", "Walk Ons")
  one.click("Done")
  expect other.is_visible("Remove Late Additions?")
  other.click("Remove")
  expect ranked(one).ends_with("8 Walk")
}

test "nor can a question about a team that was undone" {
  (one, other) = (open_tab("/"), open_tab("/"))
  add_team(one, "Stand Ins")
  other.click("Teams")
  other.click("Remove Stand Ins")
  one.click("Undo")
  add_team(one, "Walk Ons")
  expect other.is_visible("Remove Stand Ins?")
  other.click("Remove")
  expect ranked(one).ends_with("8 Walk, 9 Late")
}

test "a stray click outside doesn't lose a name that's being typed" {
  tab = open_tab("/")
  tab.click("Teams")
  tab.type("New team", "Walk Ons")
  tab.point_at(css(".roster"), -20.0, 20.0)
  tab.pointer_down()
  tab.pointer_up()
  expect tab.is_visible("New team") and tab.value("New team") == "Walk Ons"
}
