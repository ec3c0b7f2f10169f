import test_tabs { css, open_tab }
import ./steps { bio, both_cells, chem, column, dorm, enter, field, goal, hours, ranked }

with test_tabs

test "a penciled win moves a team in the what-if standings, and nowhere else" {
  tab = open_tab("/")
  official = tab.texts(css(".standings td"))
  tab.click("Pencil")
  enter(tab, dorm, goal, "5-0")
  expect tab.is_visible("What-if standings")
  expect both_cells(tab, dorm, goal) == ["5–0", "0–5"]
  expect ranked(tab) == "1 Goal, 2 Dorm, 3 Office, 4 Thesis, 5 Bio, 6 Net, 7 Chem, 8 Late"
  expect tab.texts(css(".movement")) == ["▲4", "▼1", "▼1", "▼1", "▼1"]

  tab.click("Official")
  expect tab.texts(css(".standings td")) == official
  tab.reload()
  expect tab.texts(css(".standings td")) == official
  expect both_cells(tab, dorm, goal) == ["", ""]
  expect tab.is_visible("Pencil (1)") and tab.is_visible("4 games left to play")
}

test "picking every winner shows who would reach the playoffs" {
  tab = open_tab("/")
  tab.click("Pencil")
  tab.click("Office Hours to beat Bio Hazards")
  tab.click("Net Profits to beat Chem Kickers")
  tab.click("Dorm Storm and Goal Diggers to tie")
  tab.click("Late Additions to beat Thesis Defense")
  expect ranked(tab) == "1 Goal, 2 Office, 3 Net, 4 Dorm, 5 Thesis, 6 Bio, 7 Late, 8 Chem"
  expect column(tab, "points") == "17 14 11 9 8 8 3 1"
  expect tab.texts(css(".outlook"))[3..5] == ["Would be in", "Would be out"]

  tab.click("Office Hours to beat Bio Hazards")
  expect both_cells(tab, bio, hours) == ["", ""] and tab.is_visible("Pencil (3)")
  tab.click("Erase all pencil")
  expect column(tab, "points") == "16 11 8 8 8 8 1 0"
}

test "a pencil can't change or erase an official result" {
  tab = open_tab("/")
  tab.click("Pencil")
  tab.press_in(field(bio, chem), "delete")
  expect both_cells(tab, bio, chem) == ["2–2", "2–2"]
  expect tab.has_text(css(".readout"), "That's official") and tab.is_disabled("Canceled")
}

test "a score that's left unfinished in pencil stays in pencil" {
  tab = open_tab("/")
  tab.click("Pencil")
  tab.type(field(dorm, goal), "5-0")
  tab.click("Official")
  expect both_cells(tab, dorm, goal) == ["", ""] and tab.is_visible("Pencil (1)")
}

test "the real result replaces the penciled one" {
  tab = open_tab("/")
  tab.click("Pencil")
  enter(tab, dorm, goal, "5-0")
  tab.click("Official")
  enter(tab, goal, dorm, "1-0")
  tab.click("Pencil")
  expect both_cells(tab, dorm, goal) == ["0–1", "1–0"]
  expect column(tab, "points") == "19 11 8 8 8 8 1 0"
}
