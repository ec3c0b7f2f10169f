import test_tabs { css, open_tab }
import ./steps { bio, both_cells, chem, dorm, enter, field, goal, open_league, ranked }

with test_tabs

test "a finished league shows its unbreakable tie as one" {
  tab = open_tab("/")
  open_league(tab, "Open Volleyball (sample)")
  expect ranked(tab) == "1 Block, T2 Dig, T2 Net, T2 Setting, 5 Spike, 6 Served"
  expect tab.texts(css(".cutoff")) == ["3 teams tied for 1 playoff spot"]
  expect tab.count(css(".outlook", text: "Tied for a spot")) == 3
  expect tab.is_visible("Why Dig Deeper is tied for 2nd")
  expect tab.texts(css(".tried li")) == [
    "Head-to-head points: level on 2",
    "Head-to-head difference: level on 0",
    "Fewest forfeits: level on 0",
    "Overall difference: level on +2",
    "Most scored: level on 7",
  ]
}

test "Undo and Redo work from a cell, and a repeated entry is one step" {
  tab = open_tab("/")
  enter(tab, bio, chem, "9-0")
  enter(tab, chem, bio, "0-9")
  tab.press("ctrl+z")
  expect both_cells(tab, bio, chem) == ["2–2", "2–2"] and tab.is_disabled("Undo")
  tab.press("ctrl+shift+z")
  expect both_cells(tab, bio, chem) == ["9–0", "0–9"] and tab.is_disabled("Redo")
}

test "Undo goes to the league that it changes" {
  tab = open_tab("/")
  enter(tab, bio, chem, "9-0")
  open_league(tab, "Open Volleyball (sample)")
  tab.click("Undo")
  expect tab.texts(css(".league")) == ["Co-Rec Soccer (sample)"]
  expect both_cells(tab, bio, chem) == ["2–2", "2–2"]
}

test "Undo can't erase what another tab has saved" {
  (one, other) = (open_tab("/"), open_tab("/"))
  enter(one, bio, chem, "9-0")
  expect not one.is_disabled("Undo")
  enter(other, bio, dorm, "8-0")
  expect one.is_disabled("Undo")
}

test "Ctrl+Z can't switch leagues under an open dialog" {
  tab = open_tab("/")
  enter(tab, bio, chem, "9-0")
  open_league(tab, "Open Volleyball (sample)")
  tab.click(each("Rules", "Withdraw"))
  tab.press_in("Cancel", "ctrl+z")
  tab.click("Cancel")
  expect tab.texts(css(".league")) == ["Open Volleyball (sample)"]
}

test "undoing a pencil mark from a locked cell leaves the official score before it" {
  tab = open_tab("/")
  enter(tab, bio, chem, "9-0")
  tab.click("Pencil")
  enter(tab, dorm, goal, "1-0")
  tab.press_in(field(bio, chem), "ctrl+z")
  expect both_cells(tab, bio, chem) + both_cells(tab, dorm, goal) == ["9–0", "0–9", "", ""]
}
