import test_tabs { BrowserTab, css, open_tab, wait }
import ./views/steps {
  add_team, bio, both_cells, chem, click_all, delete_open_league, dorm, enter, field, goal, hours,
  net, open_league, ranked, remove_team, says, withdraw,
}

with test_tabs

test "Undo and Redo work from a cell, and a repeated entry is one step" {
  tab = open_tab("/")
  enter(tab, bio, chem, "9-0")
  enter(tab, chem, bio, "0-9")
  tab.press("ctrl+z")
  expect both_cells(tab, bio, chem) == ["2–2", "2–2"] and tab.is_disabled("Undo")
  tab.press("ctrl+shift+z")
  expect both_cells(tab, bio, chem) == ["9–0", "0–9"] and tab.is_disabled("Redo")
}

test "Undo goes to the league that it changes" {
  tab = open_tab("/")
  enter(tab, bio, chem, "9-0")
  open_league(tab, "Open Volleyball (sample)")
  tab.click("Undo")
  expect tab.texts(css(".league")) == ["Co-Rec Soccer (sample)"]
  expect both_cells(tab, bio, chem) == ["2–2", "2–2"]
}

test "Undo can't erase what another tab has saved" {
  (one, other) = (open_tab("/"), open_tab("/"))
  enter(one, bio, chem, "9-0")
  expect not one.is_disabled("Undo")
  enter(other, bio, dorm, "8-0")
  expect one.is_disabled("Undo")
}

test "Ctrl+Z can't switch leagues under an open dialog" {
  tab = open_tab("/")
  enter(tab, bio, chem, "9-0")
  open_league(tab, "Open Volleyball (sample)")
  tab.click(each("Rules", "Withdraw"))
  tab.press_in("Cancel", "ctrl+z")
  tab.click("Cancel")
  expect tab.texts(css(".league")) == ["Open Volleyball (sample)"]
}

test "undoing a pencil mark from a locked cell leaves the official score before it" {
  tab = open_tab("/")
  enter(tab, bio, chem, "9-0")
  tab.click("Pencil")
  enter(tab, dorm, goal, "1-0")
  tab.press_in(field(bio, chem), "ctrl+z")
  expect both_cells(tab, bio, chem) + both_cells(tab, dorm, goal) == ["9–0", "0–9", "", ""]
}

fn is_in_pencil(tab: BrowserTab) -> Bool { tab.count(css("main.in-pencil")) == 1 }

fn says_a_result_changed(tab: BrowserTab) -> Bool { says(tab, "An official result changed") }

test "Undo and Redo leave Pencil, and say so, when they reach an official result" {
  set_time_limit(120s)
  uses_keys = each(false, true)
  tab = open_tab("/")
  enter(tab, bio, hours, "4-1")
  tab.click("Pencil")
  enter(tab, chem, net, "2-0")
  if uses_keys { tab.press("ctrl+z") } else { tab.click("Undo") }
  expect both_cells(tab, chem, net) + both_cells(tab, bio, hours) == ["", "", "4–1", "1–4"]
  expect is_in_pencil(tab) and not says_a_result_changed(tab)

  if uses_keys { tab.press("ctrl+z") } else { tab.click("Undo") }
  expect both_cells(tab, bio, hours) == ["", ""]
  expect not is_in_pencil(tab) and says_a_result_changed(tab)

  tab.click("Pencil")
  wait(1m)
  expect not says_a_result_changed(tab)
  if uses_keys { tab.press_in(field(chem, net), "ctrl+shift+z") } else { tab.click("Redo") }
  expect both_cells(tab, bio, hours) == ["4–1", "1–4"]
  expect not is_in_pencil(tab) and says_a_result_changed(tab)

  // The keys go on working, though the cell that had the focus went with Pencil's grid.
  tab.press("ctrl+shift+z")
  expect tab.is_visible("Pencil (1)") and not is_in_pencil(tab)
}

test "Undo stays in Pencil when it takes back a pencil mark in another league" {
  tab = open_tab("/")
  tab.click("Pencil")
  enter(tab, net, chem, "2-0")
  open_league(tab, "Open Volleyball (sample)")
  expect not is_in_pencil(tab)
  click_all(tab, ["Pencil", "Undo"])
  expect tab.texts(css(".league")) == ["Co-Rec Soccer (sample)"]
  expect is_in_pencil(tab) and both_cells(tab, net, chem) == ["", ""]

  enter(tab, net, chem, "3-0")
  expect tab.texts(css(".cross .source-penciled")) == ["0–3", "3–0"]
  tab.click("Official")
  expect ranked(tab).contains("5 Net") and steps.column(tab, "points") == "16 11 8 8 8 8 1 0"
  expect tab.is_visible("4 games left to play")
}

test "Undo leaves Pencil, and says so, when it takes back another league's official result" {
  tab = open_tab("/")
  enter(tab, net, chem, "2-0")
  open_league(tab, "Open Volleyball (sample)")
  click_all(tab, ["Pencil", "Undo"])
  expect tab.texts(css(".league")) == ["Co-Rec Soccer (sample)"]
  expect not is_in_pencil(tab) and says_a_result_changed(tab)
}

table Edit       | changes_a_result: Bool {
  correction     | true
  erasure        | true
  new_score      | true
  voiding        | true
  forfeiting     | true
  team_removed   | true
  league_deleted | true
  pencil_mark    | false
  team_added     | false
  new_rules      | false
  league_added   | false
}

fn make(tab: BrowserTab, change: Edit) {
  match change {
    :correction => enter(tab, bio, chem, "3-3")
    :erasure => tab.press_in(field(bio, chem), "delete")
    :new_score => enter(tab, bio, hours, "4-1")
    :voiding => withdraw(tab, "Late Additions", :void_all)
    :forfeiting => withdraw(tab, "Late Additions", :forfeit_the_rest)
    :team_removed => remove_team(tab, "Late Additions")
    :league_deleted => delete_open_league(tab)
    :pencil_mark => click_all(tab, ["Pencil", "Office Hours to beat Bio Hazards"])
    :team_added => add_team(tab, "Walk Ons")
    :new_rules => click_all(tab, ["Rules", "Remove Head-to-head points", "Save rules"])
    :league_added => steps.create_league(tab, "Hoops", "Ants\nBees")
  }
}

test "whatever is undone or redone, from any league, Pencil is left just if a result changes" {
  set_time_limit(120s)
  (change, is_elsewhere) = (each(Edit.all), each(false, true))
  tab = open_tab("/")
  make(tab, change)
  for button in ["Undo", "Redo"] {
    if is_elsewhere { open_league(tab, "Open Volleyball (sample)") }
    tab.click(css("[role=tab]:last-of-type"))
    wait(1m)
    expect is_in_pencil(tab) and not says_a_result_changed(tab)
    tab.click(button)
    expect (button, is_in_pencil(tab)) == (button, not change.changes_a_result)
    expect (button, says_a_result_changed(tab)) == (button, change.changes_a_result)
  }
}

test "Undo says nothing of Pencil while Official is showing" {
  tab = open_tab("/")
  enter(tab, bio, hours, "4-1")
  tab.click("Undo")
  expect both_cells(tab, bio, hours) == ["", ""] and not says_a_result_changed(tab)
}
