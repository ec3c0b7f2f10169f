import test_tabs { BrowserTab, css, open_tab, wait }
import ./views/steps { bio, both_cells, chem, enter, field, hours, net }

with test_tabs

fn is_in_pencil(tab: BrowserTab) -> Bool { tab.count(css("main.in-pencil")) == 1 }

fn says_a_result_changed(tab: BrowserTab) -> Bool {
  tab.has_text(css("body"), "An official result changed")
}

test "Undo and Redo leave Pencil, and say so, when they reach an official result" {
  set_time_limit(120s)
  uses_keys = each(false, true)
  tab = open_tab("/")
  enter(tab, bio, hours, "4-1")
  tab.click("Pencil")
  enter(tab, chem, net, "2-0")
  if uses_keys { tab.press("ctrl+z") } else { tab.click("Undo") }
  expect both_cells(tab, chem, net) + both_cells(tab, bio, hours) == ["", "", "4–1", "1–4"]
  expect is_in_pencil(tab) and not says_a_result_changed(tab)

  if uses_keys { tab.press("ctrl+z") } else { tab.click("Undo") }
  expect both_cells(tab, bio, hours) == ["", ""]
  expect not is_in_pencil(tab) and says_a_result_changed(tab)

  tab.click("Pencil")
  wait(1m)
  expect not says_a_result_changed(tab)
  if uses_keys { tab.press_in(field(chem, net), "ctrl+shift+z") } else { tab.click("Redo") }
  expect both_cells(tab, bio, hours) == ["4–1", "1–4"]
  expect not is_in_pencil(tab) and says_a_result_changed(tab)

  // The keys go on working, though the cell that had the focus went with Pencil's grid.
  tab.press("ctrl+shift+z")
  expect tab.is_visible("Pencil (1)") and not is_in_pencil(tab)
}
