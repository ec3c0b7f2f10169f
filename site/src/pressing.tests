import test_tabs { BrowserTab, css, open_blank_tab, open_tab }
import ./views/steps { bio, both_cells, chem, enter, field, net }

with test_tabs

fn open_on_a_phone(width: Int) -> BrowserTab {
  tab = open_blank_tab()
  tab.add_touch_screen()
  tab.resize(width, 800)
  tab.visit("/")
  tab
}

test "each button under the grid replaces what was typed, at the first tap and with no warning" {
  set_time_limit(120s)
  tab = open_on_a_phone(each(390, 360))
  for (button, cells) in [
    ("Forfeit win", "FW FL"),
    ("Forfeit loss", "FL FW"),
    ("Both forfeit", "FF FF"),
    ("Canceled", "C C"),
    ("Erase", " "),
  ] {
    for typed in ["F", "7-0"] {
      tab.type(field(bio, chem), typed)
      if typed == "F" {
        tab.press("enter")
        expect tab.has_text(css(".readout"), "Who forfeited?")
      }

      tab.tap(button)
      expect both_cells(tab, bio, chem).join(" ") == cells and tab.count(css(".toast")) == 0
      tab.tap("Undo")
      expect both_cells(tab, bio, chem) == ["2–2", "2–2"] and tab.is_disabled("Undo")
    }
  }
}

test "a click on a team enters the score that was typed, and explains that team" {
  tab = open_tab("/")
  tab.type(field(net, chem), "2-0")
  tab.click("Explain Net Profits")
  expect both_cells(tab, net, chem) == ["2–0", "0–2"] and tab.is_visible("Why Net Profits is 3rd")
}
