import test_tabs { css, open_tab }
import ./steps { bio, both_cells, chem, dorm, enter, field, goal, hours, late, thesis, withdraw }

with test_tabs

test "one press is one step back or forward, wherever the focus is" {
  set_time_limit(120s)
  tab = open_tab("/")
  withdraw(tab, "Late Additions", :void_all)
  tab.click(each("Official", "Pencil"))
  for score in ["1-0", "2-0", "3-0"] { enter(tab, dorm, goal, score) }

  cells = [field(bio, chem), field(bio, hours), field(dorm, goal), field(late, thesis)]
  for target in cells[..] + ["Teams", "Explain Bio Hazards"] {
    for (keys, score) in [("z", "2–0"), ("z", "1–0"), ("shift+z", "2–0"), ("shift+z", "3–0")] {
      tab.press_in(target, "ctrl+{keys}")
      expect (target, both_cells(tab, dorm, goal)[0]) == (target, score)
    }
  }
}
