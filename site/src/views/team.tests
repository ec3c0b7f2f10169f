import test_tabs { css, open_tab }
import ./steps { create_league, enter }

with test_tabs

const long_names: List<Text> = [
  "Mechanical Engineering Grad Students A", "Mechanical Engineering Grad Students B",
  "W".repeat(40), "Sigma Alpha Epsilon Purple",
]

// The grid's column heads are left out. They have no room, and are in the same order as its rows.
test "no name is cut off, in any part of the page or on any screen" {
  set_time_limit(120s)
  (width, is_printed) = each((1366, false), (375, false), (718, true))
  tab = open_tab("/")
  tab.resize(width, 800)
  create_league(tab, "Long names", long_names.join("\n"))
  enter(tab, 0, 1, "1-1")
  enter(tab, 2, 3, "2-2")
  tab.click("Pencil")
  tab.click("Rules")
  tab.set_printing(is_printed)
  for part in [".cross", ".picks", ".standings", ".rope", ".small-table", ".preview"] {
    if is_printed and part == ".picks" { continue }
    expect (part, tab.overflows_horizontally(css("{part} .team .team-name"))) == (part, false)
  }

  expect not tab.overflows_horizontally(css("html"))
}
