import test_tabs { css, open_tab }
import ./views/steps { both_cells, chem, field, look_away, net, type_on }

with test_tabs

test "a half-typed score waits while another tab is showing, and can be finished" {
  (begun, rest) = each(("52-4", "8"), ("52-", "48"))
  (tab, other) = (open_tab("/"), open_tab("/"))
  tab.type(field(net, chem), begun)
  look_away(tab, field(net, chem), () => {
    expect both_cells(other, net, chem) == ["", ""] and other.is_visible("4 games left to play")
  })

  expect tab.count(css(".toast")) == 0
  type_on(tab, rest)
  tab.press("enter")
  expect both_cells(tab, net, chem) == ["52–48", "48–52"]
  tab.click("Undo")
  expect both_cells(tab, net, chem) == ["", ""] and tab.is_disabled("Undo")
}
