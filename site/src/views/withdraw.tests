import test_tabs { css, open_tab }
import ./steps {
  add_team, both_cells, choose_to_withdraw, column, field, late, open_on_a_laptop, ranked, thesis,
  withdraw,
}

with test_tabs

test "each kind of withdrawal is previewed, and canceling changes nothing" {
  tab = open_tab("/")
  choose_to_withdraw(tab, "Late Additions")
  expect tab.texts(css(".preview td.points"))
    == ["16 → 13", "11 → 8", "8", "8 → 7", "8 → 5", "8 → 5", "1"]
  expect tab.texts(css(".preview td.rank")) == ["1", "2", "3", "6 → 4", "4 → 5", "5 → 6", "7"]
  expect tab.texts(css(".preview .movement")) == ["▲2", "▼1", "▼1"]
  expect tab.texts(css(".news"))
    == ["Dorm Storm would move into a playoff spot. Bio Hazards would drop below the playoff line."]

  tab.click("Forfeit the rest")
  expect tab.texts(css(".preview td.points")) == ["16", "11", "8 → 11", "8", "8", "8", "1"]
  expect tab.is_visible("None of these teams would cross the playoff line.")

  tab.click("Cancel")
  expect column(tab, "points") == "16 11 8 8 8 8 1 0" and tab.is_disabled("Undo")
}

test "a withdrawal does what its preview showed, and reinstating reverses it" {
  tab = open_tab("/")
  withdraw(tab, "Late Additions", :void_all)
  expect ranked(tab) == "1 Goal, 2 Office, 3 Thesis, 4 Dorm, 5 Bio, 6 Net, 7 Chem"
  expect column(tab, "points") == "13 8 8 7 5 5 1"
  expect tab.count(css(".cross .source-voided")) == 14

  tab.reload()
  tab.click("Reinstate Late Additions")
  expect column(tab, "points") == "16 11 8 8 8 8 1 0"
}

test "a withdrawn team's games show its forfeits, and can't be changed" {
  tab = open_tab("/")
  withdraw(tab, "Late Additions", :forfeit_the_rest)
  tab.press_in(field(thesis, late), "delete")
  expect both_cells(tab, thesis, late) == ["FW", "FL"]
  expect tab.has_text(css(".readout"), "Late Additions has withdrawn")
  expect tab.is_visible("3 games left to play")
}

test "two teams that forfeit the rest both forfeit their game, and a newcomer beats each" {
  tab = open_on_a_laptop()
  for name in ["Late Additions", "Thesis Defense"] { withdraw(tab, name, :forfeit_the_rest) }
  expect both_cells(tab, late, thesis) == ["FF", "FF"]

  add_team(tab, "Walk Ons")
  walk_ons = 8
  expect both_cells(tab, walk_ons, late) + both_cells(tab, walk_ons, thesis)
    == ["FW", "FL", "FW", "FL"]
  expect tab.texts(css(".standings .team-name"))[5] == "Walk Ons"
  expect ["rank", "points", "games"].map(it => tab.texts(css(".standings td.{it}"))[5])
    == ["6", "6", "2"]
  expect tab.is_visible("9 games left to play")
}
