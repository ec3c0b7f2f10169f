import test_tabs { css, open_tab }
import ./steps { column, create_league, delete_open_league, enter, open_league, ranked }

with test_tabs

test "a new league starts level and in ink, and is the one that opens next time" {
  tab = open_tab("/")
  tab.click("Pencil")
  create_league(tab, "Dodgeball", "Zebras\n\n Ants \nMoles\n")
  expect ranked(tab) == "T1 Zebras, T1 Ants, T1 Moles"
  enter(tab, 2, 0, "1-0")
  tab.reload()
  expect ranked(tab) == "1 Moles, 2 Ants, 3 Zebras"
  open_league(tab, "Co-Rec Soccer (sample)")
  expect column(tab, "points") == "16 11 8 8 8 8 1 0"
}

test "a list with a mistake in it is kept for correcting" {
  tab = open_tab("/")
  open_league(tab, "Open Volleyball (sample)")
  create_league(tab, "Dodgeball", "Ants\nants")
  expect tab.is_visible("Check the teams. The name Ants is already in use.")
  tab.type("Teams, one on each line", "Ants\nBees")
  tab.click("Use the rules of Open Volleyball (sample)")
  tab.click("Create league")
  enter(tab, 0, 1, "FW")
  expect column(tab, "points") == "2 0"
}

test "deleting every league leaves a way to start one, and can be undone" {
  tab = open_tab("/")
  for _ in 0..2 { delete_open_league(tab) }
  expect tab.count(css(".cross")) == 0 and tab.is_visible("New league")
  tab.click("Undo")
  tab.click("Undo")
  expect column(tab, "points") == "16 11 8 8 8 8 1 0"
}

test "a tab that's left on an undone league can't delete the next one that's made" {
  one = open_tab("/")
  create_league(one, "Dodgeball", "Ants\nBees")
  other = open_tab("/")
  other.click("More")
  other.click("Delete this league")
  one.click("Undo")
  create_league(one, "Kickball", "Owls\nHawks")
  expect other.is_visible("Delete Dodgeball?")
  other.click("Delete")
  expect ranked(one) == "T1 Owls, T1 Hawks"
}
