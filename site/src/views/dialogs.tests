import json
import test_tabs { BrowserTab, css, open_tab }
import ../core/cabinet { Cabinet }
import ../core/league { League }
import ../core/samples
import ./steps { click_all, create_league, delete_open_league, open_league, says }

with test_tabs

fn says_deleted(tab: BrowserTab) -> Bool { says(tab, "league was deleted in another tab") }

fn saved_leagues(tab: BrowserTab) -> List<League> {
  json.decode<Cabinet>(tab.stored(:unsent, "leagues") else "").leagues.values()
}

test "a dialog closes, and says why, when another tab deletes its league" {
  set_time_limit(120s)
  (one, other) = (open_tab("/"), open_tab("/"))
  one.click(each("Teams", "Rules", "Withdraw"))
  delete_open_league(other)
  expect one.count(css("dialog[open]")) == 0 and says_deleted(one)
  expect saved_leagues(one) == [samples.volleyball()] and not says_deleted(other)
}

test "New league stays open, with its typing, when another tab deletes the league" {
  (one, other) = (open_tab("/"), open_tab("/"))
  one.click("New league")
  one.type("League name", "Cup")
  delete_open_league(other)
  expect one.value("League name") == "Cup" and not says_deleted(one)
}

// Each way to have a dialog open that changes a league.
const ways_in: List<List<Text>> = [["Teams"], ["Rules"], ["Withdraw"], ["Teams", "Remove Bees"]]

test "no dialog that changes a league outlives it, or comes back with it" {
  set_time_limit(120s)
  (buttons, is_undone) = (ways_in[each(0..ways_in.size)], each(false, true))
  other = open_tab("/")
  create_league(other, "Dodgeball", "Ants\nBees")
  one = open_tab("/")
  click_all(one, buttons)
  if is_undone { other.click("Undo") } else { delete_open_league(other) }
  expect one.count(css("dialog[open]")) == 0 and says_deleted(one)

  other.click(if is_undone { "Redo" } else { "Undo" })
  expect one.texts(css(".league")) == ["Dodgeball"] and one.count(css("dialog[open]")) == 0
}

test "a dialog stays when some other league is deleted" {
  (one, other) = (open_tab("/"), open_tab("/"))
  one.click("Teams")
  open_league(other, "Open Volleyball (sample)")
  delete_open_league(other)
  expect one.is_visible("League and teams") and not says_deleted(one)
}

test "a name that was being typed for a deleted league reaches no other" {
  (one, other) = (open_tab("/"), open_tab("/"))
  one.click("Teams")
  one.type(each("League name", "Name of Bio Hazards"), "Renamed")
  delete_open_league(other)
  expect says_deleted(one) and saved_leagues(one) == [samples.volleyball()]
}

test "a league that turns unreadable closes its dialog, and isn't called deleted" {
  tab = open_tab("/")
  tab.click("Teams")
  damaged = json.encode(cabinet.with_samples()).replace("4,5,6,7]", "4,5,6,6]")
  tab.store(:unsent, "leagues", damaged)
  expect tab.count(css("dialog[open]")) == 0 and not says_deleted(tab)
  expect tab.has_text(css(".alert"), "One league couldn't be read")
}
