import json
import test_tabs { BrowserTab, css, open_tab }
import ../core/cabinet { Cabinet }
import ../core/league { League }
import ../core/samples

with test_tabs

fn delete_open_league(tab: BrowserTab) {
  for button in ["More", "Delete this league", "Delete"] { tab.click(button) }
}

fn says_deleted(tab: BrowserTab) -> Bool {
  tab.has_text(css("body"), "league was deleted in another tab")
}

fn saved_leagues(tab: BrowserTab) -> List<League> {
  json.decode<Cabinet>(tab.stored(:unsent, "leagues") else "").leagues.values()
}

test "a dialog closes, and says why, when another tab deletes its league" {
  set_time_limit(120s)
  (one, other) = (open_tab("/"), open_tab("/"))
  one.click(each("Teams", "Rules", "Withdraw"))
  delete_open_league(other)
  expect one.count(css("dialog[open]")) == 0 and says_deleted(one)
  expect saved_leagues(one) == [samples.volleyball()] and not says_deleted(other)
}

test "New league stays open, with its typing, when another tab deletes the league" {
  (one, other) = (open_tab("/"), open_tab("/"))
  one.click("New league")
  one.type("League name", "Cup")
  delete_open_league(other)
  expect one.value("League name") == "Cup" and not says_deleted(one)
}
