// Steps that the page tests share. They work on whichever league is open.
import json
import test_tabs { BrowserTab, TabStorageArea, css, open_blank_tab, open_tab, role }
import ../core/cabinet { Cabinet }
import ../core/fixtures { league_of }
import ../core/league { League }
import ../core/names { Name }
import ../core/season { Season, Withdrawal }

// A step knows a team by its id, which counts from 0 as teams join. These are the soccer sample's.
pub const bio = 0
pub const chem = 1
pub const dorm = 2
pub const goal = 3
pub const late = 4
pub const net = 5
pub const hours = 6
pub const thesis = 7

pub fn click_all(tab: BrowserTab, buttons: [Str]) {
  for button in buttons { tab.click(button) }
}

pub fn field(row: Int, column: Int) -> Text { css("#cell-{row}-{column}") }

pub fn enter(tab: BrowserTab, row: Int, column: Int, text: Str) {
  tab.type(field(row, column), text)
  tab.press("enter")
}

// Goes to another tab or window, and back. `hide` alone doesn't send the events that Chromium does
// to the field that has the focus, which it keeps.
pub fn look_away(tab: BrowserTab, focused: Str, meanwhile: fn()) {
  tab.fire_event(focused, "change")
  tab.fire_event(focused, "blur")
  tab.hide()
  meanwhile()
  tab.show()
}

// Presses each key wherever the focus is, so it adds to what's been typed.
pub fn type_on(tab: BrowserTab, keys: Str) {
  for key in keys.chars { tab.press("{key}") }
}

pub fn says(tab: BrowserTab, words: Str) -> Bool { tab.has_text(css("body"), words) }

// What a game's two cells show.
pub fn both_cells(tab: BrowserTab, row: Int, column: Int) -> List<Text> {
  tab.texts(css("#shown-{row}-{column}")) + tab.texts(css("#shown-{column}-{row}"))
}

pub fn column(tab: BrowserTab, name: Str) -> Text {
  tab.texts(css(".standings td.{name}")).join(" ")
}

// Each team's rank in the standings, and the first word of its name.
pub fn ranked(tab: BrowserTab) -> Text {
  ranks = tab.texts(css(".standings td.rank"))
  names = tab.texts(css(".standings .team-name"))
  List.filled_by(ranks.size, at => "{ranks[at]} {names[at].cut(' ').0}").join(", ")
}

pub fn open_league(tab: BrowserTab, item: Str) {
  tab.click(css(".league"))
  tab.click(role(:menuitemradio, item))
}

pub fn create_league(tab: BrowserTab, title: Str, teams: Str) {
  tab.click("New league")
  tab.type("League name", title)
  tab.type("Teams, one on each line", teams)
  tab.click("Create league")
}

pub fn delete_open_league(tab: BrowserTab) {
  click_all(tab, ["More", "Delete this league", "Delete"])
}

pub fn add_team(tab: BrowserTab, name: Str) {
  tab.click("Teams")
  tab.type("New team", name)
  tab.click("Done")
}

pub fn remove_team(tab: BrowserTab, name: Str) {
  click_all(tab, ["Teams", "Remove {name}", "Remove", "Done"])
}

pub fn team_to_withdraw() -> Text { css(".withdraw select") }

// Withdraw stays open, and previews its first choice, which voids the team's games.
pub fn choose_to_withdraw(tab: BrowserTab, name: Str) {
  tab.click("Withdraw")
  tab.type(team_to_withdraw(), name)
}

pub fn withdraw(tab: BrowserTab, name: Str, how: Withdrawal) {
  choose_to_withdraw(tab, name)
  if how is :forfeit_the_rest { tab.click("Forfeit the rest") }
  tab.click("Confirm withdrawal")
}

pub fn open_on_a_laptop() -> BrowserTab {
  tab = open_tab("/")
  tab.resize(1280, 800)
  tab
}

// Earlier builds saved in `:local`. This one saves in `:unsent`, which only an open page can reach.
pub fn open_with_save(area: TabStorageArea, text: Str) -> BrowserTab {
  tab = if area is :unsent { open_tab("/") } else { open_blank_tab() }
  tab.store(area, "leagues", text)
  tab.visit("/")
  tab
}

pub fn open_with_league(league: League) -> BrowserTab {
  var cabinet = Cabinet {}
  cabinet.add(league)
  open_with_save(:local, json.encode(cabinet))
}

const animals: List<Name> = ["Ants", "Bees", "Cats", "Dogs", "Eels"]

// Opens the page on a season, with the Ants for A, the Bees for B and so on up to the Eels.
pub fn open_season(season: Season) -> BrowserTab {
  var league = league_of(season)
  for team, name in animals { league.apply(:rename_team(team, name)) }
  open_with_league(league)
}

pub fn set_rule(tab: BrowserTab, label: Str, typed: Str) {
  tab.click("Rules")
  tab.type(label, typed)
  tab.click("Save rules")
}

pub fn labels(tab: BrowserTab) -> Text { tab.texts(css(".standings .outlook")).join(", ") }

pub fn last_download(tab: BrowserTab) -> Text {
  tab.downloads().last()?.text() else panic("nothing was downloaded")
}

pub fn download_standings(tab: BrowserTab) -> List<Text> {
  click_all(tab, ["More", "Download official standings (CSV)"])
  last_download(tab).replace("\"", "").lines().map(row => copy row)
}

pub fn download_backup(tab: BrowserTab) -> Text {
  click_all(tab, ["More", "Download a backup"])
  last_download(tab)
}

pub fn open_backup(tab: BrowserTab, text: Str) {
  tab.add_file("backup.json", "application/json", text.bytes)
  tab.click("New league")
  tab.type(css("input[type=file]"), "backup.json")
}
