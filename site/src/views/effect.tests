import test_tabs { BrowserTab, css }
import ../core/fixtures { any_season, league_of, letter }
import ../core/outcome { Outcome }
import ../core/ranking
import ../core/season { Season }
import ./steps { choose_to_withdraw, open_with_league }

with test_tabs

// A run in Chromium takes seconds, so these tests use a few seasons that have a lot to get wrong.
fn tangled_seasons() -> List<Season> {
  List
    .filled_by(60, seed => any_season(u32(seed)))
    .filter(
      season => season.contenders().size >= 5
        and not season.open_games().is_empty()
        and ranking.standings(season).any(place => not place.tiebreaks().is_empty())
    )
}

// It's left on the pencil's side with every game penciled in, which a preview has to ignore.
fn open_in_pencil(season: Season) -> BrowserTab {
  var league = league_of(season)
  for (row, column) in season.open_games() {
    league.apply(:pencil(row, column, Outcome.played(9, 0)))
  }

  tab = open_with_league(league)
  tab.click(css(".basis [role=tab]:last-child"))
  tab
}

fn confirm_and_compare(tab: BrowserTab, button: Str) {
  names = tab.texts(css(".preview .team-name"))
  ranks = tab.texts(css(".preview td.rank b"))
  points = tab.texts(css(".preview td.points b"))
  reasons = tab.texts(css(".preview td small"))
  labels = tab.texts(css(".preview .outlook"))
    .map(label => label.replace("Would be in", "Clinched").replace("Would be out", "Eliminated"))

  tab.click(button)
  tab.click("Official")
  expect tab.texts(css(".standings .team-name")) == names
  expect tab.texts(css(".standings td.rank")) == ranks
  expect tab.texts(css(".standings td.points")) == points
  expect tab.texts(css(".standings .reason p")) == reasons
  expect tab.texts(css(".standings .outlook")) == labels
}

test "confirming a withdrawal gives the standings that its preview showed" {
  set_time_limit(120s)
  number = each(0..4)
  season = tangled_seasons()[number]
  teams = season.contenders()
  tab = open_in_pencil(season)
  choose_to_withdraw(tab, letter(teams[number]))
  tab.click(if number % 2 == 0 { "Void them all" } else { "Forfeit the rest" })
  confirm_and_compare(tab, "Confirm withdrawal")
  expect tab.count(css(".standings td.rank")) == teams.size - 1
}

test "saving rules gives the standings that their preview showed" {
  set_time_limit(120s)
  season = tangled_seasons()[each(4..7)]
  tab = open_in_pencil(season)
  tab.click("Rules")
  tab.type("Win", "{season.rules.win + 1}")
  tab.type("Playoff spots", "{season.rules.playoff_spots + 1}")
  tab.click("Skip head-to-head unless all the tied teams have met")
  if season.rules.tiebreakers.first() is some(first) { tab.click("Remove {first.label}") }
  confirm_and_compare(tab, "Save rules")
  expect tab.count(css(".standings td.rank")) == season.contenders().size
}
