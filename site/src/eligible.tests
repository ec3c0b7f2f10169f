// Who is eligible for the playoffs, from Rules to the labels, the line and the previews.
import test_tabs { BrowserTab, css, open_tab }
import ./core/fixtures { rain, ranked_by, season_of }
import ./core/rules { Rules }
import ./views/steps {
  choose_to_withdraw, column, dorm, download_backup, enter, field, goal, labels, open_backup,
  open_season, open_with_save, ranked, set_rule,
}

with test_tabs

const ants = 0
const cats = 2

fn rain_needing_three_games() -> BrowserTab {
  tab = open_season(ranked_by(rain(), :points_per_game))
  set_rule(tab, "Games needed for the playoffs", "3")
  tab
}

fn first_under_the_line(tab: BrowserTab) -> List<Text> { tab.texts(css(".cutoff + tr .team-name")) }

test "a team that's short of games keeps its rank, and its spot goes to the next" {
  tab = rain_needing_three_games()
  expect ranked(tab) == "1 Ants, 2 Bees, 3 Cats, 4 Eels, 5 Dogs"
  expect labels(tab) == "Ineligible, Clinched, Eliminated, Eliminated, Eliminated"
  expect tab.texts(css(".reason p"))[0].ends_with("It can have only 2 of the 3 games needed.")
  expect first_under_the_line(tab) == ["Cats"]
  expect steps.download_standings(tab)[1].contains(",6,3.000,Ineligible,")

  tab.click("Rules")
  tab.type("Games needed for the playoffs", "2")
  expect tab.texts(css(".news")) == [
    "Ants would be eligible again, and move into a playoff spot. "
      + "Bees would drop below the playoff line.",
  ]
  tab.click("Cancel")
  tab.click("Undo")
  expect labels(tab).starts_with("Clinched, Eliminated")
}

test "eligibility follows a correction, and Pencil has its own" {
  set_time_limit(120s)
  tab = rain_needing_three_games()
  tab.press_in(field(ants, cats), "delete")
  official = "In for now, Out for now, Eliminated, Eliminated, Eliminated"
  expect labels(tab) == official

  tab.click("Pencil")
  enter(tab, ants, cats, "C")
  expect labels(tab).starts_with("Would be ineligible, Would be in,")
  tab.click("Official")
  expect labels(tab) == official

  tab.click(css(".basis [role=tab]:last-child"))
  enter(tab, ants, cats, "0-1")
  expect ranked(tab).starts_with("1 Bees, 2 Ants")
  expect column(tab, "per-game").starts_with("2.250 2.000")
  expect labels(tab).starts_with("Would be in, Would be out,")
}

test "a withdrawal can make teams ineligible, and reinstating reverses that" {
  set_time_limit(120s)
  tab = rain_needing_three_games()
  enter(tab, ants, cats, "1-0")
  before = "Clinched, Eliminated, Eliminated, Eliminated, Eliminated"
  expect labels(tab) == before

  choose_to_withdraw(tab, "Eels")
  expect tab.texts(css(".news"))
    == ["Ants would be ineligible. Bees would move into a playoff spot. Dogs would be ineligible."]
  expect tab.texts(css(".preview .outlook")).join(", ")
    == "Would be ineligible, Would be in, Would be out, Would be ineligible"

  tab.click("Confirm withdrawal")
  expect ranked(tab) == "1 Ants, 2 Bees, 3 Cats, 4 Dogs"
  expect column(tab, "per-game") == "3.000 2.000 1.000 0.000"
  expect labels(tab) == "Ineligible, Clinched, Eliminated, Ineligible"
  tab.click("Reinstate Eels")
  expect labels(tab) == before
}

test "only eligible teams count in a tie for a spot" {
  set_time_limit(120s)
  rules = Rules { rank_by: :points_per_game, playoff_spots: 2 }
  tab = open_season(season_of(4, "AD C, AB 1-1, AC 1-1, BC 1-1, BD 1-1, CD 1-1", rules: rules))
  expect column(tab, "rank") == "T1 T1 T1 T1"
  expect column(tab, "per-game") == "1.000 1.000 1.000 1.000"
  expect tab.texts(css(".cutoff")) == ["4 teams tied for 2 playoff spots"]

  set_rule(tab, "Games needed for the playoffs", "3")
  expect ranked(tab) == "T1 Ants, T1 Bees, T1 Cats, T1 Dogs"
  expect labels(tab) == "Ineligible, Clinched, Clinched, Ineligible"
  expect tab.count(css(".cutoff")) == 0

  set_rule(tab, "Playoff spots", "1")
  expect labels(tab) == "Ineligible, Tied for a spot, Tied for a spot, Ineligible"
  expect tab.texts(css(".cutoff")) == ["2 teams tied for 1 playoff spot"]
  expect first_under_the_line(tab) == ["Ants"]
}

test "a team that could still forfeit too often hasn't clinched, and eliminates nobody" {
  set_time_limit(120s)
  tab = open_tab("/")
  before = (ranked(tab), labels(tab))
  set_rule(tab, "Forfeits allowed", "1")
  expect (ranked(tab), labels(tab)) == before

  set_rule(tab, "Forfeits allowed", "0")
  expect ranked(tab) == before.0
  expect labels(tab) == "{"In for now, ".repeat(4)}{"Out for now, ".repeat(3)}Ineligible"

  enter(tab, goal, dorm, "FL")
  expect ranked(tab).starts_with("1 Goal, 2 Office, 3 Dorm, 4 Thesis, 5 Bio,")
  expect column(tab, "points").starts_with("15 ")
  expect labels(tab).starts_with("Ineligible, {"In for now, ".repeat(4)}Out for now")
  expect tab.texts(css(".reason p"))[0].ends_with("It has 1 forfeit, more than the 0 allowed.")
  expect first_under_the_line(tab) == ["Net Profits"]
}

// The build before these rules wrote this. The Ants forfeited one game, and the other was canceled.
const old_league = `{"title":"Old","names":{"by_team":[[0,"Ants"],[1,"Bees"],[2,"Cats"]]},`
  + `"official":{"teams":[0,1,2],"results":{"games":[[{"first":0,"second":1},"forfeit_loss"],`
  + `[{"first":0,"second":2},"canceled"]]},"withdrawn":[],"rules":{"win":3,"tie":1,"loss":0,`
  + `"forfeit":-1,"forfeit_score":3,"playoff_spots":4,"tiebreakers":["head_to_head_points",`
  + `"head_to_head_difference","fewest_forfeits","difference","most_scored"],`
  + `"waits_for_all_to_meet":true}},"penciled":{"games":[]},"former_teams":[]}`

test "an older save or backup opens ranked by total points, with everyone eligible" {
  is_a_save = each(true, false)
  old_save = "\{\"leagues\":[[0,{old_league}]],\"last_changed\":0,\"next_id\":1}"
  tab = if is_a_save { open_with_save(:local, old_save) } else { open_tab("/") }
  if not is_a_save { open_backup(tab, old_league) }

  expect ranked(tab) == "1 Bees, 2 Cats, 3 Ants" and column(tab, "per-game") == ""
  expect labels(tab) == "Clinched, Clinched, Clinched"
}

test "a backup keeps its ranking and its limits" {
  set_time_limit(120s)
  tab = rain_needing_three_games()
  set_rule(tab, "Forfeits allowed", "0")
  standings = tab.texts(css(".standings tr"))

  other = open_tab("/", browser: "another")
  open_backup(other, download_backup(tab))
  expect other.texts(css(".standings tr")) == standings
  other.click("Rules")
  expect ["Rank by", "Games needed for the playoffs", "Forfeits allowed"].map(it => other.value(it))
    == ["points_per_game", "3", "0"]
}

test "a backup with a limit out of range is refused" {
  tab = open_tab("/")
  limit = each(`"games_needed":24`, `"forfeits_allowed":-1`)
  open_backup(tab, old_league.replace(`"win":3`, "{limit},\"win\":3"))
  expect tab.is_visible("That file isn't a backup from this page.")
}
