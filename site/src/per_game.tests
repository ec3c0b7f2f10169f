// Ranking by points per game, from Rules to each place that shows it.
import test_tabs { css, open_tab }
import ./core/fixtures { rain, ranked_by, season_of }
import ./core/outcome { Outcome }
import ./core/rules { Rules }
import ./core/season { Season }
import ./views/steps {
  choose_to_withdraw, column, download_standings, labels, open_season, ranked, set_rule,
}

with test_tabs

test "points per game is previewed, saved and downloaded" {
  tab = open_season(rain())
  expect ranked(tab) == "1 Bees, 2 Ants, 3 Cats, 4 Eels, 5 Dogs"
  expect column(tab, "points") == "9 6 4 2 1" and column(tab, "per-game") == ""
  expect download_standings(tab)[0].ends_with(",Points,Playoffs,Reason")

  tab.click("Rules")
  expect tab.count(css(".preview td.per-game")) == 0
  tab.type("Rank by", "Points per game")
  expect tab.texts(css(".news"))
    == ["Ants would move into a playoff spot. Bees would drop below the playoff line."]
  expect tab.texts(css(".preview td.per-game")).join(" ") == "3.000 2.250 1.333 0.500 0.333"
  tab.click("Save rules")

  tab.reload()
  expect ranked(tab) == "1 Ants, 2 Bees, 3 Cats, 4 Eels, 5 Dogs"
  expect column(tab, "points") == "6 9 4 2 1"
  expect column(tab, "per-game") == "3.000 2.250 1.333 0.500 0.333"
  expect labels(tab) == "Clinched, Eliminated, Eliminated, Eliminated, Eliminated"
  expect tab.texts(css(".reason p"))[1]
    == "Alone on 2.250 points per game, 0.917 clear of the next team."

  rows = download_standings(tab)
  expect rows[0].ends_with(",Points,Points per game,Playoffs,Reason")
  expect rows[1..].map(row => row.split(',').list()[10]).join(" ")
    == "3.000 2.250 1.333 0.500 0.333"
}

test "Undo goes back to total points" {
  tab = open_season(rain())
  set_rule(tab, "Rank by", "Points per game")
  tab.click("Undo")
  expect ranked(tab).starts_with("1 Bees, 2 Ants") and column(tab, "per-game") == ""
}

test "the reasons, the working, the table and the diagram give the averages that decided" {
  games = "AC 3-0, BC 2-0, BD 2-0, CD 1-0, AB C, AD C"
  tab = open_season(ranked_by(season_of(4, games), :points_per_game))
  expect ranked(tab) == "1 Ants, 2 Bees, 3 Cats, 4 Dogs"
  expect column(tab, "per-game") == "3.000 3.000 1.000 0.000"
  expect column(tab, "difference") == "+3 +4 −4 −3"

  skipped = "Head-to-head was skipped because Ants and Bees haven't met."
  expect tab.texts(css(".reason p"))[..2]
    == [
      "Ahead of Bees on overall difference (+3.000 to +2.000 per game)",
      "Behind Ants on overall difference (+2.000 to +3.000 per game)",
    ].map(step => "One of 2 teams on 3.000 points per game. {step}. {skipped}")

  expect tab.is_visible("1 win × 3 = 3 points, which over 1 game is 3.000 points per game.")
  expect tab.has_text(css(".pass h3"), "2 teams are level on points per game")
  expect tab.has_text(css(".small-table thead"), "Season diff per game")
  expect tab.texts(css(".pass td.value")) == ["+3.000", "+2.000"]
  expect tab.texts(css(".tried li"))[2] == "Fewest forfeits: level on 0"
  expect tab.texts(css(".rope text")) == [
    "2 teams on 3.000 points per game",
    "Overall difference: +3.000",
    "Overall difference: +2.000",
  ]

  tab.click("Explain Cats")
  expect tab.is_visible("No other team has that average, so no tiebreaker is needed.")
}

test "a reason, the smaller table and the diagram write a head-to-head average the same way" {
  tab = open_season(ranked_by(season_of(3, "AB 52-48, BC 61-55, CA 47-44"), :points_per_game))
  expect ranked(tab) == "1 Bees, 2 Ants, 3 Cats"
  expect tab.texts(css(".reason p"))[1]
    == "One of 3 teams on 1.500 points per game. Behind Bees but ahead of Cats on head-to-head "
      + "difference (+0.500 to +1.000 and −1.500 per game)."

  figures: List<Text> = ["+1.000", "+0.500", "−1.500"]
  expect tab.texts(css(".pass td.value")) == figures
  expect tab.texts(css(".rope text"))[1..] == figures.map(it => "Head-to-head difference: {it}")
}

test "an average below zero is a number to a spreadsheet" {
  tab = open_season(ranked_by(season_of(3, "AB FW, CB 1-0"), :points_per_game))
  expect column(tab, "per-game") == "3.000 3.000 −0.500"
  expect download_standings(tab)[3].starts_with("3,Bees,2,0,2,0,1,0,4,-1,-0.500,")
}

test "a withdrawal's preview shows how each average would change" {
  tab = open_tab("/")
  set_rule(tab, "Rank by", "Points per game")
  choose_to_withdraw(tab, "Late Additions")
  expect tab.texts(css(".preview td.per-game"))[..2] == ["2.667 → 2.600", "1.833 → 1.600"]
}

// A full league with wide figures, whose first team is ineligible.
fn wide_season() -> Season {
  rules = Rules { rank_by: :points_per_game, win: 30, forfeit: -99, forfeits_allowed: 0 }
  var season = season_of(24, "AB FL, AC FL, AD FL", rules: rules)
  for (row, column) in season.open_games() {
    season.results.set(row, column, Outcome.played(90 * ((row + column) % 3), 80))
  }

  season
}

test "the new column fits a phone, in the standings and in a preview" {
  set_time_limit(120s)
  tab = open_season(wide_season())
  tab.resize(each(320, 375), 800)
  tab.click("Pencil")
  choose_to_withdraw(tab, "Bees")
  expect tab.has_text(css(".standings"), "Would be ineligible")
  for part in ["html", ".standings", ".standings td", ".withdraw", ".preview .bare"] {
    expect (part, tab.overflows_horizontally(css(part))) == (part, false)
  }
}

test "a four-team tiebreak table of averages fits a phone" {
  tab = open_tab("/")
  tab.resize(375, 800)
  tab.click("Rules")
  tab.type("Rank by", "Points per game")
  tab.click("Remove Head-to-head points")
  tab.click("Save rules")
  expect tab.texts(css(".pass:first-child td.value")) == ["+0.667", "0.000", "−0.333", "−0.333"]
  expect not tab.overflows_horizontally(css(".small-table"))
}
