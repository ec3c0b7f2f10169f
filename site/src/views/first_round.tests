import test_tabs { BrowserTab, css, open_tab }
import ../core/fixtures { rain, season_of }
import ../core/outcome { Outcome }
import ../core/rules { Rules }
import ./steps { chem, dorm, enter, goal, labels, net, open_season, ranked, set_rule, withdraw }

with test_tabs

fn heading(tab: BrowserTab) -> Text { tab.texts(css(".first-round h3")).join(" | ") }

// All that's under the heading.
fn lines(tab: BrowserTab) -> List<Text> { tab.texts(css(".first-round li, .first-round p")) }

const in_the_sample: List<Text> = [
  "1 Goal Diggers v 4 Bio Hazards",
  "2 Office Hours v 3 Thesis Defense",
]

test "the best seed meets the worst, as things stand" {
  tab = open_tab("/")
  expect heading(tab) == "First round, as things stand"
  expect lines(tab) == in_the_sample
}

test "the spots set the size of the bracket, and the best seeds get its byes" {
  set_time_limit(120s)
  tab = open_tab("/")
  set_rule(tab, "Playoff spots", "6")
  expect lines(tab) == [
    "1 Goal Diggers: bye",
    "2 Office Hours: bye",
    "3 Thesis Defense v 6 Dorm Storm",
    "4 Bio Hazards v 5 Net Profits",
  ]

  set_rule(tab, "Playoff spots", "5")
  expect lines(tab) == [
    "1 Goal Diggers: bye",
    "2 Office Hours: bye",
    "3 Thesis Defense: bye",
    "4 Bio Hazards v 5 Net Profits",
  ]

  set_rule(tab, "Playoff spots", "12")
  expect lines(tab) == [
    "1 Goal Diggers v 8 Late Additions",
    "2 Office Hours v 7 Chem Kickers",
    "3 Thesis Defense v 6 Dorm Storm",
    "4 Bio Hazards v 5 Net Profits",
  ]

  set_rule(tab, "Playoff spots", "1")
  expect lines(tab) == ["No first round"]
}

test "an ineligible team at the top moves everyone's seed" {
  tab = open_tab("/")
  set_rule(tab, "Forfeits allowed", "0")
  enter(tab, goal, dorm, "FL")
  expect ranked(tab).starts_with("1 Goal,") and labels(tab).starts_with("Ineligible,")
  expect lines(tab) == ["1 Office Hours v 4 Bio Hazards", "2 Dorm Storm v 3 Thesis Defense"]
}

test "Pencil has its own first round, and leaves the official one alone" {
  tab = open_tab("/")
  tab.click("Pencil")
  enter(tab, net, chem, "2-0")
  expect heading(tab) == "What-if first round"
  expect lines(tab) == ["1 Goal Diggers v 4 Thesis Defense", "2 Office Hours v 3 Net Profits"]

  tab.click("Official")
  expect heading(tab) == "First round, as things stand"
  expect lines(tab) == in_the_sample
}

test "a withdrawn team leaves the first round, and Undo brings it back" {
  tab = open_tab("/")
  withdraw(tab, "Goal Diggers", :void_all)
  expect lines(tab) == ["1 Office Hours v 4 Net Profits", "2 Bio Hazards v 3 Dorm Storm"]
  tab.click("Undo")
  expect lines(tab) == in_the_sample
}

test "a finished season's first round follows the ranking and the games needed" {
  set_time_limit(120s)
  tab = open_season(rain())
  set_rule(tab, "Playoff spots", "4")
  expect heading(tab) == "First round"
  expect lines(tab) == ["1 Bees v 4 Eels", "2 Ants v 3 Cats"]

  set_rule(tab, "Rank by", "Points per game")
  expect lines(tab) == ["1 Ants v 4 Eels", "2 Bees v 3 Cats"]
  set_rule(tab, "Games needed for the playoffs", "4")
  expect lines(tab) == ["1 Bees v 2 Eels"]
  set_rule(tab, "Games needed for the playoffs", "5")
  expect lines(tab) == ["No first round"]

  tab.click("Pencil")
  expect heading(tab) == "What-if first round"
}

test "the page picks nobody from a tie across the playoff line" {
  tab = open_tab("/")
  steps.open_league(tab, "Open Volleyball (sample)")
  expect heading(tab) == "First round"
  expect lines(tab) == [
    "1 Block Party v 2 (tied)",
    "Dig Deeper, Net Gains and Setting Ducks are tied for seed 2. The office settles it.",
  ]
}

test "each tie has a sentence, until a result settles it" {
  tab = open_season(season_of(5, "AB 1-0, CD 1-0"))
  expect lines(tab) == [
    "1 (tied) v 4 (tied)",
    "2 (tied) v 3 Eels",
    "Ants and Cats are tied for seeds 1 and 2. The office settles it.",
    "Bees and Dogs are tied for seed 4. The office settles it.",
  ]

  enter(tab, 0, 3, "1-0")
  expect lines(tab) == ["1 Ants v 4 Bees", "2 Cats v 3 Eels"]
}

test "a new league's teams are all tied, and are listed alphabetically whatever their rows" {
  tab = open_tab("/")
  steps.create_league(tab, "Dodgeball", each("Owls\nbats\nRams", "Rams\nOwls\nbats"))
  expect lines(tab) == [
    "1 (tied): bye",
    "2 (tied) v 3 (tied)",
    "bats, Owls and Rams are tied for seeds 1 to 3. The office settles it.",
  ]
}

test "it follows a withdrawal in another tab, whose forfeits still count" {
  (one, other) = (open_tab("/"), open_tab("/"))
  withdraw(other, "Goal Diggers", :forfeit_the_rest)
  expect lines(one) == ["1 Office Hours v 4 Bio Hazards", "2 Dorm Storm v 3 Thesis Defense"]
}

test "it's under the standings, and its longest names fit, on a phone and on paper" {
  set_time_limit(120s)
  tab = open_tab("/")
  steps.create_league(tab, "Long names", ["W", "M", "O", "Q"].map(it => it.repeat(40)).join("\n"))
  enter(tab, 0, 1, "1-0")
  for (width, is_printed) in [(320, false), (718, true)] {
    tab.resize(width, 800)
    tab.set_printing(is_printed)
    (table, round) = (tab.bounding_box(css(".standings")), tab.bounding_box(css(".first-round")))
    expect round.y >= table.y + table.height and round.x + round.width <= F64(width)
    expect lines(tab).size == 3 and not tab.overflows_horizontally(css(".first-round"))
  }
}

test "the largest playoffs have eight byes and eight games" {
  set_time_limit(120s)
  var season = season_of(24, "", rules: Rules { playoff_spots: 24 })
  for (row, column) in season.open_games() { season.results.set(row, column, Outcome.played(0, 1)) }
  tab = open_season(season)
  expect lines(tab).size == 16
  expect lines(tab)[7..9] == ["8 Q: bye", "9 P v 24 Ants"]
  expect lines(tab)[15] == "16 I v 17 H"
}
