import test_tabs { css, open_tab }
import ./views/steps { column, create_league, enter }

with test_tabs

test "the page fits a phone, and so does a four-team tiebreak table" {
  tab = open_tab("/")
  tab.resize(375, 800)
  tab.click("Pencil")
  expect not tab.overflows_horizontally(css("html"))
  expect not tab.overflows_horizontally(css(".pass:first-child .small-table"))
}

test "the largest league shows every team, and takes no more" {
  set_time_limit(120s)
  tab = open_tab("/")
  create_league(tab, "Big", List.filled_by(24, at => "Team {at}").join("\n"))
  enter(tab, 23, 0, "1-0")
  expect tab.is_visible("275 games left to play")
  expect column(tab, "rank") == "1 {"T2 ".repeat(22)}24"
  tab.click("Teams")
  expect tab.is_disabled("Add team")
}

test "clicking and typing at random breaks nothing" {
  set_time_limit(120s)
  open_tab("/").run_random_steps(80)
}
