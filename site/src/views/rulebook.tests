import test_tabs { BrowserTab, css, open_tab }
import ./steps { column, ranked }

with test_tabs

test "moving a tiebreaker to the top is previewed, and then decides the tie" {
  tab = open_tab("/")
  tab.click("Rules")
  tab.press_in(css(".tiebreakers li:nth-child(4) > button:first-child"), "space")
  for _ in 0..3 { tab.press("up") }
  tab.press("space")
  expect tab.texts(css(".tiebreaker"))[0] == "Overall difference"
  expect tab.texts(css(".preview td.rank"))[2..6] == ["5 → 3", "6 → 4", "3 → 5", "4 → 6"]
  tab.click("Save rules")
  expect ranked(tab) == "1 Goal, 2 Office, 3 Net, 4 Dorm, 5 Thesis, 6 Bio, 7 Chem, 8 Late"
}

test "with the tiebreakers taken away, teams stay tied" {
  tab = open_tab("/")
  tab.click("Rules")
  for measure in Rules {}.tiebreakers { tab.click("Remove {measure.label}") }
  tab.click("Add Most wins")
  expect tab.has_text(css(".news"), "Net Profits would be tied for a playoff spot.")
  tab.click("Save rules")
  expect ranked(tab) == "1 Goal, 2 Office, T3 Bio, T3 Net, T3 Thesis, 6 Dorm, 7 Chem, 8 Late"
}

test "each number goes to its own rule" {
  tab = open_tab("/")
  tab.click("Rules")
  for (label, typed) in [("Win", "10"), ("Tie", "4"), ("Loss", "1"), ("Forfeit", "-9")] {
    tab.type(label, typed)
  }

  tab.type("A forfeit's winner scores", "7")
  tab.type("Playoff spots", "1")
  tab.click("Save rules")
  expect column(tab, "points") == "54 39 30 30 30 30 8 −2"
  expect column(tab, "difference").ends_with("−9 −18")
  expect tab.texts(css(".cutoff + tr .team-name")) == ["Office Hours"]
}

test "a bad number can't be saved, and Cancel forgets it" {
  tab = open_tab("/")
  tab.click("Rules")
  tab.type("Playoff spots", each("", "0", "2.5"))
  expect tab.is_visible("Playoff spots must be a whole number from 1 to 24.")
  expect tab.is_disabled("Save rules")
  tab.click("Cancel")
  tab.click("Rules")
  expect tab.value("Playoff spots") == "4"
}

test "a bad limit is refused with advice" {
  tab = open_tab("/")
  tab.click("Rules")
  for typed in ["24", "-1", "1.5", ""] {
    tab.type("Games needed for the playoffs", typed)
    expect tab.is_visible("Games needed must be a whole number from 0 to 23.")
    expect tab.is_disabled("Save rules")
  }

  tab.type("Games needed for the playoffs", "23")
  for typed in ["24", "-1", "two"] {
    tab.type("Forfeits allowed", typed)
    expect tab.is_visible(
      "Forfeits allowed must be a whole number from 0 to 23. Leave it blank for no limit."
    )
    expect tab.is_disabled("Save rules")
  }

  for typed in ["23", "0", " "] {
    tab.type("Forfeits allowed", typed)
    expect not tab.is_disabled("Save rules")
  }
}

test "saving the playoff spots doesn't put back the points that another tab changed" {
  (one, other) = (open_tab("/"), open_tab("/"))
  for tab in [other, one] { tab.click("Rules") }
  one.type("Win", "2")
  one.click("Save rules")
  other.type("Playoff spots", "2")
  other.click("Save rules")
  expect column(one, "points") == "11 8 7 6 6 6 1 0"
}

const numbers: List<Text> = [
  "Win",
  "Tie",
  "Loss",
  "Forfeit",
  "A forfeit's winner scores",
  "Playoff spots",
  "Games needed for the playoffs",
  "Forfeits allowed",
]

const skipping = "Skip head-to-head unless all the tied teams have met"

// Changes the controls whose positions have this bit set, or else those that have it clear.
fn change_half(tab: BrowserTab, bit: Int, is_set: Bool) {
  for at, control in numbers + [skipping, "Add Most wins", "Rank by"] {
    if (at & bit != 0) != is_set { continue }
    match control {
      _ if at < numbers.size => tab.type(control, "{10 + at}")
      "Rank by" => tab.type(control, "Points per game")
      else => tab.click(control)
    }
  }
}

test "however two tabs share out the rules, the changes of both are kept" {
  set_time_limit(120s)
  (bit, is_set) = (each(1, 2, 4, 8), each(true, false))
  (one, other) = (open_tab("/"), open_tab("/"))
  for tab in [other, one] { tab.click("Rules") }
  change_half(other, bit, not is_set)
  change_half(one, bit, is_set)
  for tab in [one, other] { tab.click("Save rules") }

  one.click("Rules")
  expect numbers.map(label => one.value(label)) == ["10", "11", "12", "13", "14", "15", "16", "17"]
  expect one.value("Rank by") == "points_per_game"
  expect not one.is_checked(skipping) and one.texts(css(".tiebreaker")).last() == "Most wins"
}

test "a rule that's being typed is left alone, and the rest follow each save in another tab" {
  (one, other) = (open_tab("/"), open_tab("/"))
  other.click("Rules")
  other.type("Tie", "-")
  for points in ["5", "6"] {
    one.click("Rules")
    for label in ["Win", "Tie"] { one.type(label, points) }
    one.click("Save rules")
    expect other.value("Win") == points and other.value("Tie") == "-"
  }
}
