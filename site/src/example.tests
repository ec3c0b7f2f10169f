// The example in README.md.
import test_tabs { css, open_tab }
import ./views/steps { both_cells, column, create_league, enter, ranked }

with test_tabs

test "a first league goes from three scores to a tie and its reason" {
  (ants, bees, cats) = (0, 1, 2)
  tab = open_tab("/")
  create_league(tab, "Hoops", "Ants\nBees\nCats")
  enter(tab, ants, bees, "52-48")
  expect both_cells(tab, ants, bees) == ["52–48", "48–52"]

  enter(tab, bees, cats, "61-55")
  enter(tab, cats, ants, "47-44")
  expect ranked(tab) == "1 Bees, 2 Ants, 3 Cats"
  expect column(tab, "difference") == "+2 +1 −3" and column(tab, "points") == "3 3 3"
  expect tab.texts(css(".reason p")) == [
    "One of 3 teams on 3 points. Ahead of Ants and Cats on head-to-head difference.",
    "One of 3 teams on 3 points. Behind Bees but ahead of Cats on head-to-head difference.",
    "One of 3 teams on 3 points. Behind Ants and Bees on head-to-head difference.",
  ]

  tab.click("Explain Ants")
  expect tab.is_visible("Why Ants is 2nd") and tab.is_visible(css(".rope svg"))
  expect tab.texts(css(".tried li"))
    == ["Head-to-head points: level on 3", "Head-to-head difference: separates them"]
}
