import test_tabs { css, open_tab }
import ./steps { open_league, ranked }

with test_tabs

test "a finished league shows its unbreakable tie as one" {
  tab = open_tab("/")
  open_league(tab, "Open Volleyball (sample)")
  expect ranked(tab) == "1 Block, T2 Dig, T2 Net, T2 Setting, 5 Spike, 6 Served"
  expect tab.texts(css(".cutoff")) == ["3 teams tied for 1 playoff spot"]
  expect tab.count(css(".outlook", text: "Tied for a spot")) == 3
  expect tab.is_visible("Why Dig Deeper is tied for 2nd")
  expect tab.texts(css(".tried li")) == [
    "Head-to-head points: level on 2",
    "Head-to-head difference: level on 0",
    "Fewest forfeits: level on 0",
    "Overall difference: level on +2",
    "Most scored: level on 7",
  ]
}
