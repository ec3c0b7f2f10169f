import test_tabs { BrowserTab, css, open_tab }
import ./steps { bio, chem, create_league, enter, set_rule }

with test_tabs

test "the page opens on the most tangled tie, with a smaller table for each pass" {
  tab = open_tab("/")
  expect tab.is_visible("Why Bio Hazards is 4th")
  expect tab.is_visible("2 wins × 3 + 2 ties × 1 + 2 losses × 0 = 8 points.")
  expect tab.texts(css(".pass td.value")).join(" ") == "4 4 4 3 +2 −1 −1 3 0"
  expect tab.texts(css(".pass:nth-child(2) .team-name"))
    == ["Thesis Defense", "Bio Hazards", "Net Profits"]
  expect tab.texts(css(".pass:nth-child(2) td.game")).join("|") == "|3–0|0–1|0–3||2–0|1–0|0–2|"
  expect tab.texts(css(".tried li")) == [
    "Head-to-head points: separates them",
    "Head-to-head points: level on 3",
    "Head-to-head difference: separates them",
    "Head-to-head points: separates them",
  ]
}

test "choosing a team shows its sum, with a forfeit charged once" {
  tab = open_tab("/")
  tab.click("Explain Late Additions")
  expect tab.is_visible("Why Late Additions is 8th")
  expect tab.is_visible("1 tie × 1 + 3 losses × 0 + 1 forfeit × −1 = 0 points.")
  expect tab.count(css(".pass")) == 0
}

test "a skipped tiebreaker names two teams that haven't played" {
  tab = open_tab("/")
  enter(tab, chem, bio, "0-1")
  tab.click("Explain Chem Kickers")
  expect tab.texts(css(".tried li")) == [
    "Head-to-head points: skipped, as Chem Kickers and Late Additions haven't played",
    "Head-to-head difference: skipped, as Chem Kickers and Late Additions haven't played",
    "Fewest forfeits: separates them",
  ]
  expect tab.texts(css(".pass td.value")) == ["0", "1"]
}

test "the rope labels each split, and follows the team that's chosen" {
  tab = open_tab("/")
  expect tab.texts(css(".ends b")) == ["3", "4", "5", "6"]
  expect tab.texts(css(".rope text.followed")) == [
    "4 teams on 8 points",
    "Head-to-head points: 4",
    "Head-to-head difference: −1",
    "Head-to-head points: 3",
  ]
  tab.click("Follow Dorm Storm")
  expect tab.is_visible("Why Dorm Storm is 6th")
  expect tab.texts(css(".rope text.followed")) == ["4 teams on 8 points", "Head-to-head points: 3"]
  expect (tab.attribute(css("path.followed"), "d") else "").ends_with(" 1010 154")
}

test "a what-if tie shows the penciled game that settles it" {
  tab = open_tab("/")
  tab.click("Pencil")
  tab.click("Bio Hazards to beat Office Hours")
  tab.click("Explain Office Hours")
  expect tab.is_visible("Why Office Hours would be 3rd")
  expect tab.texts(css(".pass .source-penciled")) == ["1–0", "0–1"]
  expect tab.texts(css(".pass td.value")) == ["3", "0"]
}

// Each name is on the screen, level with the end of its own strand.
fn expect_named_strands(tab: BrowserTab, width: Int) {
  expect not tab.overflows_horizontally(css(".rope"))
  (strands, teams) = (tab.bounding_box(css(".rope svg")), tab.count(css(".ends button")))
  expect strands.width >= 80.0
  for at in 0..teams {
    name = tab.bounding_box(css(".ends button:nth-child({at + 1}) .team-name"))
    expect strands.x + strands.width <= name.x and name.x + name.width <= F64(width)

    row_height = strands.height / F64(teams)
    expect (name.y + name.height / 2.0 - strands.y - (F64(at) + 0.5) * row_height).abs() <= 2.0
    expect name.height <= row_height + 1.0
  }
}

test "on a phone, each strand's name and the followed team's splits show without scrolling" {
  set_time_limit(120s)
  tab = open_tab("/")
  set_rule(tab, "Rank by", "Points per game")
  expect not tab.is_visible(css(".splits"))
  for width in [320, 375, 844] {
    tab.resize(width, 800)
    expect_named_strands(tab, width)
  }

  tab.click("Follow Dorm Storm")
  expect tab.is_visible(css(".splits"))
  expect tab.texts(css(".splits li"))
    == ["4 teams on 1.333 points per game", "Head-to-head points: 1.000"]
}

test "on a phone, a name that wraps stays beside its strand" {
  set_time_limit(120s)
  tab = open_tab("/")
  tab.resize(375, 800)
  create_league(tab, "Long names", "{"W".repeat(40)}\nOwls\nMechanical Engineering Grad Students A")
  enter(tab, 0, 1, "1-1")
  enter(tab, 1, 2, "1-1")
  enter(tab, 0, 2, "2-2")
  expect_named_strands(tab, 375)
}
