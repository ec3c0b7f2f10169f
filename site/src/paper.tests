import test_tabs { BrowserTab, css, open_tab }
import ./core/fixtures { season_of }
import ./core/outcome { Outcome }
import ./views/steps { bio, chem, column, create_league, dorm, enter, field, goal, hours }

with test_tabs

// The Ants beat the Bees, who beat the Cats, who beat the Ants.
fn open_hoops(scores: [Str]) -> BrowserTab {
  tab = open_tab("/")
  create_league(tab, "Hoops", "Ants\nBees\nCats")
  for team, score in scores { enter(tab, team, (team + 1) % 3, score) }
  tab
}

// Letter paper is this many pixels wide between its margins.
fn print(tab: BrowserTab) {
  tab.resize(739, 800)
  tab.set_printing(true)
}

test "a score that's being typed isn't printed, in either cell" {
  tab = open_hoops(["52-48", "61-55", "47-44"])
  tab.type(field(0, 1), "9-9")
  print(tab)
  expect tab.texts(css(".square")) == ["52–48", "44–47", "48–52", "61–55", "47–44", "55–61"]
  expect column(tab, "points") == "3 3 3"
}

test "whatever is being typed, and wherever, the sheet is the one that would print without it" {
  set_time_limit(120s)
  tab = open_tab("/")
  tab.click("Pencil")
  enter(tab, dorm, goal, "5-0")
  (basis, games) =
    each(("Official", [(chem, bio), (bio, hours)]), ("Pencil (1)", [(dorm, goal), (hours, bio)]))
  tab.click(basis)
  print(tab)
  sheet = tab.texts(css("main"))
  for (row, opponent) in games {
    for typed in ["52-4", "52-", "fw"] {
      tab.set_printing(false)
      tab.type(field(row, opponent), typed)
      tab.set_printing(true)
      expect (typed, tab.texts(css("main"))) == (typed, sheet)

      // It can still be finished afterward.
      tab.set_printing(false)
      expect tab.value(field(row, opponent)) == typed and tab.is_focused(field(row, opponent))
      tab.press("escape")
    }
  }
}

// A score that wraps leaves its box narrower for its height, however the table is scaled.
fn score_shapes(tab: BrowserTab) -> List<F64> {
  tab.bounding_boxes(css(".score:not(:empty)")).map(box => box.width / box.height)
}

// A short score's box has this shape and room to spare, so it may narrow without wrapping.
const roomy_shape = 1.45

fn expect_whole_scores_on_paper(tab: BrowserTab) {
  on_screen = score_shapes(tab)
  print(tab)
  scores = tab.texts(css(".score:not(:empty)"))
  for at, shape in score_shapes(tab) {
    expect shape >= 0.25 * F64(scores[at].char_count())
    if on_screen[at] > roomy_shape { expect shape >= on_screen[at] - 0.01 }
  }

  expect not tab.overflows_horizontally(css(".small-table td.game, .score, .square"))
}

test "basketball scores are whole in a printed tiebreak table" {
  tab = open_hoops(each(["52-48", "61-55", "47-44"], ["102-100", "161-155", "147-144"]))
  expect tab.has_text(css(".pass h3"), "3 teams are level on points")
  expect tab.count(css(".score:not(:empty)")) == 6
  expect_whole_scores_on_paper(tab)
}

test "scores of any length print whole, and a tie among a dozen keeps all its columns" {
  set_time_limit(120s)
  (teams, score) = (each(2, 9, 12), each(7, 88, 999))
  var season = season_of(teams, "")
  for (row, opponent) in season.open_games() {
    season.results.set(row, opponent, Outcome.played(score, score))
  }

  tab = steps.open_season(season)
  tab.click("Teams")
  tab.type("Name of Ants", "W".repeat(40))
  tab.click("Done")
  expect_whole_scores_on_paper(tab)

  // Chromium shrinks a page by up to a third to fit the paper, and cuts off the rest.
  expect tab.bounding_boxes(css(".small-table td")).all(box => box.x + box.width <= 739.0 * 1.5)
}
