import test_tabs { BrowserTab, css, open_tab }
import ./steps { create_league, enter, team_to_withdraw, withdraw }

with test_tabs

const long_names: List<Text> = [
  "Mechanical Engineering Grad Students A", "Mechanical Engineering Grad Students B",
  "W".repeat(40), "Sigma Alpha Epsilon Purple",
]

// The grid's column heads are left out. They have no room, and are in the same order as its rows.
test "no name is cut off, in any part of the page or on any screen" {
  set_time_limit(120s)
  (width, is_printed) = each((1366, false), (375, false), (718, true))
  tab = open_tab("/")
  tab.resize(width, 800)
  create_league(tab, "Long names", long_names.join("\n"))
  enter(tab, 0, 1, "1-1")
  enter(tab, 2, 3, "2-2")
  tab.click("Pencil")
  tab.click("Rules")
  tab.set_printing(is_printed)
  for part in [".cross", ".picks", ".standings", ".rope", ".small-table", ".preview"] {
    if is_printed and part == ".picks" { continue }
    expect (part, tab.overflows_horizontally(css("{part} .team .team-name"))) == (part, false)
  }

  expect not tab.overflows_horizontally(css("html"))
}

fn crest_in(tab: BrowserTab, selector: Str) -> Text {
  tab.attribute(css("{selector} .crest"), "data-initials") else panic("a crest is blank")
}

fn column_crests(tab: BrowserTab) -> List<Text> {
  columns = tab.count(css(".cross thead .crest"))
  List.filled_by(columns, at => crest_in(tab, ".cross thead th:nth-of-type({at + 1})"))
}

const houses: List<Text> = [
  "Sigma Alpha Epsilon Gold", "Sigma Alpha Epsilon Purple", "Sigma Chi A", "Sigma Chi B",
  "Sigma Chi C", "Law School 1", "Med School 1", "Dorm Storm",
]

test "teams with the same initials have their own crests, whatever their rows" {
  set_time_limit(120s)
  tab = open_tab("/")
  create_league(tab, "Houses", houses.join("\n"))
  crests: List<Text> = ["SAG", "SAP", "SCA", "SCB", "SCC", "LS1", "MS1", "DS"]
  expect column_crests(tab) == crests

  // Four draws leave all eight in one smaller table, whose columns have only crests to go by.
  for row in 0..8 by 2 { enter(tab, row, row + 1, "1-1") }
  for at, crest in crests {
    expect crest_in(tab, ".cross tbody tr:nth-child({at + 1})") == crest
    expect crest_in(tab, ".small-table th[aria-label='{houses[at]}']") == crest
  }

  tab.click("Teams")
  expect crest_in(tab, ".roster li:nth-child(5)") == "SCC"
  tab.press_in(css(".roster li:nth-child(5) > button:first-child"), "space")
  for _ in 0..4 { tab.press("up") }
  tab.press("space")
  tab.click("Done")
  withdraw(tab, "Sigma Chi A", :void_all)
  expect column_crests(tab) == ["SCC", "SAG", "SAP", "SCA", "SCB", "LS1", "MS1", "DS"]
}

test "a full league's crests all differ, and their characters fit inside them" {
  set_time_limit(120s)
  teams = match each("numbered", "wide") {
    "numbered" => List.filled_by(24, at => "Sigma Chi {101 + at}")
    else => List.filled_by(24, at => "West Wing {Char(u8(67 + at))}")
  }

  tab = open_tab("/")
  create_league(tab, "Chapters", teams.join("\n"))
  expect Set.of(column_crests(tab)).size == 24
  for width in [1366, 375] {
    tab.resize(width, 800)
    expect not tab.overflows_horizontally(css(".crest"))
    expect not tab.overflows_horizontally(css("html"))
  }
}

const widest = "W".repeat(40)

fn open_with_the_widest_name(title: Str) -> BrowserTab {
  tab = open_tab("/")
  tab.resize(360, 800)
  create_league(tab, title, "Ants\n{widest}")
  tab
}

test "a long name wraps in the sentence under the grid" {
  tab = open_with_the_widest_name("Pairs")
  enter(tab, 0, 1, "3-1")
  expect tab.texts(css(".readout")) == ["Ants beat {widest}, 3–1."]
  expect not tab.overflows_horizontally(css(".readout, html"))
}

// Whatever holds a sentence, wherever it is. Dialogs and messages can't scroll the page, so they're
// also measured against the screen.
fn expect_every_sentence_to_fit(tab: BrowserTab, step: Str) {
  expect (step, tab.has_text(css("body"), widest)) == (step, true)
  for part in ["html", "dialog", "h2", "h3", "p", "li", "label", "small", ".toast", "[role=menu]"] {
    if tab.texts(css(part)).is_empty() { continue }
    is_on_screen = tab.bounding_boxes(css(part)).all(it => it.x >= 0.0 and it.x + it.width <= 360.0)
    expect (step, part, is_on_screen, tab.overflows_horizontally(css(part)))
      == (step, part, true, false)
  }
}

test "a long name wraps in every sentence and message that can have one" {
  set_time_limit(120s)
  tab = open_with_the_widest_name(widest)
  enter(tab, 0, 1, "3-1")
  script: List<Text> = each(
    ["Ants against {widest}={widest}", "Explain {widest}", "Pencil", "Ants against {widest}"],
    ["Teams", "New team={widest}", "Add team", "Name of Ants={widest}", "Remove {widest}"],
    ["Teams", "New team=Bees", "Done", "Explain Bees", "Pencil", "{widest} and Bees to tie"],
    ["Rules", "Playoff spots=1", "Games needed for the playoffs=2", "Save rules"],
    ["Withdraw", "{team_to_withdraw()}={widest}", "Forfeit the rest", "Confirm withdrawal"],
    ["New league", "League name={widest}", "Create league"],
    ["More", "Delete this league", "Cancel", css(".league")],
  )

  // A step is a control to click, or a field and what to type in it.
  for step in script {
    (target, typed) = step.cut('=')
    if typed is some(text) { tab.type(target, text) } else { tab.click(target) }
    expect_every_sentence_to_fit(tab, step)
  }
}
