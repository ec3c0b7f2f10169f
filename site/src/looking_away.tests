import test_tabs { BrowserTab, css, open_tab }
import ./views/steps {
  add_team, both_cells, chem, delete_open_league, field, look_away, net, open_on_a_laptop,
  remove_team, type_on,
}

with test_tabs

test "a half-typed score waits while another tab is showing, and can be finished" {
  (begun, rest) = each(("52-4", "8"), ("52-", "48"))
  (tab, other) = (open_tab("/"), open_tab("/"))
  tab.type(field(net, chem), begun)
  look_away(tab, field(net, chem), () => {
    expect both_cells(other, net, chem) == ["", ""] and other.is_visible("4 games left to play")
  })

  expect tab.count(css(".toast")) == 0
  type_on(tab, rest)
  tab.press("enter")
  expect both_cells(tab, net, chem) == ["52–48", "48–52"]
  tab.click("Undo")
  expect both_cells(tab, net, chem) == ["", ""] and tab.is_disabled("Undo")
}

// All that someone could tell about a tab: what it shows, what's typed in it and what's saved.
fn state(tab: BrowserTab) -> (Text, Text?) { (tab.screen(), tab.stored(:unsent, "leagues")) }

test "looking away after any key, in any kind of field, makes no difference" {
  set_time_limit(120s)
  (opener, label, typed) = each(
    ("Official", "Bio Hazards against Chem Kickers", "5-48"),
    ("Pencil", "Bio Hazards against Office Hours", "fw"),
    ("Teams", "League name", "cup"),
    ("Teams", "Name of Dorm Storm", "owls"),
    ("Teams", "New team", "owls"),
    ("Rules", "Win", "12"),
    ("New league", "Teams, one on each line", "ab"),
  )
  (steady, glancing) = (open_tab("/"), open_tab("/", browser: "another"))
  for tab in [steady, glancing] {
    tab.click(opener)
    tab.type(label, "")
  }

  for key in typed.chars.map(key => "{key}") + [if each(true, false) { "enter" } else { "tab" }] {
    look_away(glancing, label, () => {})
    expect state(glancing) == state(steady)
    for tab in [steady, glancing] { tab.press(key) }
  }

  expect state(glancing) == state(steady)
}

test "typing outlasts another tab's change to the teams" {
  set_time_limit(120s)
  (tab, other) = (open_tab("/"), open_tab("/"))
  tab.type(field(net, chem), "52-4")
  look_away(tab, field(net, chem), () => match each("add", "remove", "move") {
    "add" => add_team(other, "Walk Ons")
    "remove" => remove_team(other, "Dorm Storm")
    else => {
      other.click("Teams")
      other.press_in(css(".roster li:nth-child(6) > button:first-child"), "space")
      for key in ["up", "up", "up", "up", "up", "space"] { other.press(key) }
    }
  })

  expect tab.value(field(net, chem)) == "52-4"
  type_on(tab, "8")
  tab.press("enter")
  expect both_cells(tab, net, chem) == ["52–48", "48–52"]
}

test "typing goes with a team or a league that another tab removes, and doesn't come back with it" {
  set_time_limit(120s)
  (tab, other) = (open_on_a_laptop(), open_on_a_laptop())
  is_the_team = each(true, false)
  tab.type(field(net, chem), "52-4")
  look_away(tab, field(net, chem), () => {
    if is_the_team { remove_team(other, "Chem Kickers") } else { delete_open_league(other) }
  })

  expect tab.count(css(".toast")) == 0
  if is_the_team {
    expect tab.texts(css(".readout"))[0].starts_with("Pick a cell")
  }

  other.click("Undo")
  expect both_cells(tab, net, chem) == ["", ""] and tab.value(field(net, chem)) == ""
  expect tab.is_visible("4 games left to play")
}

test "after looking away, moving elsewhere still enters a score, and closing still asks" {
  tab = open_tab("/")
  tab.type(field(net, chem), "2-0")
  look_away(tab, field(net, chem), () => {})
  is_entered = each(true, false)
  if is_entered { tab.focus("Teams") }
  tab.reload()
  expect both_cells(tab, net, chem) == if is_entered { ["2–0", "0–2"] } else { ["", ""] }
  expect tab.browser_messages().size == Int(not is_entered)
}
