import test_tabs { BrowserTab, css, open_blank_tab, open_tab }
import ./views/steps {
  bio, both_cells, chem, dorm, enter, field, goal, hours, net, open_league, open_on_a_laptop,
  withdraw,
}

with test_tabs

fn open_on_a_phone(width: Int) -> BrowserTab {
  tab = open_blank_tab()
  tab.add_touch_screen()
  tab.resize(width, 800)
  tab.visit("/")
  tab
}

test "each button under the grid replaces what was typed, at the first tap and with no warning" {
  set_time_limit(120s)
  tab = open_on_a_phone(each(390, 360))
  for (button, cells) in [
    ("Forfeit win", "FW FL"),
    ("Forfeit loss", "FL FW"),
    ("Both forfeit", "FF FF"),
    ("Canceled", "C C"),
    ("Erase", " "),
  ] {
    for typed in ["F", "7-0"] {
      tab.type(field(bio, chem), typed)
      if typed == "F" {
        tab.press("enter")
        expect tab.has_text(css(".readout"), "Who forfeited?")
      }

      tab.tap(button)
      expect both_cells(tab, bio, chem).join(" ") == cells and tab.count(css(".toast")) == 0
      tab.tap("Undo")
      expect both_cells(tab, bio, chem) == ["2–2", "2–2"] and tab.is_disabled("Undo")
    }
  }
}

test "a click on a team enters the score that was typed, and explains that team" {
  tab = open_tab("/")
  tab.type(field(net, chem), "2-0")
  tab.click("Explain Net Profits")
  expect both_cells(tab, net, chem) == ["2–0", "0–2"] and tab.is_visible("Why Net Profits is 3rd")
}

test "a click on a dimmed Undo enters the score and takes it back, so Redo can restore it" {
  tab = open_on_a_laptop()
  tab.type(field(net, chem), "2-0")
  expect tab.is_disabled("Undo")
  tab.hover("Undo")
  tab.pointer_down()
  tab.pointer_up()
  expect both_cells(tab, net, chem) == ["", ""] and tab.is_visible("4 games left to play")
  expect tab.count(css(".toast")) == 0

  tab.click("Redo")
  expect both_cells(tab, net, chem) == ["2–0", "0–2"] and tab.is_visible("3 games left to play")
}

test "a score goes to its own league, though a click on Redo opens another" {
  tab = open_on_a_laptop()
  open_league(tab, "Open Volleyball (sample)")
  tab.type("Block Party against Dig Deeper", "0-2")
  tab.press("enter")
  tab.click("Undo")
  open_league(tab, "Co-Rec Soccer (sample)")
  tab.type(field(net, chem), "2-0")
  tab.click("Redo")
  expect tab.texts(css(".league")) == ["Open Volleyball (sample)"]
  expect both_cells(tab, 0, 1) == ["0–2", "2–0"]

  open_league(tab, "Co-Rec Soccer (sample)")
  expect both_cells(tab, net, chem) == ["2–0", "0–2"] and tab.is_visible("3 games left to play")
}

// It's in Pencil with one mark, and has a team to reinstate.
fn open_with_most_buttons(browser: Str) -> BrowserTab {
  tab = open_tab("/", browser: browser)
  withdraw(tab, "Late Additions", :forfeit_the_rest)
  tab.click("Pencil")
  enter(tab, dorm, goal, "0-1")
  tab
}

test "no button moves or is covered during a press, and the typing is dealt with when it ends" {
  set_time_limit(120s)
  tab = open_tab("/")
  tab.resize(each(1280, 390), 800)
  for (typed, cell, warnings) in [("F", "", 1), ("999-998", "999–998", 0)] {
    tab.type(field(net, chem), typed)
    if typed == "F" { tab.press("enter") }
    tab.hover("Explain Net Profits")
    buttons = tab.bounding_boxes(css("button"))
    tab.pointer_down()
    expect tab.bounding_boxes(css("button")) == buttons

    // It slides off, so it's no click on the button.
    tab.hover(css(".standings thead"))
    tab.pointer_up()
    expect (both_cells(tab, net, chem)[0], tab.count(css(".toast"))) == (cell, warnings)
    if warnings > 0 { tab.click("Dismiss") }
  }
}

test "a click does just what going to the same control by the keyboard does" {
  set_time_limit(120s)
  (target, typed) = each(
    ("Explain Dorm Storm", "2-0"),
    ("Explain Dorm Storm", "2-"),
    ("Reinstate Late Additions", "2-0"),
    ("Chem Kickers to beat Net Profits", "2-0"),
    ("Erase all pencil", "2-0"),
    ("Bio Hazards against Office Hours", "2-0"),
    ("Official", "2-0"),
    ("Official", "2-"),
    ("Undo", "2-0"),
    ("Rules", "2-0"),
  )
  (mouse, keyboard) = (open_with_most_buttons("one"), open_with_most_buttons("another"))
  for tab in [mouse, keyboard] { tab.type(field(net, chem), typed) }
  mouse.click(target)
  keyboard.press_in(target, "enter")
  expect mouse.texts(css("main, dialog, .toast")) == keyboard.texts(css("main, dialog, .toast"))
  expect mouse.stored(:unsent, "leagues") == keyboard.stored(:unsent, "leagues")
}

test "a click does what its button offered, though the typed score changes or removes that button" {
  set_time_limit(120s)
  tab = open_tab("/")
  tab.click("Pencil")
  tab.type(field(net, chem), "2-0")
  match each("follow", "pick", "redo") {
    "follow" => {
      tab.click("Follow Net Profits")
      expect tab.is_visible("Why Net Profits would be 3rd")
    }
    "pick" => {
      tab.click("Net Profits to beat Chem Kickers")
      expect both_cells(tab, net, chem) == ["1–0", "0–1"]
    }
    else => {
      tab.press("enter")
      tab.click("Undo")
      tab.type(field(bio, hours), "4-1")
      tab.click("Redo")
      expect both_cells(tab, net, chem) + both_cells(tab, bio, hours)
        == ["2–0", "0–2", "4–1", "1–4"]
    }
  }
}

test "the warning about a name that's taken doesn't get in the way of a tap on Done" {
  tab = open_on_a_phone(390)
  tab.resize(390, 640)
  tab.tap("Teams")
  tab.type("Name of Thesis Defense", "Net Profits")
  tab.tap("Done")
  expect tab.count(css("dialog[open]")) == 0 and tab.has_text(css(".toast"), "wasn't renamed")
}
