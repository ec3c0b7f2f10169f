import test_tabs { BrowserTab, css, open_tab }
import ../core/samples
import ./steps { choose_to_withdraw, column, open_on_a_laptop }

with test_tabs

test "the downloaded standings are the official ones, even from the pencil's side" {
  tab = open_tab("/")
  tab.click("Pencil")
  tab.click("Late Additions to beat Thesis Defense")
  rows = steps.download_standings(tab)
  expect rows.size == 9
  expect rows[1].starts_with("1,Goal Diggers,6,5,0,1,0,14,4,16,Clinched,Alone on 16 points")
  expect rows[8].starts_with("8,Late Additions,5,0,4,1,1,4,18,0,Eliminated,")
}

test "a backup opens beside the league that it came from" {
  tab = open_tab("/")
  steps.enter(tab, steps.dorm, steps.goal, "1-0")
  backup = steps.download_backup(tab)
  tab.click("Undo")
  steps.open_backup(tab, backup)
  expect tab.texts(css(".league")) == ["Co-Rec Soccer (sample) (2)"]
  expect column(tab, "points") == "16 11 11 8 8 8 1 0"
  steps.open_league(tab, "Co-Rec Soccer (sample)")
  expect column(tab, "points") == "16 11 8 8 8 8 1 0"
}

test "a file that isn't a backup, or that lists a team twice, is refused" {
  doubled = json.encode(samples.soccer()).replace(`"teams":[0,1`, `"teams":[1,1`)
  tab = open_tab("/")
  steps.open_backup(tab, each("\{}", doubled))
  expect tab.is_visible("That file isn't a backup from this page.")
}

test "a spreadsheet is kept from turning a team's name into a date or a number" {
  tab = open_tab("/")
  steps.create_league(tab, "Dodgeball", "7-11\n007\nOwls")
  steps.enter(tab, 0, 2, "FW")
  rows = steps.download_standings(tab)
  expect rows[1].starts_with("1,'7-11,1,") and rows[2].starts_with("2,'007,0,")
  expect rows[3].starts_with("3,Owls,1,0,1,0,1,0,3,-1,")
}

test "the message about an opened backup keeps clear of the buttons in Rules and Withdraw" {
  set_time_limit(120s)
  (form, confirm) = each(("Rules", "Save rules"), ("Withdraw", "Confirm withdrawal"))
  tab = open_on_a_laptop()
  steps.open_backup(tab, json.encode(samples.soccer()))
  if form == "Withdraw" { choose_to_withdraw(tab, "Goal Diggers") } else { tab.click(form) }

  for (width, height) in [(1280, 800), (1280, 900), (1024, 700), (375, 800)] {
    tab.resize(width, height)
    tab.focus(confirm)
    message = tab.bounding_box(css(".toast"))
    expect tab.has_text(css(".toast"), "Opened") and message.y >= 0.0
    for button in [confirm, "Cancel"] {
      expect (width, height, message.overlaps(tab.bounding_box(button))) == (width, height, false)
    }
  }
}

fn message_position(tab: BrowserTab) -> Text {
  expect tab.has_text(css(".toast"), "Opened")
  message = tab.bounding_box(css(".toast"))
  if message.y < 100.0 { "top" } else if message.y > 700.0 { "bottom" } else { "middle" }
}

test "a message moves to the top while Rules is open, and stays at the bottom for Teams" {
  set_time_limit(120s)
  tab = open_on_a_laptop()
  steps.open_backup(tab, json.encode(samples.soccer()))
  expect message_position(tab) == "bottom"
  for (button, position) in [("Rules", "top"), ("Cancel", "bottom"), ("Teams", "bottom")] {
    tab.click(button)
    expect (button, message_position(tab)) == (button, position)
  }
}
