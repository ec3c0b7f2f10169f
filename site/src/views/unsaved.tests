import test_tabs { open_tab }

with test_tabs

test "leaving asks just while some typing would be lost" {
  set_time_limit(120s)
  (opener, label, typed, finisher) = each(
    ("Official", "Bio Hazards against Office Hours", "4-1", "Pencil"),
    ("Pencil", "Bio Hazards against Office Hours", "4-1", "Official"),
    ("New league", "League name", "Dodgeball", "Cancel"),
    ("New league", "Teams, one on each line", "Ants\nBees", "Cancel"),
    ("Teams", "League name", "Spring Soccer", "Done"),
    ("Teams", "Name of Dorm Storm", "Drizzle", "Done"),
    ("Teams", "New team", "Walk Ons", "Done"),
    ("Rules", "Win", "2", "Save rules"),
  )
  tab = open_tab("/")
  tab.click(opener)
  tab.reload()
  expect tab.browser_messages().is_empty()

  for is_finished in [false, true] {
    tab.click(opener)
    tab.type(label, typed)
    if is_finished { tab.click(finisher) }
    tab.reload()

    // Only the first of these two reloads asks.
    expect tab.browser_messages() == ["Leave site?"]
  }
}
