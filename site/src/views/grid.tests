import test_tabs { css, open_tab }
import ./steps { bio, both_cells, chem, dorm, enter, field, hours }

with test_tabs

test "each row tells its games from its own side" {
  tab = open_tab("/")
  expect tab.texts(css(".cross tbody tr:nth-child(1) td"))
    == ["", "2–2", "1–1", "1–3", "FW", "2–0", "", "0–3"]
  expect tab.texts(css(".cross tbody tr:nth-child(5) td"))
    == ["FL", "C", "1–1", "1–3", "", "0–6", "2–5", ""]
}

test "a score is mirrored, can be replaced from the other side, and outlasts a reload" {
  tab = open_tab("/")
  enter(tab, bio, hours, "4-1")
  expect both_cells(tab, bio, hours) == ["4–1", "1–4"]
  expect tab.is_visible("Bio Hazards beat Office Hours, 4–1.")
  enter(tab, hours, bio, "fw")
  expect tab.is_visible("Bio Hazards forfeited to Office Hours.")
  tab.reload()
  expect both_cells(tab, bio, hours) == ["FL", "FW"]
}

test "the mirror follows the typing, and Escape brings back the old score" {
  tab = open_tab("/")
  tab.type("Bio Hazards against Chem Kickers", "7-")
  expect tab.texts(css(".mirror")) == ["…"]
  tab.type("Bio Hazards against Chem Kickers", "7-0")
  expect tab.texts(css(".mirror")) == ["0–7"]
  tab.press("escape")
  expect both_cells(tab, bio, chem) == ["2–2", "2–2"]
  expect tab.value(field(bio, chem)) == ""
}

test "a mistake is kept for correcting, and leaving it says that it wasn't saved" {
  tab = open_tab("/")
  enter(tab, bio, chem, "1000-1")
  expect tab.is_visible("A score can't be over 999.")
  tab.press("down")
  expect tab.is_focused(field(bio, chem)) and tab.value(field(bio, chem)) == "1000-1"

  tab.click(field(bio, dorm))
  expect tab.is_visible("“1000-1” wasn't saved. A score can't be over 999.")
  expect both_cells(tab, bio, chem) == ["2–2", "2–2"]
  expect tab.value(field(bio, chem)) == "" and tab.value(field(bio, dorm)) == ""
}

test "leaving a cell enters its score there, and nowhere else" {
  tab = open_tab("/")
  tab.type(field(bio, chem), "5 0")
  tab.press(each("tab", "right"))
  expect tab.is_focused(field(bio, dorm))
  expect both_cells(tab, bio, chem) == ["5–0", "0–5"]
  expect both_cells(tab, bio, dorm) == ["1–1", "1–1"]
}

test "the arrows step over the diagonal, and stop at the edges" {
  tab = open_tab("/")
  tab.click(field(bio, chem))
  tab.press("left")
  tab.press("up")
  expect tab.is_focused(field(bio, chem))
  tab.press("down")
  expect tab.is_focused(field(dorm, chem))
}

test "a code can be picked from the key, and Delete erases both cells" {
  tab = open_tab("/")
  expect tab.is_disabled("Forfeit loss")
  tab.click(field(bio, chem))
  tab.click("Forfeit loss")
  expect both_cells(tab, bio, chem) == ["FL", "FW"]
  tab.press_in(field(chem, bio), "delete")
  expect both_cells(tab, bio, chem) == ["", ""]
}

test "two tabs that are typing at once both have their scores kept" {
  (one, other) = (open_tab("/"), open_tab("/"))
  one.type(field(bio, hours), "1-0")
  enter(other, bio, chem, "9-0")
  one.press("enter")
  for tab in [one, other] {
    expect both_cells(tab, bio, hours) + both_cells(tab, bio, chem) == ["1–0", "0–1", "9–0", "0–9"]
  }
}

test "the browser asks before dropping a score that shows in both cells but isn't entered" {
  tab = open_tab("/")
  tab.type(field(bio, hours), "4-1")
  tab.reload()
  expect tab.browser_messages() == ["Leave site?"]
}

test "two teams from one house can be told apart in the grid's rows" {
  tab = open_tab("/")
  steps.create_league(tab, "Greek", "Sigma Alpha Epsilon Gold\nSigma Alpha Epsilon Purple")
  expect not tab.overflows_horizontally(css(".cross tbody .team-name"))
}
