import test_tabs { css, open_tab }
import ./steps { bio, column, enter, hours, ranked }

with test_tabs

test "every figure in the sample's standings is right" {
  tab = open_tab("/")
  expect ranked(tab) == "1 Goal, 2 Office, 3 Thesis, 4 Bio, 5 Net, 6 Dorm, 7 Chem, 8 Late"
  expect column(tab, "games") == "6 6 6 6 6 6 5 5"
  expect column(tab, "record") == "5–0–1 3–1–2 2–2–2 2–2–2 2–2–2 1–0–5 0–4–1 0–4–1"
  expect column(tab, "difference") == "+10 +6 +1 0 +4 +2 −9 −14"
  expect column(tab, "points") == "16 11 8 8 8 8 1 0"
  expect tab.texts(css(".outlook")).join(", ")
    == "Clinched, In for now, In for now, In for now, Out for now, Out for now, Eliminated, Eliminated"
  expect tab.texts(css(".reason p"))[1] == "Alone on 11 points, 3 clear of the next team."
  expect tab.texts(css(".cutoff")) == ["Playoff line"]
  expect tab.texts(css(".cutoff + tr .team-name")) == ["Net Profits"]
}

test "a game that's typed into both of its cells counts once" {
  tab = open_tab("/")
  enter(tab, bio, hours, "2-0")
  enter(tab, hours, bio, "0-2")
  expect ranked(tab) == "1 Goal, 2 Bio, 3 Office, 4 Net, 5 Dorm, 6 Thesis, 7 Chem, 8 Late"
  expect column(tab, "games") == "6 7 7 6 6 6 5 5"
  expect column(tab, "points") == "16 11 11 8 8 8 1 0"
}
