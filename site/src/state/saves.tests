// Saves that fail, outlast a crash or come from an earlier build.
import json
import random
import test_tabs { BrowserTab, css, open_tab, wait }
import extra/undo
import ../core/fixtures { earlier_save }
import ../core/league { League }
import ../core/outcome { Outcome }
import ../views/steps {
  add_team, bio, both_cells, chem, click_all, create_league, download_backup, enter, hours,
  open_league, open_with_save, says,
}

with test_tabs

const not_saved = "couldn't be saved"

// One score has been saved, and then another has found storage full.
fn open_with_unsaved_score() -> BrowserTab {
  tab = open_tab("/")
  enter(tab, bio, chem, "9-0")
  tab.set_storage_full(true)
  enter(tab, bio, hours, "4-1")
  tab
}

fn three_scores(tab: BrowserTab) -> List<Text> {
  [(bio, chem), (bio, hours), (chem, hours)].map(game => both_cells(tab, game.0, game.1)[0])
}

test "when storage is full, the page says so, and the last good save is kept" {
  tab = open_with_unsaved_score()
  expect says(tab, not_saved) and both_cells(tab, bio, hours) == ["4–1", "1–4"]
  tab.reload()
  expect both_cells(tab, bio, chem) + both_cells(tab, bio, hours) == ["9–0", "0–9", "", ""]
}

test "the warning stays until a change is saved, which saves the earlier ones too" {
  tab = open_with_unsaved_score()
  enter(tab, chem, hours, "7-0")
  wait(1m)
  expect says(tab, not_saved) and not tab.is_visible("Dismiss")

  tab.set_storage_full(false)
  enter(tab, bio, chem, "8-0")
  expect not says(tab, not_saved)
  tab.reload()
  expect three_scores(tab) == ["8–0", "4–1", "7–0"]
}

test "a score that couldn't be saved is in a backup" {
  tab = open_with_unsaved_score()
  backup = json.decode<League>(download_backup(tab))
  expect backup.official.results.get(bio, hours) is some(:played(4, 1))
}

test "a tab with an unsaved score can't write over what another has saved since" {
  tab = open_with_unsaved_score()
  tab.set_storage_full(false)
  enter(open_tab("/"), chem, hours, "7-0")
  theirs = tab.stored(:unsent, "leagues")
  enter(tab, bio, chem, "8-0")
  expect says(tab, not_saved) and tab.stored(:unsent, "leagues") == theirs
  tab.click("Undo")
  expect says(tab, not_saved) and tab.stored(:unsent, "leagues") == theirs

  // With nothing unsaved left, it catches up.
  tab.click("Undo")
  expect not says(tab, not_saved) and tab.stored(:unsent, "leagues") == theirs
  expect three_scores(tab) == ["9–0", "", "7–0"] and tab.is_disabled("Undo")
}

test "Undo can't erase a save that this tab hasn't heard of yet" {
  tab = open_tab("/")
  enter(tab, bio, chem, "9-0")
  var newer = json.decode<Cabinet>(tab.stored(:unsent, "leagues") else "")
  newer.apply(newer.last_changed, :record(chem, hours, Outcome.played(7, 0)))
  tab.store(:unsent, "leagues", json.encode(newer), is_heard: false)
  tab.click("Undo")
  tab.reload()
  expect three_scores(tab) == ["9–0", "", "7–0"]
}

// A test can't kill its browser, so it starts another with just what a crash is sure to leave.
fn after_a_crash(tab: BrowserTab) -> BrowserTab {
  restarted = open_tab("/", browser: "restarted")
  for key in tab.stored_keys(:unsent) { restarted.store(:unsent, key, tab.stored(:unsent, key)) }
  restarted.reload()
  restarted
}

test "a score outlasts a crash" {
  tab = open_tab("/")
  enter(tab, bio, hours, "4-1")
  expect both_cells(after_a_crash(tab), bio, hours) == ["4–1", "1–4"]
}

test "so does each other kind of change" {
  set_time_limit(120s)
  tab = open_tab("/")
  match each("league", "team", "pencil", "rules", "undo") {
    "league" => create_league(tab, "Dodgeball", "Ants\nBees")
    "team" => add_team(tab, "Walk Ons")
    "pencil" => click_all(tab, ["Pencil", "Office Hours to beat Bio Hazards", "Official"])
    "rules" => click_all(tab, ["Rules", "Remove Head-to-head points", "Save rules"])
    else => {
      for name in ["Walk Ons", "Stand Ins"] { add_team(tab, name) }
      tab.click("Undo")
    }
  }

  expect after_a_crash(tab).texts(css("main")) == tab.texts(css("main"))
  expect tab.stored_keys(:local).is_empty()
}

test "leagues that an earlier build saved are carried on, and its copy is left alone" {
  tab = open_with_save(:local, earlier_save)
  enter(tab, 0, 2, "4-1")
  for opened in [open_tab("/"), after_a_crash(tab)] {
    expect both_cells(opened, 0, 1) + both_cells(opened, 0, 2) == ["9–0", "0–9", "4–1", "1–4"]
  }

  expect tab.stored(:local, "leagues") == earlier_save
}

test "so is a score that an earlier build's tab saves before the first change here" {
  tab = open_with_save(:local, earlier_save)
  tab.store(:local, "leagues", earlier_save.replace("[9,0]", "[8,0]"))
  enter(tab, 0, 2, "4-1")
  tab.reload()
  expect both_cells(tab, 0, 1) + both_cells(tab, 0, 2) == ["8–0", "0–8", "4–1", "1–4"]
}

// The backups of someone who does all that the warning says.
fn heed_warning(tab: BrowserTab) -> List<League> {
  click_all(tab, tab.texts(css(".not-saved button")))
  tab.downloads().map(file => json.decode<League>(file.text()))
}

test "heeding the warning keeps an unsaved score, though another league is open" {
  tab = open_with_unsaved_score()
  open_league(tab, "Open Volleyball (sample)")
  expect heed_warning(tab).any(it => it.official.results.get(bio, hours) is some(:played(4, 1)))
}

test "the warning's buttons fit a phone" {
  tab = open_with_unsaved_score()
  create_league(tab, "Dodgeball", "Ants\nBees")
  tab.resize(375, 800)
  expect tab.count(css(".not-saved button")) == 2 and not tab.overflows_horizontally(css("html"))
}

test "the warning backs up just the leagues that a reload would lose something from" {
  set_time_limit(120s)
  var dice = random.new(each(0..4)), expected = cabinet.with_samples()
  var steps = undo.History<Cabinet>.new()
  tab = open_tab("/")
  for at in 0..8 {
    tab.set_storage_full(at >= 2 and at != 4)
    match if at == 0 { 0 } else { dice.below(4) } {
      0 | 1 => {
        id = expected.leagues.keys()[dice.below(expected.leagues.size)]
        open_league(tab, expected.leagues[id].title)
        enter(tab, 0, 1, "{10 + at}-0")
        steps.change(edit expected, it => it.apply(id, :record(0, 1, Outcome.played(10 + at, 0))))
      }
      2 if steps.undo(edit expected) => tab.click("Undo")
      else => {
        create_league(tab, "League {at}", "Ants\nBees")
        steps.change(edit expected, it => it.add(League("League {at}", ["Ants", "Bees"])))
      }
    }
  }

  kept = json.decode<Cabinet>(tab.stored(:unsent, "leagues") else "").leagues.values()
  expect heed_warning(tab) == expected.leagues.values().filter(league => not kept.has(league))
}

test "the browser asks before dropping a score that couldn't be saved" {
  tab = open_with_unsaved_score()
  tab.reload()
  expect tab.browser_messages() == ["Leave site?"]
}
