import json
import test_tabs { BrowserTab, css, open_blank_tab, open_tab, wait }
import ./core/outcome { Outcome }
import ./views/steps { add_team, bio, both_cells, chem, create_league, enter, hours }

with test_tabs

const not_saved = "couldn't be saved"

fn open_with_save(text: Str) -> BrowserTab {
  tab = open_blank_tab()
  tab.store(:local, "leagues", text)
  tab.visit("/")
  tab
}

fn says(tab: BrowserTab, words: Str) -> Bool { tab.has_text(css("body"), words) }

test "a save that can't be read is left alone, and set aside when a score replaces it" {
  good = json.encode(cabinet.with_samples())
  damaged = each(good.first_bytes(500), good.replace(`"teams":[0,1`, `"teams":[1,1`))
  tab = open_with_save(damaged)
  tab.click("Pencil")
  tab.reload()
  expect says(tab, "couldn't be read") and tab.stored(:local, "leagues") == damaged

  enter(tab, bio, hours, "4-1")
  enter(tab, bio, chem, "9-0")
  tab.reload()
  expect tab.stored(:local, "leagues.unread") == damaged
  expect both_cells(tab, bio, hours) == ["4–1", "1–4"] and not says(tab, "couldn't be read")
}

test "a second save that can't be read doesn't push out the first" {
  tab = open_with_save("the first")
  enter(tab, bio, hours, "4-1")
  tab.store(:local, "leagues", "the second")
  enter(tab, bio, hours, "4-2")
  expect tab.stored(:local, "leagues.unread") == "the first"
  expect tab.stored(:local, "leagues.unread.2") == "the second"
}

test "a save that can't be read isn't replaced until there's room to set it aside" {
  tab = open_with_save("a season's scores")
  tab.set_storage_full(true)
  enter(tab, bio, hours, "4-1")
  expect says(tab, not_saved) and tab.stored(:local, "leagues") == "a season's scores"

  tab.set_storage_full(false)
  enter(tab, bio, chem, "9-0")
  expect tab.stored(:local, "leagues.unread") == "a season's scores"
}

test "an unreadable save that's too large to copy is kept, though the samples would fit" {
  set_time_limit(120s)

  // A site has about 5 MB.
  tab = open_with_save("x".repeat(3_000_000))
  enter(tab, bio, hours, "4-1")
  expect says(tab, not_saved) and tab.stored(:local, "leagues")?.size == 3_000_000
}

// One score has been saved, and then another has found storage full.
fn open_with_unsaved_score() -> BrowserTab {
  tab = open_tab("/")
  enter(tab, bio, chem, "9-0")
  tab.set_storage_full(true)
  enter(tab, bio, hours, "4-1")
  tab
}

fn three_scores(tab: BrowserTab) -> List<Text> {
  [(bio, chem), (bio, hours), (chem, hours)].map(game => both_cells(tab, game.0, game.1)[0])
}

test "when storage is full, the page says so, and the last good save is kept" {
  tab = open_with_unsaved_score()
  expect says(tab, not_saved) and both_cells(tab, bio, hours) == ["4–1", "1–4"]
  tab.reload()
  expect both_cells(tab, bio, chem) + both_cells(tab, bio, hours) == ["9–0", "0–9", "", ""]
}

test "the warning stays until a change is saved, which saves the earlier ones too" {
  tab = open_with_unsaved_score()
  enter(tab, chem, hours, "7-0")
  wait(1m)
  expect says(tab, not_saved) and not tab.is_visible("Dismiss")

  tab.set_storage_full(false)
  enter(tab, bio, chem, "8-0")
  expect not says(tab, not_saved)
  tab.reload()
  expect three_scores(tab) == ["8–0", "4–1", "7–0"]
}

test "a score that couldn't be saved is in a backup" {
  tab = open_with_unsaved_score()
  tab.click("More")
  tab.click("Download a backup")
  backup = json.decode<League>(tab.downloads()[0].text())
  expect backup.official.results.get(bio, hours) is some(:played(4, 1))
}

test "a tab with an unsaved score can't write over what another has saved since" {
  tab = open_with_unsaved_score()
  tab.set_storage_full(false)
  enter(open_tab("/"), chem, hours, "7-0")
  theirs = tab.stored(:local, "leagues")
  enter(tab, bio, chem, "8-0")
  expect says(tab, not_saved) and tab.stored(:local, "leagues") == theirs
  tab.click("Undo")
  expect says(tab, not_saved) and tab.stored(:local, "leagues") == theirs

  // With nothing unsaved left, it catches up.
  tab.click("Undo")
  expect not says(tab, not_saved) and tab.stored(:local, "leagues") == theirs
  expect three_scores(tab) == ["9–0", "", "7–0"] and tab.is_disabled("Undo")
}

test "Undo can't erase a save that this tab hasn't heard of yet" {
  tab = open_tab("/")
  enter(tab, bio, chem, "9-0")
  var newer = json.decode<Cabinet>(tab.stored(:local, "leagues") else "")
  newer.apply(newer.last_changed, :record(chem, hours, Outcome.played(7, 0)))
  tab.store(:local, "leagues", json.encode(newer), is_heard: false)
  tab.click("Undo")
  tab.reload()
  expect three_scores(tab) == ["9–0", "", "7–0"]
}

// A test can't kill its browser, so it starts another with just what a crash is sure to leave.
fn after_a_crash(tab: BrowserTab) -> BrowserTab {
  restarted = open_blank_tab(browser: "restarted")
  for key in tab.stored_keys(:unsent) { restarted.store(:unsent, key, tab.stored(:unsent, key)) }
  restarted.visit("/")
  restarted
}

test "a score outlasts a crash" {
  tab = open_tab("/")
  enter(tab, bio, hours, "4-1")
  expect both_cells(after_a_crash(tab), bio, hours) == ["4–1", "1–4"]
}

test "so does each other kind of change" {
  set_time_limit(120s)
  tab = open_tab("/")
  match each("league", "team", "pencil", "rules", "undo") {
    "league" => create_league(tab, "Dodgeball", "Ants\nBees")
    "team" => add_team(tab, "Walk Ons")
    "pencil" => for button in ["Pencil", "Office Hours to beat Bio Hazards", "Official"] {
      tab.click(button)
    }
    "rules" => for button in ["Rules", "Remove Head-to-head points", "Save rules"] {
      tab.click(button)
    }
    else => {
      for name in ["Walk Ons", "Stand Ins"] { add_team(tab, name) }
      tab.click("Undo")
    }
  }

  expect after_a_crash(tab).texts(css("main")) == tab.texts(css("main"))
  expect tab.stored_keys(:local).is_empty()
}
