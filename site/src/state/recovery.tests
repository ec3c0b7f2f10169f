// Saves that can't be read, as a whole or in part.
import json
import random
import test_tabs { BrowserTab, css, open_tab, role, wait }
import ../core/cabinet { Cabinet }
import ../core/damage { three_leagues }
import ../core/fixtures { earlier_save }
import ../core/league { League }
import ../views/steps {
  bio, both_cells, chem, create_league, download_backup, enter, hours, last_download, open_league,
  open_with_save, says,
}

with test_tabs

const sample_titles: List<Text> = ["Open Volleyball (sample)", "Co-Rec Soccer (sample)"]

fn saved_text(tab: BrowserTab) -> Text {
  tab.stored(:unsent, "leagues") else panic("nothing has been saved")
}

fn titles(tab: BrowserTab) -> List<Text> {
  tab.click(css(".league"))
  listed = tab.texts(role(:menuitemradio))
  tab.press("escape")
  listed
}

fn warnings(tab: BrowserTab) -> List<Text> { tab.texts(css(".page > .alert")) }

fn download_from_warning(tab: BrowserTab) -> Text {
  tab.click("Download the saved text")
  last_download(tab)
}

fn download_set_aside(tab: BrowserTab) -> List<Text> {
  var texts = List<Text>()
  loop {
    tab.click("More")
    item = "Download unreadable save {texts.size + 1}"
    if not tab.is_visible(item) { break }
    tab.click(item)
    texts.push(last_download(tab))

    // Chromium drops an eleventh download in one second.
    if texts.size % 5 == 0 { wait(2s) }
  }

  tab.press("escape")
  texts
}

test "a save that can't be read is reported" {
  tab = open_with_save(:local, "not a cabinet")
  expect tab.has_text(css(".alert"), "couldn't be read")
}

test "a save that can't be read is left alone, and set aside when a score replaces it" {
  good = json.encode(cabinet.with_samples())
  damaged = each(good.first_bytes(500), good.replace(`"teams":[0,1`, `"teams":[1,1`))
  tab = open_with_save(:unsent, damaged)
  tab.click("Pencil")
  tab.reload()
  expect says(tab, "couldn't be read") and tab.stored(:unsent, "leagues") == damaged

  enter(tab, bio, hours, "4-1")
  enter(tab, bio, chem, "9-0")
  tab.reload()
  expect tab.stored(:unsent, "leagues.unread") == damaged
  expect both_cells(tab, bio, hours) == ["4–1", "1–4"] and not says(tab, "couldn't be read")
}

test "a second save that can't be read doesn't push out the first" {
  tab = open_with_save(:unsent, "the first")
  enter(tab, bio, hours, "4-1")
  tab.store(:unsent, "leagues", "the second")
  enter(tab, bio, hours, "4-2")
  expect tab.stored(:unsent, "leagues.unread") == "the first"
  expect tab.stored(:unsent, "leagues.unread.2") == "the second"
}

test "a save that can't be read isn't replaced until there's room to set it aside" {
  tab = open_with_save(:unsent, "a season's scores")
  tab.set_storage_full(true)
  enter(tab, bio, hours, "4-1")
  expect says(tab, "couldn't be saved") and tab.stored(:unsent, "leagues") == "a season's scores"

  tab.set_storage_full(false)
  enter(tab, bio, chem, "9-0")
  expect tab.stored(:unsent, "leagues.unread") == "a season's scores"
}

test "an unreadable save that's too large to copy is kept, though the samples would fit" {
  set_time_limit(120s)

  // A site has about 5 MB.
  tab = open_with_save(:unsent, "x".repeat(3_000_000))
  enter(tab, bio, hours, "4-1")
  expect says(tab, "couldn't be saved") and tab.stored(:unsent, "leagues")?.size == 3_000_000
}

test "an earlier build's save that can't be read is reported until a change is saved" {
  tab = open_with_save(:local, "a season's scores")
  expect says(tab, "couldn't be read")
  enter(tab, bio, hours, "4-1")
  expect not says(tab, "couldn't be read") and tab.stored(:local, "leagues") == "a season's scores"
}

test "an open tab's own leagues aren't called samples when the save turns unreadable" {
  tab = open_tab("/")
  create_league(tab, "Dodgeball", "Ants\nBees")
  tab.store(:unsent, "leagues", "not a cabinet")
  expect tab.texts(css(".league")) == ["Dodgeball"] and says(tab, "couldn't be read")
  expect not says(tab, "these are the samples")
  tab.reload()
  expect tab.browser_messages() == ["Leave site?"]
}

test "an unreadable save is always reported, with what's shown in its place" {
  set_time_limit(120s)
  (old_text, stand_in) = each(
    ("junk", "these are the samples"),
    (earlier_save[..], "this is an older copy"),
    (`{"leagues":[]}`, "this is an older copy"),
  )
  tab = open_with_save(:local, old_text)
  tab.store(:unsent, "leagues", "not a cabinet")
  expect says(tab, "couldn't be read, so {stand_in}.")
  tab.reload()
  expect says(tab, "couldn't be read, so {stand_in}.")
}

test "a damaged league leaves the others open, and its text outlasts the next score" {
  set_time_limit(120s)
  tab = open_tab("/")
  create_league(tab, "Dodgeball", "Ants\nBees")
  enter(tab, 0, 1, "4-1")
  create_league(tab, "Futsal", "Cats\nDogs\nEels")
  damaged = saved_text(tab).replace(`"teams":[0,1,2]`, `"teams":[0,1,1]`)
  tab.store(:unsent, "leagues", damaged)
  tab.reload()
  expect titles(tab) == sample_titles + ["Dodgeball"]
  expect tab.texts(css(".league")) == ["Dodgeball"] and both_cells(tab, 0, 1) == ["4–1", "1–4"]
  expect tab.has_text(css(".page > .alert"), "One league couldn't be read")
  expect download_from_warning(tab) == damaged and saved_text(tab) == damaged

  enter(tab, 0, 1, "5-1")
  expect warnings(tab).is_empty() and download_set_aside(tab) == [damaged]
  tab.reload()
  expect titles(tab) == sample_titles + ["Dodgeball"] and both_cells(tab, 0, 1) == ["5–1", "1–5"]
  expect warnings(tab).is_empty() and download_set_aside(tab) == [damaged]
}

test "a save that's cut off can be downloaded, and so can a second that can't be read" {
  set_time_limit(120s)
  tab = open_tab("/")
  create_league(tab, "Dodgeball", "Ants\nBees")
  cut_off: Text = saved_text(tab).first_bytes(500)
  tab.store(:unsent, "leagues", cut_off)
  tab.reload()
  expect titles(tab) == sample_titles
  expect tab.has_text(css(".page > .alert"), "couldn't be read, so these are the samples.")
  expect download_from_warning(tab) == cut_off

  enter(tab, bio, hours, "4-1")
  tab.store(:unsent, "leagues", "the second")
  tab.reload()
  enter(tab, bio, hours, "4-2")
  expect warnings(tab).is_empty() and download_set_aside(tab) == [cut_off, "the second"]
}

fn backups(tab: BrowserTab) -> List<League> {
  titles(tab).map(title => {
    open_league(tab, title)
    json.decode<League>(download_backup(tab))
  })
}

type Arrival = reloaded | from_an_earlier_build | while_open

test "whatever the damage, the other leagues open as they were, and the text is kept" {
  set_time_limit(120s)
  (arrival, spoiled) = (each(Arrival.all), each(1, 2))
  var dice = random.new(Int(arrival) * 2 + spoiled), ids: List<Int> = [0, 1, 2]
  dice.shuffle(edit ids)
  text = damage.spoil(three_leagues(), ids[..spoiled], edit dice)
  intact = three_leagues().leagues.filter((id, _) => not ids[..spoiled].has(id)).values()

  tab = open_with_save(if arrival is :from_an_earlier_build { :local } else { :unsent }, text)
  if arrival is :while_open {
    tab.store(:unsent, "leagues", json.encode(cabinet.with_samples()))
    tab.reload()
    enter(tab, bio, hours, "4-1")
    tab.store(:unsent, "leagues", text)
    expect tab.is_disabled("Undo")
  }

  how_many = if spoiled == 1 { "One league" } else { "2 leagues" }
  expect tab.has_text(css(".page > .alert"), "{how_many} couldn't be read")
  expect backups(tab) == intact and download_from_warning(tab) == text

  enter(tab, 0, 1, "9-0")
  tab.click("Undo")
  tab.reload()
  expect warnings(tab).is_empty() and backups(tab) == intact and download_set_aside(tab) == [text]
}

fn with_last_league_spoiled() -> Text {
  var dice = random.new(0)
  damage.spoil(three_leagues(), [2], edit dice)
}

test "a tab that hasn't heard of the damage still keeps the leagues that read" {
  tab = open_tab("/")
  create_league(tab, "Cup", "Ants\nBees")
  tab.store(:unsent, "leagues", with_last_league_spoiled(), is_heard: false)
  tab.click("Undo")
  expect titles(tab) == ["Dodgeball", "Futsal"] and tab.is_disabled("Undo")
  expect download_set_aside(tab) == [with_last_league_spoiled()]
}

test "a partly damaged save isn't replaced until there's room to set it aside" {
  tab = open_with_save(:unsent, with_last_league_spoiled())
  tab.set_storage_full(true)
  enter(tab, 0, 1, "9-0")
  expect tab.texts(css(".not-saved button")) == ["Back up Futsal"]
  expect download_from_warning(tab) == with_last_league_spoiled()
  expect saved_text(tab) == with_last_league_spoiled()

  tab.set_storage_full(false)
  enter(tab, 0, 2, "8-0")
  tab.reload()
  expect both_cells(tab, 0, 1) + both_cells(tab, 0, 2) == ["9–0", "0–9", "8–0", "0–8"]
  expect titles(tab) == ["Dodgeball", "Futsal"]
  expect download_set_aside(tab) == [with_last_league_spoiled()]
}

test "a tab with an unsaved score keeps it, and can't write over the leagues that still read" {
  tab = open_tab("/")
  tab.set_storage_full(true)
  enter(tab, bio, hours, "4-1")
  tab.set_storage_full(false)
  tab.store(:unsent, "leagues", with_last_league_spoiled())
  expect both_cells(tab, bio, hours) == ["4–1", "1–4"]
  enter(tab, bio, hours, "5-1")
  expect tab.texts(css(".not-saved button")) == ["Back up Co-Rec Soccer (sample)"]
  expect saved_text(tab) == with_last_league_spoiled()
}

test "with no league that reads, the samples stand in" {
  var dice = random.new(0)
  text = damage.spoil(three_leagues(), [0, 1, 2], edit dice)
  tab = open_with_save(:unsent, text)
  expect titles(tab) == sample_titles and download_from_warning(tab) == text
  expect tab.has_text(css(".page > .alert"), "so these are the samples.")
}

test "damage that's outside every league hides none" {
  text = json.encode(three_leagues()).replace(`"next_id":3`, `"next_id":"three"`)
  tab = open_with_save(:unsent, text)
  expect backups(tab) == three_leagues().leagues.values() and download_from_warning(tab) == text
  expect tab.has_text(css(".page > .alert"), "every league is here")
}

test "each text that was set aside is offered, oldest first, even with no league to open" {
  set_time_limit(120s)
  tab = open_with_save(:unsent, json.encode(Cabinet {}))
  expect not tab.is_visible("More")
  texts = List.filled_by(11, at => "text {at}")
  tab.store(:local, "leagues.unread", texts[0])
  for at in 1..11 {
    tab.store(:unsent, if at == 1 { "leagues.unread" } else { "leagues.unread.{at}" }, texts[at])
  }

  expect download_set_aside(tab) == texts and warnings(tab).is_empty()
}
