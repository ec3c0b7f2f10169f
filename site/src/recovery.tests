import test_tabs { BrowserTab, css, open_tab, role }
import ./views/steps { bio, both_cells, create_league, enter, hours, open_league }

with test_tabs

const sample_titles: List<Text> = ["Open Volleyball (sample)", "Co-Rec Soccer (sample)"]

fn saved_text(tab: BrowserTab) -> Text {
  tab.stored(:unsent, "leagues") else panic("nothing has been saved")
}

fn titles(tab: BrowserTab) -> List<Text> {
  tab.click(css(".league"))
  listed = tab.texts(role(:menuitemradio))
  tab.press("escape")
  listed
}

fn warnings(tab: BrowserTab) -> List<Text> { tab.texts(css(".page > .alert")) }

fn last_download(tab: BrowserTab) -> Text {
  tab.downloads().last()?.text() else panic("nothing was downloaded")
}

fn download_from_warning(tab: BrowserTab) -> Text {
  tab.click("Download the saved text")
  last_download(tab)
}

fn download_set_aside(tab: BrowserTab) -> List<Text> {
  var texts = List<Text>()
  loop {
    tab.click("More")
    item = "Download unreadable save {texts.size + 1}"
    if not tab.is_visible(item) { break }
    tab.click(item)
    texts.push(last_download(tab))
  }

  tab.press("escape")
  texts
}

test "a damaged league leaves the others open, and its text outlasts the next score" {
  set_time_limit(120s)
  tab = open_tab("/")
  create_league(tab, "Dodgeball", "Ants\nBees")
  enter(tab, 0, 1, "4-1")
  create_league(tab, "Futsal", "Cats\nDogs\nEels")
  damaged = saved_text(tab).replace(`"teams":[0,1,2]`, `"teams":[0,1,1]`)
  tab.store(:unsent, "leagues", damaged)
  tab.reload()
  expect titles(tab) == sample_titles + ["Dodgeball"]
  expect tab.texts(css(".league")) == ["Dodgeball"] and both_cells(tab, 0, 1) == ["4–1", "1–4"]
  expect tab.has_text(css(".page > .alert"), "One league couldn't be read")
  expect download_from_warning(tab) == damaged and saved_text(tab) == damaged

  enter(tab, 0, 1, "5-1")
  expect warnings(tab).is_empty() and download_set_aside(tab) == [damaged]
  tab.reload()
  expect titles(tab) == sample_titles + ["Dodgeball"] and both_cells(tab, 0, 1) == ["5–1", "1–5"]
  expect warnings(tab).is_empty() and download_set_aside(tab) == [damaged]
}

test "a save that's cut off can be downloaded, and so can a second that can't be read" {
  set_time_limit(120s)
  tab = open_tab("/")
  create_league(tab, "Dodgeball", "Ants\nBees")
  cut_off: Text = saved_text(tab).first_bytes(500)
  tab.store(:unsent, "leagues", cut_off)
  tab.reload()
  expect titles(tab) == sample_titles
  expect tab.has_text(css(".page > .alert"), "couldn't be read, so these are the samples.")
  expect download_from_warning(tab) == cut_off

  enter(tab, bio, hours, "4-1")
  tab.store(:unsent, "leagues", "the second")
  tab.reload()
  enter(tab, bio, hours, "4-2")
  expect warnings(tab).is_empty() and download_set_aside(tab) == [cut_off, "the second"]
}
