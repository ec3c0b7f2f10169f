// Saved text that couldn't be read, both before and after a change has replaced it.
import json
import page
import ../core/cabinet { Cabinet }
import ../core/salvage { Salvage }

internal const save_key = "leagues"

// The slot puts a text that it can't read here before it replaces it, and numbers any later ones.
const set_aside_prefix = "{save_key}.unread"

pub data Unread { text: Text, salvage: Salvage? }

var checked_text: Text? = text_in_use()

// The save that's in use, if it doesn't read as a whole.
pub var unread: Unread? = unread_in(@checked_text)

// These are oldest first.
pub var set_aside: List<Text> = find_set_aside()

internal fn look_for_damage() {
  text = text_in_use()
  if text == @checked_text { return }
  @unread = unread_in(text)
  @checked_text = text
}

internal fn look_for_set_aside() { @set_aside = find_set_aside() }

internal fn note_own_write() {
  if @unread is none {
    // What this tab writes can be read, so a long save needn't be read again after each score.
    @checked_text = text_in_use()
  } else {
    // Unless the write failed, the damaged text has now been set aside and replaced.
    look_for_set_aside()
    look_for_damage()
  }
}

fn is_readable(text: Str) -> Bool { json.try_decode<Cabinet>(text) is not none }

fn text_in_use() -> Text? {
  Storage.get(:unsent, save_key) else Storage.get(:local, save_key)
}

fn unread_in(saved: Text?) -> Unread? {
  text = try saved
  if is_readable(text) { return none }
  Unread { text, salvage: salvage.read(text) }
}

// An earlier build's save is never replaced, so it stays where it is.
fn find_set_aside() -> List<Text> {
  var texts = set_aside_in(:local)
  if Storage.get(:local, save_key) is some(text) and not is_readable(text) { texts.push(text) }
  texts + set_aside_in(:unsent)
}

fn set_aside_in(area: page.StorageArea) -> List<Text> {
  keys = Storage.keys(area).filter(key => key.starts_with(set_aside_prefix))
  keys.sorted_by(key => (key.size, key[..])).filter_map(key => Storage.get(area, key))
}
