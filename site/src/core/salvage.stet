// What can be had from a save that doesn't read as a whole.
import json { Json, RawJson }
import ./cabinet { Cabinet, LeagueId }
import ./league { League }

pub data Salvage { cabinet: Cabinet, unread_leagues: Int }

// A saved Cabinet whose parts are still text, so that damage in one can't reach the others.
data Outline is Json { leagues: List<RawJson>, last_changed: RawJson?, next_id: RawJson? }

data Entry { id: LeagueId?, league: League }

// Gives none unless the list of leagues can be read, and at least one league in it.
pub fn read(text: Str) -> Salvage? {
  outline = try json.try_decode<Outline>(text)
  entries = outline.leagues.filter_map(read_entry)
  if entries.is_empty() { return none }
  var cabinet = gather(entries, read_id(outline.next_id) else 0)
  if read_id(outline.last_changed) is some(id) { cabinet.last_changed = id }
  Salvage { cabinet, unread_leagues: outline.leagues.size - entries.size }
}

fn read_entry(saved: RawJson) -> Entry? {
  (id, league) = try json.try_decode<(RawJson, RawJson)>(saved.text())
  Entry { id: read_id(id), league: try json.try_decode<League>(league.text()) }
}

fn read_id(saved: RawJson?) -> LeagueId? { json.try_decode<LeagueId>((try saved).text()) }

// A league whose id is damaged, or is another's too, gets a new one.
fn gather(entries: [Entry], next_id: LeagueId) -> Cabinet {
  // No league that was read is left out or changed, and there are no others.
  claim result.leagues.size == entries.size
  claim every at in 0..entries.size { identical(result.leagues.values()[at], entries[at].league) }

  var cabinet = Cabinet { next_id }
  for entry in entries {
    if entry.id is some(id) and not cabinet.leagues.has(id) {
      cabinet.leagues[id] = entry.league
    } else {
      cabinet.add(entry.league)
    }
  }

  cabinet
}
