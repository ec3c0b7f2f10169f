// All of an office's leagues, as they're saved in the browser.
import json { Json }
import ./league { Change, League }
import ./samples

pub type LeagueId = Int

pub data Cabinet is Json {
  leagues: Map<LeagueId, League> = Map(),
  // The page opens on this league, and Undo goes to it so that the change can be seen.
  last_changed: LeagueId = 0,
  // A deleted league's id isn't used again, since another tab may still have it open.
  next_id: LeagueId = 0,
}

pub fn with_samples() -> Cabinet {
  var cabinet = Cabinet {}
  cabinet.add(samples.volleyball())
  cabinet.add(samples.soccer())
  cabinet
}

pub fn Cabinet.add(edit self, league: League) {
  @leagues[@next_id] = league
  @last_changed = @next_id
  @next_id += 1
}

pub fn Cabinet.apply(edit self, id: LeagueId, change: Change) {
  edit league = @leagues.get(id) else return
  before = copy league
  league.apply(change)
  if league != before { @last_changed = id }
}

pub fn Cabinet.delete(edit self, id: LeagueId) {
  @leagues.retain((other, _) => other != id)
  @last_changed = id
}

// The league that was changed last or, if that was deleted, the newest.
pub fn Cabinet.first_to_open(self) -> LeagueId {
  if @leagues.has(@last_changed) { return @last_changed }
  @leagues.keys().max() else @last_changed
}
