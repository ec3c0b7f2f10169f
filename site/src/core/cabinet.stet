// All of an office's leagues, as they're saved in the browser.
import json { Json }
import ./league { Change, League }
import ./outcome { Outcome }
import ./samples
import ./sheet { TeamId }

pub type LeagueId = Int

pub data Cabinet is Json {
  leagues: Map<LeagueId, League> = Map(),
  // The page opens on this league, and Undo goes to it so that the change can be seen.
  last_changed: LeagueId = 0,
  // A deleted league's id isn't used again, since another tab may still have it open.
  next_id: LeagueId = 0,
}

pub fn with_samples() -> Cabinet {
  var cabinet = Cabinet {}
  cabinet.add(samples.volleyball())
  cabinet.add(samples.soccer())
  cabinet
}

pub fn Cabinet.add(edit self, league: League) {
  // A new league never takes the place of one that's there.
  claim not (old @leagues).has(@last_changed) and identical(@leagues.get(@last_changed), league)
  claim keeps_the_others(old self, self, @last_changed)
  claim old @next_id <= @last_changed < @next_id

  // A save that was edited by hand may have lost its count.
  while @leagues.has(@next_id) { @next_id += 1 }
  @leagues[@next_id] = league
  @last_changed = @next_id
  @next_id += 1
}

pub fn Cabinet.apply(edit self, id: LeagueId, change: Change) {
  claim if (old @leagues).get(id) is some(was) {
    identical(@leagues.get(id), was.after(change))
  } else {
    identical(self, old self)
  }

  claim keeps_the_others(old self, self, id) and @next_id == old @next_id

  edit league = @leagues.get(id) else return
  before = copy league
  league.apply(change)
  if league != before { @last_changed = id }
}

pub fn Cabinet.delete(edit self, id: LeagueId) {
  claim not @leagues.has(id) and keeps_the_others(old self, self, id) and @next_id == old @next_id

  @leagues.retain((other, _) => other != id)
  @last_changed = id
}

// Takes the leagues from a step of Undo or Redo. That frees no id, since another tab may still be
// using it.
pub fn Cabinet.restore(edit self, take step: Cabinet) {
  for id, league in @leagues {
    if edit step.leagues.get(id) is some(restored) { restored.remember_teams_of(league) }
  }

  self = Cabinet { ..step, next_id: @next_id }
}

pub fn Cabinet.has_same_results(self, other: Cabinet) -> Bool {
  claim result == every id: LeagueId {
    every a: TeamId {
      every b: TeamId {
        @official_result(id, a, b) == other.official_result(id, a, b)
      }
    }
  }

  @agrees_on_its_games(other) and other.agrees_on_its_games(self)
}

fn Cabinet.agrees_on_its_games(self, other: Cabinet) -> Bool {
  @leagues.all((id, league) => {
    teams = league.official.teams
    teams.all(a => teams.all(b => @official_result(id, a, b) == other.official_result(id, a, b)))
  })
}

// A game's result as it was entered, and as it counts, which a withdrawal can change.
fn Cabinet.official_result(self, id: LeagueId, a: TeamId, b: TeamId) -> (Outcome?, Outcome?) {
  league = @leagues.get(id) else return (none, none)
  if not (league.has(a) and league.has(b)) { return (none, none) }
  (league.official.results.get(a, b), league.official.counted(a, b))
}

pub spec fn keeps_the_others(before: Cabinet, after: Cabinet, id: LeagueId) -> Bool {
  every other: LeagueId {
    other == id or identical(after.leagues.get(other), before.leagues.get(other))
  }
}

// The league that was changed last or, if that was deleted, the newest.
pub fn Cabinet.first_to_open(self) -> LeagueId {
  if @leagues.has(@last_changed) { return @last_changed }
  @leagues.keys().max() else @last_changed
}
