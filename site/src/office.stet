// The page's state: the saved leagues, which one is open, and what's worked out from it.
import storage
import ./core/cabinet { LeagueId }
import ./core/league { Change, League }
import ./core/ranking
import ./core/sheet { TeamId }
import ./core/squares { Basis }

live saved = storage.slot("leagues", cabinet.with_samples())

pub var league_id: LeagueId = @saved.value.last_changed
pub var basis = Basis.official
var picked: TeamId? = none

pub live current = @saved.value.leagues.get(@league_id) else League("No league", [])
pub live shown = @basis.season(@current)
pub live official_places = ranking.standings(@current.official)
pub live places = if @basis is :official { @official_places } else { ranking.standings(@shown) }

// Until someone picks a team, the page explains the one whose place took the most untangling.
pub live explained = @places.first_where(place => @picked == place.team)
  else @places.min_by(place => (not place.is_tied(), -place.rounds.size))

pub fn show(chosen: Basis) { @basis = chosen }

pub fn explain(team: TeamId) { @picked = team }

pub fn name_of(team: TeamId) -> Text { @current.names.of(team) }

pub fn apply(change: Change) {
  id = @league_id
  @saved.change(it => it.apply(id, change))
}
