// The page's state: the saved leagues, which one is open, and what's worked out from it.
import storage
import ./core/cabinet { LeagueId }
import ./core/league { Change, League }
import ./core/ranking
import ./core/sheet { TeamId }
import ./core/squares { Basis }

live saved = storage.slot("leagues", cabinet.with_samples())

pub var league_id: LeagueId = @saved.value.last_changed
pub var basis = Basis.official

pub live current = @saved.value.leagues.get(@league_id) else League("No league", [])
pub live shown = @basis.season(@current)
pub live places = ranking.standings(@shown)

pub fn name_of(team: TeamId) -> Text { @current.names.of(team) }

pub fn apply(change: Change) {
  id = @league_id
  @saved.change(it => it.apply(id, change))
}
