// What the page is showing: the open league, in ink or in pencil, and what's worked out from it.
import widgets/toasts
import ../core/cabinet { Cabinet, LeagueId }
import ../core/crests
import ../core/league { League }
import ../core/names { Name }
import ../core/ranking
import ../core/sheet { TeamId }
import ../core/squares { Basis }
import ./saves

pub var league_id: LeagueId = saves.in_use.first_to_open()
pub var basis = Basis.official
var picked: TeamId? = none

pub live leagues = saves.in_use.leagues
pub live has_league = @leagues.has(@league_id)
pub live current = @leagues.get(@league_id) else League("No league is open", [])

// With this in between, a score doesn't have the crests worked out again.
live roster = (@current.official.teams, @current.names)
pub live crest_of = crests.for_teams(@roster.0, @roster.1)

pub live shown = @basis.season(@current)
pub live official_places = ranking.standings(@current.official)
pub live places = if @basis is :official { @official_places } else { ranking.standings(@shown) }

// Until someone picks a team, the page explains the one whose place took the most untangling.
pub live explained = @places.first_where(place => @picked == place.team)
  else @places.min_by(place => (not place.is_tied(), -place.rounds.size))

pub fn name_of(team: TeamId) -> Name { @current.names.of(team) }

pub fn titles_except(id: LeagueId?) -> List<Name> {
  @leagues.filter((other, _) => id != other).values().map(it => it.title)
}

internal fn show(chosen: Basis) { @basis = chosen }

internal fn explain(team: TeamId) { @picked = team }

// If the league is open already, nothing changes.
internal fn open(id: LeagueId, basis: Basis) {
  if id == @league_id { return }
  (@league_id, @basis, @picked) = (id, basis, none)
}

// Someone who's taking back pencil marks can press once too often.
internal fn leave_pencil_if_a_result_changed(before: Cabinet) {
  if @basis is :official or before.has_same_results(saves.in_use) { return }
  @basis = :official
  toasts.show(
    "An official result changed, so the page has left Pencil.",
    kind: :warning,
    duration: 10s,
  )
}
