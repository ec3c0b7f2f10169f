// What the page is showing: the open league, in ink or in pencil, and what's worked out from it.
import widgets/toasts
import ../core/cabinet { Cabinet, LeagueId }
import ../core/crests
import ../core/league { Change, League }
import ../core/names { Name }
import ../core/outcome { Outcome }
import ../core/ranking
import ../core/sheet { TeamId }
import ../core/squares { Basis }
import ./history
import ./saves

pub var league_id: LeagueId = saves.in_use.first_to_open()
pub var basis = Basis.official
var picked: TeamId? = none

// A score whose cell was left by a press that isn't over. It's entered when that ends, or just
// before anything that the press does which depends on it.
var held: (LeagueId, Change)? = none

pub live leagues = saves.in_use.leagues
pub live has_league = @leagues.has(@league_id)
pub live current = @leagues.get(@league_id) else League("No league is open", [])

// With this in between, a score doesn't have the crests worked out again.
live roster = (@current.official.teams, @current.names)
pub live crest_of = crests.for_teams(@roster.0, @roster.1)

pub live shown = @basis.season(@current)
pub live official_places = ranking.standings(@current.official)
pub live places = if @basis is :official { @official_places } else { ranking.standings(@shown) }

// Until someone picks a team, the page explains the one whose place took the most untangling.
pub live explained = @places.first_where(place => @picked == place.team)
  else @places.min_by(place => (not place.is_tied(), -place.rounds.size))

pub fn name_of(team: TeamId) -> Name { @current.names.of(team) }

pub fn titles_except(id: LeagueId?) -> List<Name> {
  @leagues.filter((other, _) => id != other).values().map(it => it.title)
}

pub fn show(chosen: Basis) { @basis = chosen }

// A held score goes in first, since the page scrolls to the explanation as it's then drawn.
pub fn explain(team: TeamId) {
  enter_held()
  @picked = team
}

// If the league is open already, nothing changes.
pub fn open(id: LeagueId, basis: Basis) {
  if id == @league_id { return }
  (@league_id, @basis, @picked) = (id, basis, none)
}

pub fn hold(row: TeamId, column: TeamId, outcome: Outcome) {
  @held = (@league_id, @basis.entry(row, column, outcome))
}

pub fn drop_held() { @held = none }

pub fn enter_held() {
  (id, entry) = @held.take() else return
  history.add_step(it => it.apply(id, entry))
}

pub fn apply(change: Change) {
  enter_held()
  id = @league_id
  history.add_step(it => it.apply(id, change))
}

pub fn add_league(added: League) {
  history.add_step(it => it.add(added))
  open(saves.in_use.first_to_open(), :official)
}

pub fn delete_league() {
  id = @league_id
  history.add_step(it => it.delete(id))
  open(saves.in_use.first_to_open(), :official)
}

pub fn step_back() {
  enter_held()
  follow(history.step_back() else return)
}

// A held score is entered afterward, since entering it leaves nothing to redo.
pub fn step_forward() { follow(history.step_forward() else return) }

// Shows what Undo or Redo did.
fn follow(move: history.Move) {
  leave_pencil_if_a_result_changed(move.replaced)
  open(move.league, @basis)
}

// Someone who's taking back pencil marks can press once too often.
fn leave_pencil_if_a_result_changed(before: Cabinet) {
  if @basis is :official or before.has_same_results(saves.in_use) { return }
  @basis = :official
  toasts.show(
    "An official result changed, so the page has left Pencil.",
    kind: :warning,
    duration: 10s,
  )
}
