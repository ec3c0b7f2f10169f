// The page's state: the saved leagues, which one is open, and what's worked out from it.
import storage
import extra/undo
import widgets/toasts
import ./core/cabinet { Cabinet, LeagueId }
import ./core/crests
import ./core/league { Change, League }
import ./core/names { Name }
import ./core/outcome { Outcome }
import ./core/ranking
import ./core/sheet { TeamId }
import ./core/squares { Basis }
import ./recovery { save_key }

// This is where earlier builds saved. It's only read, and stands in until the first change.
live earlier = storage.slot(save_key, cabinet.with_samples())

// Only `:unsent` keeps the last minute's scores if the browser crashes. Undo would wipe out what
// another tab has saved, so its history ends there.
live saved = storage.slot(
  save_key,
  @earlier.value,
  area: :unsent,
  shows_notice: false,
  on.outside_change: @history.clear(),
)

// The slots tell of neither a save that they can't read, nor a text that's been set aside.
live other_tabs = storage.watch(save_key, on.outside_change: {
  check_save()
  recovery.check_set_aside()
})

// The leagues that still read from a damaged save, unless this tab has unsaved changes to show.
live salvaged = if @saved.has_failed { none } else { recovery.unread?.salvage?.cabinet }
live in_use = @salvaged else @saved.value

pub var history = undo.History<Cabinet>.new(max_steps: 200)
pub var league_id: LeagueId = @in_use.first_to_open()
pub var basis = Basis.official
var picked: TeamId? = none

// A score whose cell was left by a press that isn't over. It's entered when that ends, or just
// before anything that the press does which depends on it.
var held: (LeagueId, Change)? = none

// While saves are failing, this is what was saved before the first of them.
var last_saved = Cabinet {}

pub live leagues = @in_use.leagues
pub live has_own_leagues = @saved.found is not none or @earlier.found is not none
pub live has_save_failed = @saved.has_failed

pub live unsaved_leagues =
  @leagues.filter((id, league) => @has_save_failed and @last_saved.leagues.get(id) != league)

pub live has_league = @leagues.has(@league_id)
pub live current = @leagues.get(@league_id) else League("No league is open", [])

// With this in between, a score doesn't have the crests worked out again.
live roster = (@current.official.teams, @current.names)
pub live crest_of = crests.for_teams(@roster.0, @roster.1)

pub live shown = @basis.season(@current)
pub live official_places = ranking.standings(@current.official)
pub live places = if @basis is :official { @official_places } else { ranking.standings(@shown) }

// Until someone picks a team, the page explains the one whose place took the most untangling.
pub live explained = @places.first_where(place => @picked == place.team)
  else @places.min_by(place => (not place.is_tied(), -place.rounds.size))

pub fn name_of(team: TeamId) -> Name { @current.names.of(team) }

pub fn titles_except(id: LeagueId?) -> List<Name> {
  @leagues.filter((other, _) => id != other).values().map(it => it.title)
}

pub fn show(chosen: Basis) { @basis = chosen }

// A held score goes in first, since the page scrolls to the explanation as it's then drawn.
pub fn explain(team: TeamId) {
  enter_held()
  @picked = team
}

pub fn open(id: LeagueId) {
  if id != @league_id { @basis = :official }
  turn_to(id)
}

// Undo and Redo go to a league by this, so that they only leave Pencil where `restore` says so.
fn turn_to(id: LeagueId) {
  if id == @league_id { return }
  @league_id = id
  @picked = none
}

pub fn hold(row: TeamId, column: TeamId, outcome: Outcome) {
  @held = (@league_id, @basis.entry(row, column, outcome))
}

pub fn drop_held() { @held = none }

pub fn enter_held() {
  (id, entry) = @held.take() else return
  save(it => it.apply(id, entry))
}

pub fn apply(change: Change) {
  enter_held()
  id = @league_id
  save(it => it.apply(id, change))
}

pub fn add_league(added: League) {
  save(it => it.add(added))
  open(@in_use.first_to_open())
}

pub fn delete_league() {
  id = @league_id
  save(it => it.delete(id))
  open(@in_use.first_to_open())
}

// Makes a change as one step for Undo.
fn save(make_change: pure fn(edit Cabinet)) {
  before = write(make_change)
  if before != @in_use { @history.record(before) }
}

// Makes a change to the newest saved leagues, and returns what they were.
fn write(make_change: pure fn(edit Cabinet)) -> ignorable Cabinet {
  was_saved = not @has_save_failed
  check_save()

  // The slot would go on from an older copy, or from the samples.
  if @salvaged is some(readable) { @saved.change(it => it = copy readable) }

  before = @saved.change(it => {
    was = copy it
    make_change(edit it)
    was
  })

  if was_saved { @last_saved = before }
  recovery.note_own_write()
  check_save()
  before
}

// Undo would put older leagues in place of those that still read, so its history ends there.
fn check_save() {
  recovery.check_save()
  if @salvaged is not none { @history.clear() }
}

pub fn step_back() {
  enter_held()
  var restored = copy @in_use
  changed = restored.last_changed
  if not @history.undo(edit restored) { return }
  restore(restored)
  turn_to(if restored.leagues.has(changed) { changed } else { restored.first_to_open() })
}

// A held score is entered afterward, since entering it leaves nothing to redo.
pub fn step_forward() {
  var restored = copy @in_use
  if not @history.redo(edit restored) { return }
  restore(restored)
  turn_to(restored.first_to_open())
}

// Replaces just the leagues that this tab has seen, and never a newer save from another.
fn restore(restored: Cabinet) {
  seen = copy @in_use
  before = write(it => if it == seen { it.restore(restored) })

  // Someone who's taking back pencil marks can press once too often.
  if @basis is :what_if and not before.has_same_results(@in_use) {
    @basis = :official
    toasts.show(
      "An official result changed, so the page has left Pencil.",
      kind: :warning,
      duration: 10s,
    )
  }
}
