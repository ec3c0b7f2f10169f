// Undo and Redo, whose steps are whole copies of the saved leagues.
import extra/undo
import ../core/cabinet { Cabinet, LeagueId }
import ./saves

var steps = undo.History<Cabinet>.new(max_steps: 200)

pub live can_undo = @steps.can_undo()
pub live can_redo = @steps.can_redo()

// Saves a change, as one step for Undo.
internal fn add_step(make_change: pure fn(edit Cabinet)) {
  before = saves.write(make_change)
  if before != saves.in_use { @steps.record(before) }
}

internal fn forget() { @steps.clear() }

// What a step back or forward replaced, and the league where that can be seen.
internal data Move { replaced: Cabinet, league: LeagueId }

internal fn step_back() -> Move? {
  var restored = copy saves.in_use
  changed = restored.last_changed
  if not @steps.undo(edit restored) { return none }
  league = if restored.leagues.has(changed) { changed } else { restored.first_to_open() }
  Move { replaced: restore(restored), league }
}

internal fn step_forward() -> Move? {
  var restored = copy saves.in_use
  if not @steps.redo(edit restored) { return none }
  Move { replaced: restore(restored), league: restored.first_to_open() }
}

// Replaces just the leagues that this tab has seen, and never a newer save from another. Returns
// what was saved before.
fn restore(restored: Cabinet) -> Cabinet {
  seen = copy saves.in_use
  saves.write(it => if it == seen { it.restore(restored) })
}
