// The leagues as they're saved in the browser, and what stands in when a save or a read fails.
import storage
import ../core/cabinet { Cabinet }
import ./history
import ./recovery { save_key }

// This is where earlier builds saved. It's only read, and stands in until the first change.
live earlier = storage.slot(save_key, cabinet.with_samples())

// Only `:unsent` keeps the last minute's scores if the browser crashes. Undo would wipe out what
// another tab has saved, so its history ends there.
live saved = storage.slot(
  save_key,
  @earlier.value,
  area: :unsent,
  shows_notice: false,
  on.outside_change: history.forget(),
)

// The slots tell of neither a save that they can't read, nor a text that's been set aside.
live other_tabs = storage.watch(save_key, on.outside_change: {
  recovery.look_for_damage()
  recovery.look_for_set_aside()
  end_undo_if_salvaged()
})

// The leagues that still read from a damaged save, unless this tab has unsaved changes to show.
live salvaged = if @has_failed { none } else { recovery.unread?.salvage?.cabinet }

// While saves are failing, this is what was saved before the first of them.
var last_saved = Cabinet {}

pub live in_use = @salvaged else @saved.value
pub live has_own_leagues = @saved.found is not none or @earlier.found is not none
pub live has_failed = @saved.has_failed

pub live unsaved_leagues =
  @in_use.leagues.filter((id, league) => @has_failed and @last_saved.leagues.get(id) != league)

// Makes a change to the newest saved leagues, and returns what they were.
internal fn write(make_change: pure fn(edit Cabinet)) -> Cabinet {
  was_saved = not @has_failed

  // The save may have been damaged since this tab last heard. The slot would then go on from an
  // older copy, or from the samples.
  recovery.look_for_damage()
  end_undo_if_salvaged()
  if @salvaged is some(readable) { @saved.change(it => it = copy readable) }

  before = @saved.change(it => {
    was = copy it
    make_change(edit it)
    was
  })

  if was_saved { @last_saved = before }
  recovery.note_own_write()

  // If that took back this tab's last unsaved change, a damaged save's leagues show only now.
  end_undo_if_salvaged()
  before
}

// Undo would put older leagues in place of those that still read.
fn end_undo_if_salvaged() {
  if @salvaged is not none { history.forget() }
}
