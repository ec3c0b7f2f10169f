// The score that's being typed in a cell, and when it's entered, kept or dropped.
import widgets/toasts
import ../core/cabinet { LeagueId }
import ../core/notation
import ../core/outcome { Outcome }
import ../core/sheet { TeamId }
import ../core/squares { Basis }
import ./commands { Command }
import ./focus
import ./history
import ./office

type Fate = entered | kept | advised | dropped | warned_of

// What becomes of the typing if it reads as a result, and if it doesn't. A mistake that's `advised`
// stays to be corrected, and one that's `warned_of` is dropped with a message.
pub table Occasion | of_a_result: Fate | of_a_mistake: Fate {
  // Enter, or an arrow that would leave the cell.
  confirmed        | :entered          | :advised
  // The focus has gone elsewhere on the page, and any press that took it is over.
  moved_on         | :entered          | :warned_of
  // Another tab or window is showing.
  looked_away      | :kept             | :kept
  // The press that took the focus has clicked on something. So Undo takes the score back, and the
  // page scrolls to an explanation that already counts it.
  before_a_command | :entered          | :kept
  // Entering the score first would leave nothing to redo.
  before_redo      | :kept             | :kept
  // Escape, a button under the grid that replaces it, or the loss of its cell.
  abandoned        | :dropped          | :dropped
}

pub data Spot { row: TeamId, column: TeamId }

pub fn Spot.mirrored(self) -> Spot { Spot { row: @column, column: @row } }

pub fn Spot.id(self) -> HtmlName { "cell-{@row}-{@column}" }

pub fn Spot.is_in_the_league(self) -> Bool {
  office.current.has(@row) and office.current.has(@column)
}

// It knows its own grid, since a press can open another before it's entered.
pub data Draft { league: LeagueId, basis: Basis, spot: Spot, text: Text, advice: Text? = none }

// What the typing reads as, in its own cell or in the mirror.
pub fn Draft.outcome_at(self, spot: Spot) -> Outcome? {
  typed = try (notation.parse(@text) catch _ { none })
  if spot == @spot { typed } else { typed.mirrored() }
}

fn Draft.mistake(self) -> notation.Mistake? {
  _ = notation.parse(@text) catch mistake { return mistake }
  none
}

var draft: Draft? = none

// The draft, if its grid is the one that's showing.
pub live showing = if @is_showing { @draft } else { none }

pub live is_showing = office.has_league
  and @draft is some(it)
  and (it.league, it.basis) == (office.league_id, office.basis)

pub fn write(spot: Spot, text: Str) {
  written = Draft { league: office.league_id, basis: office.basis, spot, text }
  @draft = if text.is_blank() { none } else { written }
}

// Does with any typing what `Occasion` says.
pub fn settle(occasion: Occasion) {
  was = @draft else return
  advice = was.mistake()?.advice()
  match if advice is none { occasion.of_a_result } else { occasion.of_a_mistake } {
    :kept => {}
    :advised => @draft = Draft { ..was, advice }
    :dropped => clear()
    :warned_of => {
      clear()
      toasts.show("“{was.text}” wasn't saved. {advice else ""}", kind: :warning, duration: 10s)
    }
    :entered => {
      clear()

      // Unusual spaces read as nothing, which mustn't erase the game.
      typed = was.outcome_at(was.spot) else return
      entry = was.basis.entry(was.spot.row, was.spot.column, typed)
      history.add_step(it => it.apply(was.league, entry))
    }
  }
}

fn clear() {
  move_on_after_press.stop()
  @draft = none
}

pub fn lose_focus() {
  if @draft is none { return }
  if focus.is_looking_away() { settle(:looked_away) } else { move_on_after_press() }
}

// Settling the typing moves things, which could make a press miss. With no press under way, this
// doesn't wait.
action move_on_after_press() {
  restart if running

  await focus.wait_out_press()
  settle(:moved_on)
}

// Every command calls this first, so a button has nothing to do about typing.
internal fn make_way_for(command: Command) {
  if not move_on_after_press.running { return }
  settle(if command is :redo { :before_redo } else { :before_a_command })
}

// A cell goes with either of its teams, or with its grid. But if a press has put the grid away, the
// typing is left for the end of that press.
task drop_with_its_cell {
  run while @draft is some(it)
    and if @is_showing { not it.spot.is_in_the_league() } else { not move_on_after_press.running }

  settle(:abandoned)
}
