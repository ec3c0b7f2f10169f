// The cross table's cursor, and the keys that work at it.
import extra/data_table/cells
import ../core/outcome { Outcome }
import ../core/sheet { TeamId }
import ../state/commands
import ../state/office
import ../state/typing { Spot }
import ./keys

// Why a cell can't be typed in, if it can't.
pub fn lock(spot: Spot) -> Text? {
  season = office.current.official
  if [spot.row, spot.column].first_where(team => season.withdrawn.has(team)) is some(team) {
    return "{office.name_of(team)} has withdrawn. Reinstate it to change this game."
  }

  if office.basis is :what_if and not season.is_open(spot.row, spot.column) {
    return "That's official, so a pencil can't change it."
  }

  none
}

pub helper cursor() {
  pub var spot: Spot? = none

  task leave_a_team_that_has_gone {
    run while @spot is some(at) and not at.is_in_the_league()

    @spot = none
  }

  pub fn go_to(target: Spot) {
    if @spot != target { typing.settle(:moved_on) }
    @spot = target
  }

  pub fn write(target: Spot, text: Str) {
    go_to(target)
    typing.write(target, text)
  }

  // Enters a code, or erases the game, in place of any typing.
  pub fn enter(outcome: Outcome?) {
    target = @spot else return
    typing.settle(:abandoned)
    commands.run(:change(office.basis.entry(target.row, target.column, outcome)))
  }

  pub fn press(event: KeyEvent) {
    typed = typing.showing?.text else ""
    is_typing = not typed.is_empty()

    // An empty field has no typing to undo, so the page gets its shortcuts. A locked cell isn't a
    // text field, so the page takes those by itself.
    if event.in_text_field and not is_typing {
      keys.press(KeyEvent { ..event, in_text_field: false })
    }

    match event.key {
      "Enter" => typing.settle(:confirmed)
      "Escape" => typing.settle(:abandoned)
      "Delete" | "Backspace" if not is_typing and not event.repeat => enter(none)
      "ArrowUp" => move(:up)
      "ArrowDown" => move(:down)
      "ArrowLeft" if not is_typing => move(:back)
      "ArrowRight" if not is_typing or event.selection?.0 == typed.size => move(:forward)
      else => return
    }

    event.prevent_default()
  }

  fn move(direction: cells.Move) {
    typing.settle(:confirmed)

    // A mistake keeps the cursor.
    if typing.is_showing { return }
    next = neighbor(office.current.official.teams, @spot else return, direction) else return
    Window.focus("{next.id()}")
  }
}

// The next cell in a direction, stepping over the diagonal.
fn neighbor(teams: [TeamId], from: Spot, direction: cells.Move) -> Spot? {
  var cell = cells.Cell { line: try teams.find(from.row), column: try teams.find(from.column) }
  last = cells.Cell { line: teams.size - 1, column: teams.size - 1 }
  for _ in 0..2 {
    cell = cell.after(direction, last, 1)
    if cell.line != cell.column {
      return Spot { row: teams[cell.line], column: teams[cell.column] }
    }
  }

  none
}
