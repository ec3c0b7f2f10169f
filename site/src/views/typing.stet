// The cross table's cursor, and the result that's being typed at it.
import extra/data_table/cells
import widgets/toasts
import ../core/notation
import ../core/outcome { Outcome }
import ../core/sheet { TeamId }
import ../state/focus
import ../state/office
import ./keys

pub data Spot { row: TeamId, column: TeamId }

pub fn Spot.mirrored(self) -> Spot { Spot { row: @column, column: @row } }

pub fn Spot.id(self) -> HtmlName { "cell-{@row}-{@column}" }

// Why a cell can't be typed in, if it can't.
pub fn lock(spot: Spot) -> Text? {
  season = office.current.official
  if [spot.row, spot.column].first_where(team => season.withdrawn.has(team)) is some(team) {
    return "{office.name_of(team)} has withdrawn. Reinstate it to change this game."
  }

  if office.basis is :what_if and not season.is_open(spot.row, spot.column) {
    return "That's official, so a pencil can't change it."
  }

  none
}

pub helper cursor() {
  pub var spot: Spot? = none

  // A cell's field is empty until someone types, so typing replaces its result as in a spreadsheet.
  pub var draft = ""
  pub var advice: Text? = none

  task leave_a_team_that_has_gone {
    run while @spot is some(at) and not [at.row, at.column].all(team => office.current.has(team))

    discard()
    @spot = none
  }

  pub fn go_to(target: Spot) {
    if @spot != target { leave() }
    @spot = target
  }

  pub fn write(target: Spot, text: Str) {
    go_to(target)
    @draft = if text.is_blank() { "" } else { text }
    @advice = none
  }

  pub fn discard() {
    leave_after_press.stop()
    office.drop_held()
    @draft = ""
    @advice = none
  }

  pub fn enter(outcome: Outcome?) {
    target = @spot else return
    discard()
    office.apply(office.basis.entry(target.row, target.column, outcome))
  }

  // Returns false, and keeps the draft, if it isn't a result.
  fn commit() -> ignorable Bool {
    typed = notation.parse(@draft) catch mistake {
      @advice = mistake.advice()
      return false
    }

    if typed is none { discard() } else { enter(typed) }
    true
  }

  pub fn blur() {
    if not (@draft.is_empty() or focus.is_looking_away()) { leave_after_press() }
  }

  // With no press under way, this leaves at once. Whatever ends the typing first stops it.
  action leave_after_press() {
    restart if running

    left = @spot else return
    typed = notation.parse(@draft) catch _ { none }
    if typed is some(outcome) { office.hold(left.row, left.column, outcome) }
    await focus.wait_out_press()
    office.enter_held()
    if typed is none { leave() } else { discard() }
  }

  fn leave() {
    if commit() { return }
    toasts.show("“{@draft}” wasn't saved. {@advice else ""}", kind: :warning, duration: 10s)
    discard()
  }

  pub fn press(event: KeyEvent) {
    is_typing = not @draft.is_empty()

    // An empty field has no typing to undo, so the page gets its shortcuts. A locked cell isn't a
    // text field, so the page takes those by itself.
    if event.in_text_field and not is_typing {
      keys.press(KeyEvent { ..event, in_text_field: false })
    }

    match event.key {
      "Enter" => commit()
      "Escape" => discard()
      "Delete" | "Backspace" if not is_typing and not event.repeat => enter(none)
      "ArrowUp" => move(:up)
      "ArrowDown" => move(:down)
      "ArrowLeft" if not is_typing => move(:back)
      "ArrowRight" if not is_typing or event.selection?.0 == @draft.size => move(:forward)
      else => return
    }

    event.prevent_default()
  }

  fn move(direction: cells.Move) {
    if not commit() { return }
    next = neighbor(office.current.official.teams, @spot else return, direction) else return
    Window.focus("{next.id()}")
  }
}

// The next cell in a direction, stepping over the diagonal.
fn neighbor(teams: [TeamId], from: Spot, direction: cells.Move) -> Spot? {
  var cell = cells.Cell { line: try teams.find(from.row), column: try teams.find(from.column) }
  last = cells.Cell { line: teams.size - 1, column: teams.size - 1 }
  for _ in 0..2 {
    cell = cell.after(direction, last, 1)
    if cell.line != cell.column {
      return Spot { row: teams[cell.line], column: teams[cell.column] }
    }
  }

  none
}
