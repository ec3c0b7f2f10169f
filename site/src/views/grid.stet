// The cross table, where results are typed.
import ../core/notation
import ../core/outcome { Outcome, Verdict }
import ../core/squares { Square }
import ../state/office
import ../state/typing { Spot }
import ./cursors
import ./team { Crest, TeamName }
import ./unsaved { AskBeforeLeaving }

pub view CrossTable() {
  live cursor = cursors.cursor()
  live season = office.current.official

  <div class="cross-scroll">
    <table class="cross" aria-label="Results">
      <thead>
        <tr>
          <td class="corner">"The row's score" <br/> "comes first"</td>
          for column in @season.teams {
            <th
              scope="col"
              class.current={@cursor.spot?.column == column}
              class.withdrawn={@season.withdrawn.has(column)}
            >
              <Crest team={column}/>
              <span class="team-name">{office.name_of(column)}</span>
            </th>
          }
        </tr>
      </thead>
      <tbody>
        for row in @season.teams {
          <tr>
            <th
              scope="row"
              class.current={@cursor.spot?.row == row}
              class.withdrawn={@season.withdrawn.has(row)}
            >
              <TeamName team={row}/>
            </th>
            for column in @season.teams {
              if row == column {
                <td class="diagonal"></td>
              } else {
                <Cell spot={Spot { row, column }} cursor={@cursor}/>
              }
            }
          </tr>
        }
      </tbody>
    </table>
  </div>
  <Readout cursor={@cursor}/>
  <Codes cursor={@cursor}/>
  if typing.is_showing { <AskBeforeLeaving/> }
}

fn square_at(spot: Spot) -> Square {
  squares.square(office.current, office.basis, spot.row, spot.column)
}

view Cell(spot: Spot, cursor: cursors.cursor) {
  live square = square_at(spot)
  live is_current = cursor.spot == spot
  live is_mirror = cursor.spot == spot.mirrored()
  live draft = if @is_current or @is_mirror { typing.showing } else { none }
  live is_drafted = @draft is not none

  // Both cells follow the typing, so they agree even before it's entered.
  live outcome = if @draft is some(draft) { draft.outcome_at(spot) } else { @square.outcome }

  // The standings don't count the typing, so on paper this takes its place.
  live typed_over = if @is_drafted { @square.outcome } else { none }

  <td
    class="square source-{@square.source.name} verdict-{verdict_of(@outcome).name}"
    class.current={@is_current}
    class.mirror={@is_mirror}
    class.drafted={@is_drafted}
  >
    // This is always here, since adding an element at the first key would restyle the whole page.
    <span class="on-paper verdict-{verdict_of(@typed_over).name}">
      if @typed_over is some(entered) { {notation.write(entered)} }
    </span>
    <span id="shown-{spot.row}-{spot.column}" class="shown" hidden={@is_current and @is_drafted}>
      if @outcome is some(outcome) { {notation.write(outcome)} } else if @is_drafted { "…" }
    </span>
    // The field is empty until someone types, so typing replaces its result as in a spreadsheet.
    <input
      id={spot.id()}
      aria-label="{office.name_of(spot.row)} against {office.name_of(spot.column)}"
      aria-describedby="shown-{spot.row}-{spot.column}"
      aria-invalid={@is_current and @draft?.advice is not none}
      autocomplete="off"
      spellcheck="false"
      enterkeyhint="done"
      readonly={cursors.lock(spot) is not none}
      value={if @is_current and @draft is some(draft) { draft.text } else { "" }}
      on.focus={cursor.go_to(spot)}
      on.input={cursor.write(spot, value)}
      on.keydown={cursor.press(event)}
      on.blur={typing.lose_focus()}
    />
  </td>
}

fn verdict_of(outcome: Outcome?) -> Verdict { outcome?.verdict() else :no_game }

// Says the current cell in words, so that a score typed the wrong way round gets noticed.
view Readout(cursor: cursors.cursor) {
  live advice = typing.showing?.advice

  <p class="readout" class.danger={@advice is not none} role="status">
    if @advice is some(advice) {
      {advice}
    } else if cursor.spot is some(spot) {
      {story(spot, typing.showing?.outcome_at(spot) else square_at(spot).outcome)}
      if cursors.lock(spot) is some(reason) { " {reason}" }
    } else {
      "Pick a cell, type a score such as 3-1, and press Enter. Its mirror fills itself in."
    }
  </p>
}

fn story(spot: Spot, outcome: Outcome?) -> Text {
  (us, them) = (office.name_of(spot.row), office.name_of(spot.column))
  told = outcome else return "{us} and {them} have no result."
  match told {
    :played(ours, theirs) if ours > theirs => "{us} beat {them}, {ours}–{theirs}."
    :played(ours, theirs) if ours < theirs => "{us} lost to {them}, {ours}–{theirs}."
    :played(ours, theirs) => "{us} tied with {them}, {ours}–{theirs}."
    :forfeit_win => "{them} forfeited to {us}."
    :forfeit_loss => "{us} forfeited to {them}."
    :double_forfeit => "{us} and {them} both forfeited."
    :canceled => "{us} against {them} was canceled, and counts for neither."
  }
}

// The key to the codes is also a way to enter them.
view Codes(cursor: cursors.cursor) {
  live is_locked = if cursor.spot is some(spot) { cursors.lock(spot) is not none } else { true }

  <div class="codes" role="group" aria-label="Codes">
    for at, code in notation.codes key at {
      <button
        class="ghost small"
        aria-label={meaning(code)}
        disabled={@is_locked}
        on.click={cursor.enter(code)}
      >
        <kbd>{notation.write(code)}</kbd>
        {meaning(code)}
      </button>
    }
    <button
      class="ghost small end"
      aria-label="Erase"
      disabled={@is_locked}
      on.click={cursor.enter(none)}
    >
      <kbd>"Del"</kbd>
      "Erase"
    </button>
  </div>
}

table meaning(code: Outcome) -> Str {
  :played(_, _)   => "Played"
  :forfeit_win    => "Forfeit win"
  :forfeit_loss   => "Forfeit loss"
  :double_forfeit => "Both forfeit"
  :canceled       => "Canceled"
}
