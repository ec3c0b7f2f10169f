// The games that are left, each with a winner to pick in one press.
import icons { Icon }
import ../core/outcome { Outcome }
import ../core/sheet { TeamId }
import ../state/commands
import ../state/office
import ./team { TeamName }

pub view Picks() {
  live games = office.current.official.open_games()

  <div class="picks">
    <div class="row">
      <p>
        if @games.is_empty() {
          "No games are left, so there's nothing to pencil in."
        } else {
          "Pick a winner to pencil in 1–0, or type an exact score in the grid."
        }
      </p>
      <button
        class="ghost small end"
        disabled={office.current.pencil_count() == 0}
        on.click={commands.run(:change(:erase_pencil))}
      >
        <Icon name={icons.eraser}/>
        "Erase all pencil"
      </button>
    </div>
    <ul>
      for game in @games key game { <Game row={game.0} column={game.1}/> }
    </ul>
  </div>
}

view Game(row: TeamId, column: TeamId) {
  (us, them) = (office.name_of(row), office.name_of(column))

  <li>
    <Pick row={row} column={column} outcome={:played(1, 0)} label="{us} to beat {them}">
      <TeamName team={row}/>
    </Pick>
    <Pick row={row} column={column} outcome={:played(0, 0)} label="{us} and {them} to tie">
      "Tie"
    </Pick>
    <Pick row={column} column={row} outcome={:played(1, 0)} label="{them} to beat {us}">
      <TeamName team={column}/>
    </Pick>
  </li>
}

// It's pressed for any penciled score with the same winner, and pressing it again rubs that out.
view Pick(row: TeamId, column: TeamId, outcome: Outcome, label: Str, children: view()) {
  live is_picked = office.current.penciled.get(row, column)?.verdict() == outcome.verdict()

  <button
    class="plain"
    aria-label={label}
    aria-pressed={@is_picked}
    on.click={commands.run(:change(:pencil(row, column, if @is_picked { none } else { outcome })))}
  >
    children()
  </button>
}
