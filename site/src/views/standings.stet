// The standings, with each team's reason under it, and the first round that they give.
import extra/data_table
import ../core/lines { Line }
import ../core/playoffs { Outlook }
import ../core/rules { Rules }
import ../core/season { Withdrawal }
import ../core/sheet { TeamId }
import ../state/commands
import ../state/office
import ./first_round { FirstRound }
import ./team { TeamName }

const usual_columns: List<data_table.Column> = [
  data_table.column("rank", "#", sortable: false, cell_class: "rank"),
  data_table.column("name", "Team", sortable: false, cell_class: "who"),
  data_table.column("games", "GP", sortable: false, numeric: true, cell_class: "games"),
  data_table.column("record", "W–L–T", sortable: false, numeric: true, cell_class: "record"),
  data_table.column("difference", "Diff", sortable: false, numeric: true, cell_class: "difference"),
  data_table.column("points", "Pts", sortable: false, numeric: true, cell_class: "points"),
]

// The column that's added to a table of standings, if they go by points per game.
pub fn average_column(rules: Rules, field: Str) -> List<data_table.Column> {
  if not rules.ranks_per_game() { return [] }
  [data_table.column(field, "PPG", sortable: false, numeric: true, cell_class: "per-game")]
}

pub view Standings() {
  live marks = office.current.pencil_count().with_noun("penciled result", "penciled results")

  <section class="panel" aria-labelledby="standings">
    <header>
      if office.basis is :official {
        <h2 id="standings">"Official standings"</h2>
        <small>"Choose a team to see why"</small>
      } else {
        <h2 id="standings">"What-if standings"</h2>
        <span class="unofficial">"Not official · {@marks}"</span>
      }
    </header>
    <StandingsTable/>
    for team, how in office.current.official.withdrawn { <Withdrawn team={team} how={how}/> }
    <FirstRound/>
  </section>
}

view Withdrawn(team: TeamId, how: Withdrawal) {
  <div class="row withdrawn">
    <TeamName team={team}/>
    <small class="muted">
      if how is :void_all {
        "Withdrew. Its games are void."
      } else {
        "Withdrew, forfeiting the rest."
      }
    </small>
    <button
      class="small end"
      aria-label="Reinstate {office.name_of(team)}"
      on.click={commands.run(:change(:reinstate(team)))}
    >
      "Reinstate"
    </button>
  </div>
}

view StandingsTable() {
  live rows = office.places.map(place => lines.line(office.shown, office.current.names, place))
  live columns = usual_columns + average_column(office.shown.rules, "per_game")
  live table = data_table.table(@rows, line => "{line.team}", @columns)
  live cutoff = lines.cutoff(office.shown, office.places)

  <data_table.Table
    table={@table}
    label="Standings"
    empty="No teams are playing."
    cards={false}
    class="standings bare"
    class.with-average={office.shown.rules.ranks_per_game()}
  >
    view row(index, row) {
      if @cutoff is some(cutoff) and cutoff.above == index {
        <tr class="cutoff"><td colspan={@columns.size}><div>{cutoff.label}</div></td></tr>
      }
      <data_table.TableRow table={@table} index={index} row={row} class="figures">
        view cell(line, field) {
          if field == "name" { <Who line={line}/> } else { {@table.cell_text(line, field)} }
        }
      </data_table.TableRow>
      <tr class="reason">
        <td></td><td colspan={@columns.size - 1}><p>{row.record.reason}</p></td>
      </tr>
    }
  </data_table.Table>
}

view Who(line: Line) {
  fn explain() {
    commands.run(:explain(line.team))
    Window.scroll_into_view("why")
  }

  <div class="who-line">
    <button
      class="plain"
      aria-label="Explain {line.name}"
      aria-current={office.explained?.team == line.team}
      on.click={explain()}
    >
      <TeamName team={line.team}/>
    </button>
    <OutlookBadge outlook={line.outlook} is_official={office.basis is :official}/>
    <Movement climb={lines.climb(office.official_places, office.places, line.team)}/>
  </div>
}

pub view OutlookBadge(outlook: Outlook, is_official: Bool) {
  <span class="outlook outlook-{outlook.name}">
    if is_official { {outlook.label} } else { {outlook.what_if_label} }
  </span>
}

pub view Movement(climb: Int?) {
  places = climb else return

  if places > 0 {
    <span class="movement success" role="img" aria-label="Up {places}">"▲{places}"</span>
  }
  if places < 0 {
    <span class="movement danger" role="img" aria-label="Down {-places}">"▼{-places}"</span>
  }
}
