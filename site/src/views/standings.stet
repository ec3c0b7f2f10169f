// The standings, with each team's reason under it.
import extra/data_table
import ../core/lines { Line }
import ../core/playoffs { Outlook }
import ../office
import ./team { TeamName }

const columns: List<data_table.Column> = [
  data_table.column("rank", "#", sortable: false, cell_class: "rank"),
  data_table.column("name", "Team", sortable: false, cell_class: "who"),
  data_table.column("games", "GP", sortable: false, numeric: true, cell_class: "games"),
  data_table.column("record", "W–L–T", sortable: false, numeric: true, cell_class: "record"),
  data_table.column("difference", "Diff", sortable: false, numeric: true, cell_class: "difference"),
  data_table.column("points", "Pts", sortable: false, numeric: true, cell_class: "points"),
]

pub view Standings() {
  live rows = office.places.map(place => lines.line(office.shown, office.current.names, place))
  live table = data_table.table(@rows, line => "{line.team}", columns)
  live cutoff = lines.cutoff(office.places, office.shown.rules.playoff_spots)

  <data_table.Table
    table={@table}
    label="Standings"
    empty="No teams are playing."
    cards={false}
    class="standings bare"
  >
    view row(index, row) {
      if @cutoff is some(cutoff) and cutoff.above == index {
        <tr class="cutoff"><td colspan={columns.size}><div>{cutoff.label}</div></td></tr>
      }
      <data_table.TableRow table={@table} index={index} row={row} class="figures">
        view cell(line, field) {
          if field == "name" { <Who line={line}/> } else { {@table.cell_text(line, field)} }
        }
      </data_table.TableRow>
      <tr class="reason">
        <td></td><td colspan={columns.size - 1}><p>{row.record.reason}</p></td>
      </tr>
    }
  </data_table.Table>
}

view Who(line: Line) {
  fn explain() {
    office.explain(line.team)
    Window.scroll_into_view("why")
  }

  <div class="who-line">
    <button
      class="plain"
      aria-label="Explain {line.name}"
      aria-current={office.explained?.team == line.team}
      on.click={explain()}
    >
      <TeamName team={line.team}/>
    </button>
    <OutlookBadge outlook={line.outlook}/>
  </div>
}

pub view OutlookBadge(outlook: Outlook) {
  <span class="outlook outlook-{outlook.name}">{outlook.label}</span>
}
