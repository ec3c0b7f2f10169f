// The official standings as they'd be after a change that hasn't been made yet.
import extra/data_table
import ../core/league { Change }
import ../core/preview { Shift }
import ../state/office
import ./standings { Movement, OutlookBadge, average_column }
import ./team { TeamName }

const usual_columns: List<data_table.Column> = [
  data_table.column("after.name", "Team", sortable: false, cell_class: "wrap"),
  data_table.column("after.rank", "Place", sortable: false, numeric: true, cell_class: "rank"),
  data_table.column("after.points", "Pts", sortable: false, numeric: true, cell_class: "points"),
]

pub view Effect(change: Change) {
  live shifts = preview.shifts(office.current, change)
  live rules = office.current.after(change).official.rules
  live columns = usual_columns + average_column(@rules, "after.per_game")
  live table = data_table.table(@shifts, shift => "{shift.after.team}", @columns)
  live news = preview.playoff_news(@shifts)

  <div class="preview" class.with-average={@rules.ranks_per_game()}>
    <p class="news" role="status">
      if @news.is_empty() {
        "None of these teams would cross the playoff line."
      } else {
        {@news.join(" ")}
      }
    </p>
    <data_table.Table
      table={@table}
      label="Standings after the change"
      empty="No teams would be left."
      cards={false}
      class="bare"
    >
      view cell(shift, field) {
        match field {
          "after.rank" => <FromTo from={shift.before.rank} to={shift.after.rank}/>
          "after.points" => <FromTo from={shift.before.points} to={shift.after.points}/>
          "after.per_game" => <FromTo from={shift.before.per_game} to={shift.after.per_game}/>
          else => <Who shift={shift}/>
        }
      }
    </data_table.Table>
  </div>
}

view Who(shift: Shift) {
  <div class="row who">
    <TeamName team={shift.after.team}/>
    <OutlookBadge outlook={shift.after.outlook} is_official={false}/>
    <Movement climb={shift.climb}/>
  </div>
  <small>{shift.after.reason}</small>
}

view FromTo(from: Str, to: Str) {
  if from != to { <span class="muted">"{from} → "</span> }
  <b>{to}</b>
}
