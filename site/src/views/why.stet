// The full working behind the selected team's place.
import fields
import extra/data_table
import ../core/notation
import ../core/ranking { Place }
import ../core/sheet { TeamId }
import ../core/squares
import ../core/wording
import ../core/workings { Pass }
import ../state/office
import ./rope { Rope }
import ./team { Crest, TeamName }

pub view Why(place: Place) {
  live passes = workings.passes(office.shown, place)
  live verb = if office.basis is :official { "is" } else { "would be" }
  live standing = "{if place.is_tied() { "tied for " } else { "" }}{wording.ordinal(place.rank)}"

  <section id="why" class="panel why" aria-labelledby="why-title">
    <header>
      <hgroup>
        <h2 id="why-title">"Why {office.name_of(place.team)} {@verb} {@standing}"</h2>
        <p class="points-sum">"{workings.points_sum(office.shown, place.team)}."</p>
      </hgroup>
      if office.basis is :what_if { <span class="unofficial">"Not official"</span> }
    </header>
    if @passes.is_empty() {
      figure = if office.shown.rules.ranks_per_game() { "average" } else { "total" }
      <p class="muted">"No other team has that {figure}, so no tiebreaker is needed."</p>
    } else if office.shown.teams.all(team => office.shown.overall(team, :games) == 0) {
      <p class="muted">
        "Every team starts level. Once results come in, ties are worked out here."
      </p>
    } else {
      <div class="working">
        <Rope place={place}/>
        <div class="passes">
          for at, pass in @passes key at {
            <PassCard number={at + 1} pass={pass} team={place.team}/>
          }
        </div>
      </div>
    }
  </section>
}

view PassCard(number: Int, pass: Pass, team: TeamId) {
  <div class="pass">
    <h3>
      <span class="pass-number">{number}</span>
      if number == 1 {
        "{pass.teams.size} teams are level on points{wording.per_game(office.shown.rules, :points)}"
      } else {
        "Start again with these {pass.teams.size}"
      }
    </h3>
    <SmallTable pass={pass} team={team}/>
    <ol class="tried">
      for measure in pass.tried(office.shown) {
        <li class.decider={pass.decider == measure}>
          "{measure.label}: {pass.finding(office.shown, office.current.names, measure)}"
        </li>
      }
    </ol>
    if pass.decider is none {
      <p class="stays-tied">"No tiebreaker is left, so they stay tied."</p>
    }
  </div>
}

data SmallRow { team: TeamId, name: Text, value: Text }
pub SmallRow is fields.Fields

fn small_row(pass: Pass, team: TeamId) -> SmallRow {
  value = pass.decider.map(measure => workings.value_text(office.shown, pass.teams, measure, team))
  SmallRow { team, name: office.name_of(team), value: value else "" }
}

// An opponent's column has its id for a field.
fn small_columns(pass: Pass) -> List<data_table.Column> {
  var columns: List<data_table.Column> = [data_table.column("name", "Team", sortable: false)]
  for team in pass.teams {
    columns.push(
      data_table.column("{team}", office.name_of(team), cell_class: "game", has_data: false)
    )
  }

  if pass.decider is some(measure) {
    columns.push(
      data_table.column(
        "value",
        "{measure.heading}{wording.per_game(office.shown.rules, measure)}",
        sortable: false,
        numeric: true,
        cell_class: "value",
      )
    )
  }

  columns
}

// The cross table of just the tied teams, with the figure that separates them.
view SmallTable(pass: Pass, team: TeamId) {
  live rows = pass.teams.map(it => small_row(pass, it))
  live columns = small_columns(pass)
  live table = data_table.table(@rows, row => "{row.team}", @columns)

  <data_table.Table
    table={@table}
    label="Games among {pass.teams.size} tied teams"
    cards={false}
    class="small-table bare"
  >
    view header(index, column) {
      if column.field.to_int() is some(opponent) {
        <th scope="col" class="opponent" aria-label={column.label}><Crest team={opponent}/></th>
      } else {
        <data_table.Header table={@table} index={index} column={column}/>
      }
    }
    view cell(row, field) {
      if field.to_int() is some(opponent) {
        <SmallSquare row={row.team} column={opponent}/>
      } else if field == "name" {
        <span class.followed={row.team == team}><TeamName team={row.team}/></span>
      } else {
        {row.value}
      }
    }
  </data_table.Table>
}

view SmallSquare(row: TeamId, column: TeamId) {
  live square = squares.square(office.current, office.basis, row, column)

  if @square.outcome is some(outcome) {
    <span class="score source-{@square.source.name} verdict-{outcome.verdict().name}">
      {notation.write(outcome)}
    </span>
  } else {
    <span class="score" class.diagonal={row == column} class.unplayed={row != column}></span>
  }
}
