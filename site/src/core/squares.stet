// What each cell of the cross table holds.
import ./league { Change, League }
import ./outcome { Outcome }
import ./season { Season }
import ./sheet { TeamId, mirrored }

// Which results the page is showing, and so which kind is being typed.
pub type Basis = official | what_if

pub fn Basis.season(self, league: League) -> Season {
  claim if self is :official { identical(result, league.official) }

  match self {
    :official => league.official
    :what_if => league.what_if()
  }
}

pub fn Basis.entry(self, row: TeamId, column: TeamId, outcome: Outcome?) -> Change {
  claim if self is :what_if { result == :pencil(row, column, outcome) }
  claim if self is :official { result == :record(row, column, outcome) }

  match self {
    :official => :record(row, column, outcome)
    :what_if => :pencil(row, column, outcome)
  }
}

// The last two come from a withdrawal. A voided square still shows the result that it had.
pub type Source = open | official | penciled | awarded | voided

pub data Square { source: Source, outcome: Outcome? }

pub fn square(league: League, basis: Basis, row: TeamId, column: TeamId) -> Square {
  season = league.official
  entered = season.results.get(row, column)
  if season.is_void(row, column) { return Square { source: :voided, outcome: entered } }
  if entered is not none { return Square { source: :official, outcome: entered } }
  if season.is_closed(row, column) {
    return Square { source: :awarded, outcome: season.counted(row, column) }
  }

  mark = if basis is :what_if { league.penciled.get(row, column) } else { none }
  Square { source: if mark is none { :open } else { :penciled }, outcome: mark }
}

pub proof fn mirrored_squares_agree(league: League, basis: Basis, row: TeamId, column: TeamId) {
  spec one = square(league, basis, row, column)
  spec other = square(league, basis, column, row)
  claim other.source == one.source and other.outcome == mirrored(one.outcome)
}

pub proof fn the_standings_count_what_the_grid_shows(
  league: League,
  basis: Basis,
  row: TeamId,
  column: TeamId,
) {
  spec shown = square(league, basis, row, column)
  claim basis.season(league).counted(row, column)
    == if shown.source is :voided { none } else { shown.outcome }
}
