// Leagues for a first visit to explore.
import ./league { League }
import ./names { Name }
import ./notation
import ./rules { Rules }

// With one week to go, four teams are level around the playoff line.
pub fn soccer() -> League {
  from_rows("Co-Rec Soccer (sample)", Rules {}, [
    ("Bio Hazards", "2-2 1-1 1-3 FW 2-0 . 0-3"),
    ("Chem Kickers", "1-3 0-4 C . 0-2 1-2"),
    ("Dorm Storm", ". 1-1 0-0 3-3 2-2"),
    ("Goal Diggers", "3-1 1-0 2-1 1-1"),
    ("Late Additions", "0-6 2-5 ."),
    ("Net Profits", "1-1 1-0"),
    ("Office Hours", "2-0"),
    ("Thesis Defense", ""),
  ])
}

// The season is over, and three teams have beaten each other in a circle that nothing can break.
pub fn volleyball() -> League {
  rules = Rules { win: 2, forfeit: 0, forfeit_score: 2, playoff_spots: 2 }
  from_rows("Open Volleyball (sample)", rules, [
    ("Block Party", "2-0 2-0 2-0 2-0 2-1"),
    ("Dig Deeper", "2-1 2-0 1-2 2-0"),
    ("Net Gains", "2-0 2-1 2-0"),
    ("Served Cold", "0-2 1-2"),
    ("Setting Ducks", "2-0"),
    ("Spike Protein", ""),
  ])
}

// Each team has its results against the teams below it, with a dot for a game that's still to come.
fn from_rows(title: Name, rules: Rules, rows: [(Name, Str)]) -> League {
  var league = League(title, rows.map(row => row.0))
  league.apply(:set_rules(rules))
  teams = copy league.official.teams
  for at, row in rows {
    for offset, typed in row.1.words().list() {
      if typed == "." { continue }
      outcome = notation.parse(typed) catch _ { panic("a sample has a bad result") }
      league.apply(:record(teams[at], teams[at + 1 + offset], outcome))
    }
  }

  league
}
