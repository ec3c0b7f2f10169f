// The official standings, for a spreadsheet.
import csv
import ./average
import ./league { League }
import ./lines
import ./ranking
import ./rules { Figure }

const figures: List<(Text, Figure)> = [
  ("Played", :games), ("Won", :wins), ("Lost", :losses), ("Tied", :ties), ("Forfeited", :forfeits),
  ("Scored", :scored), ("Allowed", :allowed), ("Points", :points),
]

pub fn standings_csv(league: League) -> Text {
  season = league.official
  var writer = csv.Writer.for_people(',', columns: [:general, :words])
  per_game = season.rules.ranks_per_game()
  var headings = figures.map(it => it.0)
  if per_game { headings.push("Points per game") }
  writer.write_row(["Place", "Team"] + headings + ["Playoffs", "Reason"])
  for place in ranking.standings(season) {
    line = lines.line(season, league.names, place)
    var totals = figures.map(it => "{season.overall(place.team, it.1)}")
    if per_game { totals.push(average.text(season.standing(place.team))) }
    writer.write_row([line.rank, line.name] + totals + [line.outlook.label, line.reason])
  }

  // Without this mark, Excel garbles accented names.
  "\u{feff}{writer.take_text()}"
}
