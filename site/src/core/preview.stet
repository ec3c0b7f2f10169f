// What a change would do to the official standings, without making it.
import fields
import ./league { Change, League }
import ./lines { Line }
import ./playoffs { Outlook }
import ./ranking

pub data Shift { before: Line, after: Line, climb: Int }

pub Shift is fields.Fields

// There's one for each team that's ranked both before and after, in the new order.
pub fn shifts(league: League, change: Change) -> List<Shift> {
  var changed = copy league
  changed.apply(change)
  (before, after) = (ranking.standings(league.official), ranking.standings(changed.official))
  after.filter_map(place => {
    was = try before.first_where(other => other.team == place.team)
    Shift {
      before: lines.line(league.official, league.names, was),
      after: lines.line(changed.official, changed.names, place),
      climb: was.rank - place.rank,
    }
  })
}

// A sentence for each team that would cross the playoff line.
pub fn playoff_news(shifts: [Shift]) -> List<Text> {
  shifts
    .filter(shift => arrival(shift.before.outlook) != arrival(shift.after.outlook))
    .map(shift => "{shift.after.name} would {arrival(shift.after.outlook)}.")
}

table arrival(outlook: Outlook) -> Str {
  :clinched or :in_for_now    => "move into a playoff spot"
  :tied_for_a_spot            => "be tied for a playoff spot"
  :out_for_now or :eliminated => "drop below the playoff line"
}
