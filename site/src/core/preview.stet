// What a change would do to the official standings, without making it.
import fields
import ./league { Change, League }
import ./lines { Line }
import ./playoffs { Outlook }
import ./ranking

pub data Shift { before: Line, after: Line, climb: Int }

pub Shift is fields.Fields

// There's one for each team that's ranked both before and after, in the new order.
pub fn shifts(league: League, change: Change) -> List<Shift> {
  // `Cabinet.apply` claims that confirming the change saves this same league.
  spec confirmed = league.after(change)
  claim result.map(shift => shift.after.team)
    == ranking.standings(confirmed.official)
      .map(it => it.team)
      .filter(team => league.official.contenders().has(team))
  claim every shift in result { shift.is_true_of(league, confirmed) }

  changed = league.after(change)
  after = ranking.standings(changed.official)
  staying = after.filter(place => league.official.contenders().has(place.team))
  staying.map(place => {
    was = ranking.place(league.official, place.team)
    Shift {
      before: lines.line(league.official, league.names, was),
      after: lines.line(changed.official, changed.names, place),
      climb: was.rank - place.rank,
    }
  })
}

pub spec fn Shift.is_true_of(self, league: League, changed: League) -> Bool {
  was = ranking.place(league.official, @after.team)
  now = ranking.place(changed.official, @after.team)
  @before == lines.line(league.official, league.names, was)
    and @after == lines.line(changed.official, changed.names, now)
    and @climb == was.rank - now.rank
}

// A sentence for each team that would cross the playoff line, or lose or regain eligibility.
pub fn playoff_news(shifts: [Shift]) -> List<Text> {
  shifts
    .filter(shift => arrival(shift.before.outlook) != arrival(shift.after.outlook))
    .map(shift => "{shift.after.name} would {news(shift.before.outlook, shift.after.outlook)}.")
}

fn news(before: Outlook, after: Outlook) -> Text {
  if before is not :ineligible { return arrival(after) }
  if after is :out_for_now | :eliminated { return "be eligible again" }
  "be eligible again, and {arrival(after)}"
}

table arrival(outlook: Outlook) -> Str {
  :clinched or :in_for_now    => "move into a playoff spot"
  :tied_for_a_spot            => "be tied for a playoff spot"
  :out_for_now or :eliminated => "drop below the playoff line"
  :ineligible                 => "be ineligible"
}
