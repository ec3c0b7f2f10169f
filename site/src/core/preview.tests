import ./fixtures { Seed, any_season, league_of, letter }
import ./outcome { Outcome }
import ./season { Season, Withdrawal }
import ./sheet { TeamId }

fn last_contender(league: League) -> TeamId {
  league.official.contenders().last() else panic("a generated season has a contender")
}

test "voiding a team is previewed as if it had never joined" (seed: Seed) {
  league = league_of(any_season(seed))
  team = last_contender(league)
  expect shifts(league, :withdraw(team, :void_all)) == shifts(league, :remove_team(team))
}

test "forfeiting the rest is previewed with the figures that typing each forfeit gives" (
  seed: Seed,
) {
  league = league_of(any_season(seed))
  team = last_contender(league)
  var typed = copy league
  for other in league.official.teams.filter(it => league.official.is_open(team, it)) {
    typed.apply(:record(team, other, Outcome.forfeit_loss))
  }

  for shift in shifts(league, :withdraw(team, :forfeit_the_rest)) {
    shown = shift.after
    real = lines.line(typed.official, typed.names, ranking.place(typed.official, shown.team))
    expect (shown.points, shown.record, shown.difference)
      == (real.points, real.record, real.difference)
  }
}

fn side_of_the_line(season: Season, team: TeamId) -> Text {
  ranks = ranking.standings(season).map(place => place.rank)
  (own, spots) = (ranking.place(season, team).rank, season.rules.playoff_spots)
  if ranks.count(rank => rank <= own) <= spots { return "move into a playoff spot" }
  if own <= spots { "be tied for a playoff spot" } else { "drop below the playoff line" }
}

test "the news names just the teams that would change sides" (seed: Seed) {
  league = league_of(any_season(seed))
  change = each(
    Change.withdraw(last_contender(league), Withdrawal.all[seed % 2]),
    Change.set_rules(any_season(seed +% 1).rules),
  )
  changed = league.after(change).official
  expected = changed.contenders()
    .filter(team => side_of_the_line(changed, team) != side_of_the_line(league.official, team))
    .map(team => "{letter(team)} would {side_of_the_line(changed, team)}.")
  expect playoff_news(shifts(league, change)).sorted() == expected
}
