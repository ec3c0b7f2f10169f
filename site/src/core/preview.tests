import ./fixtures { Seed, any_season, league_of, letter, spots_by_hand, with_or_without_limits }
import ./outcome { Outcome }
import ./season { Withdrawal }
import ./sheet { TeamId }

fn last_contender(league: League) -> TeamId {
  league.official.contenders().last() else panic("a generated season has a contender")
}

test "voiding a team is previewed as if it had never joined" (seed: Seed) {
  league = league_of(any_season(seed))
  team = last_contender(league)
  expect shifts(league, :withdraw(team, :void_all)) == shifts(league, :remove_team(team))
}

test "forfeiting the rest is previewed with the figures that typing each forfeit gives" (
  seed: Seed,
) {
  league = league_of(any_season(seed))
  team = last_contender(league)
  var typed = copy league
  for other in league.official.teams.filter(it => league.official.is_open(team, it)) {
    typed.apply(:record(team, other, Outcome.forfeit_loss))
  }

  for shift in shifts(league, :withdraw(team, :forfeit_the_rest)) {
    shown = shift.after
    real = lines.line(typed.official, typed.names, ranking.place(typed.official, shown.team))
    expect (shown.points, shown.record, shown.difference)
      == (real.points, real.record, real.difference)
  }
}

fn expected_news(was: Str, now: Str) -> Str {
  match (was, now) {
    (_, "ineligible") => "be ineligible"
    ("ineligible", "in") => "be eligible again, and move into a playoff spot"
    ("ineligible", "tied") => "be eligible again, and be tied for a playoff spot"
    ("ineligible", _) => "be eligible again"
    (_, "in") => "move into a playoff spot"
    (_, "tied") => "be tied for a playoff spot"
    else => "drop below the playoff line"
  }
}

test "the news names just the teams that would change sides, or eligibility" (seed: Seed) {
  league = league_of(with_or_without_limits(any_season(seed), seed))
  change = if each(true, false) {
    Change.withdraw(last_contender(league), Withdrawal.all[seed % 2])
  } else {
    Change.set_rules(with_or_without_limits(any_season(seed +% 1), seed +% 1).rules)
  }

  changed = league.after(change).official
  (was, now) = (spots_by_hand(league.official), spots_by_hand(changed))
  expected = changed.contenders()
    .filter(team => was[team] != now[team])
    .map(team => "{letter(team)} would {expected_news(was[team], now[team])}.")
  expect playoff_news(shifts(league, change)).sorted() == expected
}
