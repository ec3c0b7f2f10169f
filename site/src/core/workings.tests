import ./fixtures {
  Seed, any_season, as_ranked, id, letters, level_on_points, ranked_each_way, read_figure, written,
  written_points,
}

// A column of a smaller table, added up from the games that a captain can see.
fn by_hand(season: Season, teams: [TeamId], measure: Measure) -> List<F64> {
  opponents: List<TeamId> = if measure.label.starts_with("Head-to-head") {
    teams
  } else {
    season.teams
  }

  teams.map(team => {
    total = season.total(team, opponents, measure.figure)
    if measure is :fewest_forfeits { return F64(total) }
    as_ranked(season, total, season.total(team, opponents, :games))
  })
}

test "each smaller table has the teams left level by the last, best first" (seed: Seed) {
  season = ranked_each_way(any_season(seed))
  for place in ranking.standings(season) {
    var level = level_on_points(season, place.team)
    shown = passes(season, place)
    for pass in shown {
      expect pass.teams.sorted() == level.sorted() and level.size > 1
      measure = pass.decider else continue
      expect pass.teams.map(team => value_text(season, pass.teams, measure, team))
        == pass.teams.map(team => written(season, pass.teams, measure, team))
      figures = by_hand(season, pass.teams, measure)
      expect figures.sorted()
        == if measure.label.starts_with("Fewest") { figures } else { figures.reversed() }

      own = value_text(season, pass.teams, measure, place.team)
      level = pass.teams.filter(team => value_text(season, pass.teams, measure, team) == own)
    }

    expect level.sorted() == place.level.sorted()
    expect shown.count(pass => pass.decider is none) == Int(level.size > 1)
  }
}

test "a pass lists the tiebreakers in order, and says truly what came of each" (seed: Seed) {
  season = ranked_each_way(any_season(seed))
  for pass in ranking.standings(season).flat_map(place => passes(season, place)) {
    tried = pass.tried(season)
    expect tried == season.rules.tiebreakers[..tried.size]
    expect if pass.decider is none {
      tried == season.rules.tiebreakers
    } else {
      tried.last() == pass.decider
    }

    for measure in tried {
      told = pass.finding(season, letters(season), measure)
      figures = by_hand(season, pass.teams, measure)
      expect told.starts_with("skipped") == ranking.is_skipped(season, pass.teams, measure)
      match told.words().list() {
        ["separates", "them"] =>
          expect pass.decider == measure and figures.any(it => it != figures[0])
        ["level", "on", figure, ..] => {
          expect pass.teams.all(team => written(season, pass.teams, measure, team) == figure)
          expect told == "level on {figure}{if figure.has('.') { " per game" } else { "" }}"
        }
        ["skipped,", "as", one, "and", other, "haven't", "played"] => {
          (a, b) = (id(one[0]), id(other[0]))
          expect a != b and pass.teams.has(a) and pass.teams.has(b)
          expect season.counted(a, b) is none | some(:canceled)
        }
        else => panic("that isn't a finding")
      }
    }
  }
}

test "a team's sum has each of its games once, and comes to its points" (seed: Seed) {
  season = ranked_each_way(any_season(seed))
  for team in season.contenders() {
    told = points_sum(season, team)
    var games = 0, points = 0
    if told.cut_text(" = ") is (terms, some(total)) {
      for part in terms.split_text(" + ") {
        [count, _, "×", worth] = part.words().list() else panic("that isn't a term")
        games += read_figure(count)
        points += read_figure(count) * read_figure(worth)
      }

      expect read_figure(total.cut(' ').0) == points
    }

    expect told.ends_with(" {written_points(season, team)}")
    expect (games, points) == (season.overall(team, :games), season.overall(team, :points))
  }
}
