import ./fixtures {
  Seed, any_season, id, letters, level_on_points, points_of, rain, ranked_by, ranked_each_way,
  read_figure, season_of, write_fraction, written, written_points,
}
import ./league { League }
import ./outcome { Outcome }
import ./rules { Measure, Rules }
import ./samples

fn reasons(league: League) -> List<Text> {
  ranking.standings(league.official).map(place => reason(league.official, league.names, place))
}

test "each place in a four-way tie names who it passed, and on what" {
  expect reasons(samples.soccer()) == [
    "Alone on 16 points, 5 clear of the next team.",
    "Alone on 11 points, 3 clear of the next team.",
    "One of 4 teams on 8 points. Ahead of Dorm Storm on head-to-head points, "
      + "then ahead of Bio Hazards and Net Profits on head-to-head difference.",
    "One of 4 teams on 8 points. Ahead of Dorm Storm on head-to-head points, "
      + "then behind Thesis Defense on head-to-head difference, "
      + "then ahead of Net Profits on head-to-head points.",
    "One of 4 teams on 8 points. Ahead of Dorm Storm on head-to-head points, "
      + "then behind Thesis Defense on head-to-head difference, "
      + "then behind Bio Hazards on head-to-head points.",
    "One of 4 teams on 8 points. "
      + "Behind Bio Hazards, Net Profits and Thesis Defense on head-to-head points.",
    "Alone on 1 point, 1 clear of the next team.",
    "Alone on 0 points, 1 behind the team above.",
  ]
}

test "a tie that can't be broken says so" {
  expect reasons(samples.volleyball())[1]
    == "One of 3 teams on 6 points. "
      + "Still level with Net Gains and Setting Ducks after every tiebreaker."
}

test "a team in the middle of a split is told of both sides" {
  var league = League("Trio", ["Ants", "Bees", "Cats"])
  league.apply(:record(0, 1, Outcome.played(5, 0)))
  league.apply(:record(1, 2, Outcome.played(1, 0)))
  league.apply(:record(2, 0, Outcome.played(1, 0)))
  expect reasons(league)[1]
    == "One of 3 teams on 3 points. Behind Ants but ahead of Bees on head-to-head difference."
}

fn reason_for(season: Season, team: u8) -> Text {
  reason(season, letters(season), ranking.place(season, id(team)))
}

test "a reason says that head-to-head was skipped, and who hasn't met" {
  expect reason_for(season_of(3, "AC 2-0, BC 1-0, AB C"), 'B')
    == "One of 2 teams on 3 points. Behind A on overall difference. "
      + "Head-to-head was skipped because A and B haven't met."
}

test "head-to-head that's used once the strangers have separated was only skipped at first" {
  season = season_of(4, "AB 1-0, BD 2-0, CD 3-0")
  expect reason_for(season, 'A')
    == "One of 3 teams on 3 points. Behind C on overall difference, "
      + "then ahead of B on head-to-head points. "
      + "Head-to-head was skipped at first because C and A haven't met."
  expect reason_for(season, 'C').ends_with("was skipped because C and A haven't met.")
}

test "head-to-head isn't called skipped if it doesn't wait, isn't listed or never came up" {
  rules = each(
    Rules { waits_for_all_to_meet: false },
    Rules { tiebreakers: [:difference] },
    Rules { tiebreakers: [:difference, :head_to_head_points] },
  )
  expect reason_for(season_of(3, "AC 2-0, BC 1-0, AB C", rules: rules), 'B')
    == "One of 2 teams on 3 points. Behind A on overall difference."
}

test "a reason tells of a skip just when its working does, and names two who haven't met" (
  seed: Seed,
) {
  season = ranked_each_way(any_season(seed))
  for place in ranking.standings(season) {
    skips = workings.passes(season, place).filter(
      pass => pass.tried(season)
        .any(measure => pass.finding(season, letters(season), measure).starts_with("skipped"))
    )
    cause = reason(season, letters(season), place).cut_text(" because ").1
    expect (cause is none) == skips.is_empty()
    if cause is some(pair) {
      (a, b) = (id(pair[0]), id(pair["A and ".size]))
      expect a != b and season.counted(a, b) is none | some(:canceled)
      expect skips.all(pass => pass.teams.has(a) and pass.teams.has(b))
    }
  }
}

test "by points per game, a gap is rounded only once" {
  season = ranked_by(rain(), :points_per_game)
  expect reason_for(season, 'B') == "Alone on 2.250 points per game, 0.917 clear of the next team."
  expect reason_for(season, 'D') == "Alone on 0.333 points per game, 0.167 behind the team above."
}

test "by points per game, a reason gives the averages that decided" {
  games = "AC 3-0, BC 2-0, BD 2-0, CD 1-0, AB C, AD C"
  season = ranked_by(season_of(4, games), :points_per_game)
  expect reason_for(season, 'A')
    == "One of 2 teams on 3.000 points per game. "
      + "Ahead of B on overall difference (+3.000 to +2.000 per game). "
      + "Head-to-head was skipped because A and B haven't met."
}

test "each team that's named has its average, and a crowd has the nearest" {
  rules = Rules { rank_by: :points_per_game, tiebreakers: [:most_scored] }
  season = season_of(6, "AF 1-0, BF 3-0, CF 2-0, DF 5-0, EF 4-0", rules: rules)
  expect reason_for(season, 'A')
    .ends_with("4 teams on most scored (1.000 to 2.000 or better per game).")
  expect reason_for(season, 'D')
    .ends_with("4 teams on most scored (5.000 to 4.000 or worse per game).")
  expect reason_for(season, 'C').ends_with(
    "B, D and E but ahead of A on most scored (2.000 to 3.000, 5.000, 4.000 and 1.000 per game)."
  )
}

test "an ineligible team's reason adds each cause, with the figures" {
  rules = Rules { games_needed: 3, forfeits_allowed: 1 }
  season = season_of(4, "AB FL, AC FF, AD C, BC 1-0", rules: rules)
  expect reason_for(season, 'A')
    == "Alone on −2 points, 1 behind the team above. It has 2 forfeits, more than the 1 allowed. "
      + "It can have only 2 of the 3 games needed."
  expect reason_for(season, 'D').ends_with("next team. It can have only 2 of the 3 games needed.")
  expect reason_for(season, 'C') == "Alone on −1 point, 1 clear of the next team."
}

// Whether a phrase such as "A, B and C" or "4 teams" means just these teams.
fn means(phrase: Str, teams: [TeamId]) -> Bool {
  if phrase.strip_suffix(" teams") is some(count) { return read_figure(count) == teams.size }
  phrase.words().list().filter(word => word != "and").map(word => id(word[0])) == teams
}

// Checks a step such as "behind A but ahead of B on most wins", and returns how many teams it
// puts ahead, and which it leaves level.
fn follow(season: Season, group: [TeamId], team: TeamId, told: Str) -> (Int, List<TeamId>) {
  (words, figures) = told.cut_text(" (")
  (sides, label) = words.cut_text(" on ")
  measure = Measure.all.first_where(it => label == it.label.lower_ascii()) else panic("no measure")
  expect ranking.decider(season, group) == measure

  (behind, ahead) = sides.cut_text("ahead of ")
  own = ranking.merit(season, group, measure, team)
  better = group.filter(it => ranking.merit(season, group, measure, it) > own)
  worse = group.filter(it => ranking.merit(season, group, measure, it) < own)
  expect means(behind.replace("behind ", "").replace(" but ", ""), better)
  expect means(ahead else "", worse)

  expect (figures is none) == (season.rules.rank_by is :total_points or measure is :fewest_forfeits)
  if figures is some(averages) {
    expect averages.starts_with("{written(season, group, measure, team)} to ")
    for side in [better, worse].filter(it => it.size <= most_named) {
      expect side.all(it => averages.contains(" {written(season, group, measure, it)}"))
    }
  }

  (better.size, group.filter(it => not better.has(it) and not worse.has(it)))
}

test "a captain who follows a tie's reason arrives at the team's rank" (seed: Seed) {
  season = ranked_each_way(any_season(seed))
  for place in ranking.standings(season) {
    (team, points) = (place.team, points_of(season, place.team))
    var group = level_on_points(season, team)
    if group.size == 1 { continue }

    told =
      reason(season, letters(season), place).replace("Behind", "behind").replace("Ahead", "ahead")
    parts = "{told} ".replace(", then ", ". ")
    var clauses = parts.split_text(". ").list().filter(it => not it.is_empty())
    expect clauses.remove(0) == "One of {group.size} teams on {written_points(season, team)}"

    var rank = 1 + season.contenders().count(it => points_of(season, it) > points)
    var still_level = ""
    for clause in clauses {
      if clause.starts_with("Head-to-head was skipped") { continue }
      if clause.strip_prefix("Still level with ") is some(rest) {
        still_level = rest.replace(" after every tiebreaker", "")
      } else {
        (passed_by, left) = follow(season, group, team, clause)
        rank += passed_by
        group = left
      }
    }

    expect rank == place.rank
    expect means(still_level, group.filter(it => it != team))
  }
}

fn lead(season: Season, high: TeamId, low: TeamId) -> Text {
  (more, fewer) = (season.overall(high, :points), season.overall(low, :points))
  if season.rules.rank_by is :total_points { return "{more - fewer}" }
  (a, b) = (max(season.overall(high, :games), 1), max(season.overall(low, :games), 1))
  write_fraction(more * b - fewer * a, a * b)
}

test "a team that's alone is told its gap to the row below or, if it's last, above" (seed: Seed) {
  season = ranked_each_way(any_season(seed))
  places = ranking.standings(season)
  for at, place in places {
    if level_on_points(season, place.team).size > 1 { continue }
    margin = if at + 1 < places.size {
      ", {lead(season, place.team, places[at + 1].team)} clear of the next team"
    } else if at > 0 {
      ", {lead(season, places[at - 1].team, place.team)} behind the team above"
    } else {
      ""
    }

    expect reason(season, letters(season), place)
      == "Alone on {written_points(season, place.team)}{margin}."
  }
}

test "the generated seasons have ties that are large, start again or only partly break" {
  places = List.filled_by(300, seed => any_season(u32(seed))).flat_map(ranking.standings)
  expect places.count(place => place.tiebreaks().size >= 2) >= 10
  expect places.count(place => place.is_tied() and not place.tiebreaks().is_empty()) >= 100
  expect places.count(place => place.level_on_points().size > most_named + 1) >= 50
}
