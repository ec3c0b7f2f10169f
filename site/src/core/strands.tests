import ./fixtures { Seed, any_season, level_on_points, ranked_each_way, written_points }
import ./samples
import ./workings

test "strands run together until they separate, and end at their own rows" {
  season = samples.soccer().official
  drawn = rope(season, ranking.standings(season)[2..6])
  expect drawn.strands.map(strand => strand.heights) == [
    [79, 60, 22, 22, 22],
    [85, 66, 85, 66, 66],
    [91, 72, 91, 110, 110],
    [97, 154, 154, 154, 154],
  ]
}

test "teams that stay tied stay in one bundle" {
  season = samples.volleyball().official
  drawn = rope(season, ranking.standings(season)[1..4])
  expect drawn.labels.map(label => label.text) == ["3 teams on 6 points", "Nothing separates them"]
  expect drawn.strands[0].path() == "M0 60 H160 C195 60 195 60 230 60 H420 C455 60 455 22 490 22"
}

test "the labels along a strand say what its smaller tables do" (seed: Seed) {
  season = ranked_each_way(any_season(seed))
  places = ranking.standings(season)
  for place in places {
    tied = level_on_points(season, place.team)
    if tied.size == 1 { continue }

    drawn = rope(season, places.filter(it => tied.has(it.team)))
    labels = drawn.labels.filter(label => label.teams.has(place.team)).map(label => label.text)
    expect labels[0] == "{tied.size} teams on {written_points(season, place.team)}"
    expect labels[1..] == workings.passes(season, place).map(pass => {
      measure = pass.decider else return "Nothing separates them"
      "{measure.label}: {workings.value_text(season, pass.teams, measure, place.team)}"
    })
  }
}
