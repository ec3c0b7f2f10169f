import random
import ./fixtures {
  Seed, any_season, may_qualify, points_of, spots_by_hand, with_limits, with_or_without_limits,
  random_outcome, random_season, ranked_each_way, season_of,
}
import ./notation

fn outlooks(season: Season) -> List<Outlook> {
  season.contenders().map(team => outlook(season, ranking.place(season, team)))
}

test "a tie across the line puts none of its teams in or out" {
  games = "AB 1-0, AC 1-0, AD 1-0, BC 0-0, BD 1-0, CD 1-0"
  expect outlooks(season_of(4, games, rules: Rules { playoff_spots: 2 }))
    == [:clinched, :tied_for_a_spot, :tied_for_a_spot, :eliminated]
  expect outlooks(season_of(4, games, rules: Rules { playoff_spots: 3 }))
    == [:clinched, :clinched, :clinched, :eliminated]
}

test "a leader hasn't clinched while a forfeit could cost it the lead" {
  // A has 6 points and B has finished on 5, but A would drop to 5 by forfeiting to D.
  games = "AB 1-0, AC 1-0, BC 0-0, CD 1-0, BD 1-0"
  rules = Rules { playoff_spots: 1, tie: 2 }
  expect outlooks(season_of(4, games, rules: rules))[0] == :in_for_now
  expect outlooks(season_of(4, games, rules: Rules { ..rules, forfeit: 0 }))[0] == :clinched
}

test "an average isn't safe while a forfeit could pull it down" {
  // A has 6 points from 2 games, and would average 5 from 3 by forfeiting. B has finished on 2.
  games = "AB 1-0, AC 1-0, BC 1-0, BD 1-0, CD 1-0"
  rules = Rules { playoff_spots: 1, rank_by: :points_per_game }
  expect outlooks(season_of(4, games, rules: rules))[0] == :in_for_now
  expect outlooks(season_of(4, "{games}, AD C", rules: rules))[0] == :clinched
}

test "no more teams are in than there are spots" (seed: Seed) {
  season = with_or_without_limits(random_season(seed), seed)
  expect outlooks(season).count(it => it is :clinched | :in_for_now) <= season.rules.playoff_spots
}

table side(label: Outlook) -> Str {
  :clinched or :in_for_now    => "in"
  :tied_for_a_spot            => "tied"
  :out_for_now or :eliminated => "out"
  :ineligible                 => "ineligible"
}

test "spots go to eligible teams as they do by hand, and the limits change no rank" (seed: Seed) {
  unlimited = ranked_each_way(any_season(seed))
  season = with_limits(unlimited, seed)
  expect ranking.standings(season) == ranking.standings(unlimited)

  given = spots_by_hand(season)
  for at, team in season.contenders() { expect side(outlooks(season)[at]) == given[team] }
}

// An eliminated team can go on to forfeit, or to be rained off, once too often.
fn is_kept(promised: Outlook, ended: Season, team: TeamId, last: Outlook) -> Bool {
  match promised {
    :clinched | :ineligible => last == promised
    :eliminated => last == if may_qualify(ended, team) { Outlook.eliminated } else { :ineligible }
    else => true
  }
}

test "a team that has clinched or is eliminated stays so, however the season ends" (seed: Seed) {
  season = with_or_without_limits(ranked_each_way(random_season(seed)), seed)
  var ended = copy season, dice = random.new(seed)
  for (row, column) in season.open_games() {
    ended.results.set(row, column, random_outcome(edit dice))
  }

  after = outlooks(ended)
  for at, before in outlooks(season) {
    expect is_kept(before, ended, season.contenders()[at], after[at])
  }
}

const verdicts: List<Outcome> =
  notation.codes + [Outcome.played(1, 0), :played(0, 0), :played(0, 1)]

// Each way that the games that are left could be won, tied, lost, forfeited or canceled.
fn endings(season: Season) -> List<Season> {
  (row, column) = season.open_games().first() else return [season]
  verdicts.flat_map(verdict => {
    var later = copy season
    later.results.set(row, column, verdict)
    endings(later)
  })
}

fn with_two_games_left(take season: Season) -> Season {
  for at, (row, column) in season.open_games() {
    if at >= 2 {
      season.results.set(row, column, verdicts[at % verdicts.size])
    }
  }

  season
}

// The proof would pass if nobody ever clinched early, so this checks the other direction too.
test "a label is final as soon as points settle it, and holds in every ending" (seed: Seed) {
  set_time_limit(120s)
  season = with_two_games_left(with_or_without_limits(ranked_each_way(any_season(seed)), seed))
  if season.open_games().is_empty() { return }

  (teams, spots, all) = (season.contenders(), season.rules.playoff_spots, endings(season))
  totals = teams.map(team => all.map(ended => points_of(ended, team)).sorted())
  (fewest, most) = (totals.map(it => it[0]), totals.map(it => it[it.size - 1]))
  safe = teams.filter(team => all.all(ended => may_qualify(ended, team)))
  rows = List.filled_by(teams.size, at => at)
  last_labels = all.map(outlooks)
  for at, label in outlooks(season) {
    // The team itself is one of those that can reach its lowest finish.
    reaching = rows.count(row => may_qualify(season, teams[row]) and most[row] >= fewest[at])
    beyond = rows.count(row => safe.has(teams[row]) and fewest[row] > most[at])
    expect (label is :clinched) == (safe.has(teams[at]) and reaching <= spots)
    expect (label is :eliminated) == (may_qualify(season, teams[at]) and beyond >= spots)
    for ending, ended in all {
      expect is_kept(label, ended, teams[at], last_labels[ending][at])
    }
  }
}

test "the generated limits bar some teams, leave some unsafe, and pass spots down" {
  seasons = List.filled_by(200, seed => with_limits(any_season(u32(seed)), u32(seed)))
  expect seasons.count(it => outlooks(it).has(:ineligible) and outlooks(it).has(:clinched)) >= 10
  expect seasons.count(
    it => it.contenders().any(team => is_eligible(it, team) != is_safe(it, team))
  ) >= 50
  expect seasons.count(
    it => ranking.standings(it)
      .any(place => place.rank > it.rules.playoff_spots and share(it, place) is :whole)
  ) >= 10
}
