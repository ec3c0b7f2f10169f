// Who plays whom in the first round of the playoffs.
import ./counting
import ./eligibility { is_eligible }
import ./names { Names }
import ./playoffs { eligible_down_to }
import ./ranking { Place, rank_of }
import ./rules { max_teams }
import ./season { Season }
import ./sheet { TeamId }
import ./wording

part seeding

// Who holds a seed. That's one team, or else all the eligible teams that are tied for it.
pub type Holders = List<TeamId>

// The holders of each seed, from the first down. A tie is left for the office to settle, since
// handing its seeds out would choose by the order of the rows.
pub fn seeds(season: Season, places: [Place]) -> List<Holders> {
  eligible = places.filter(place => is_eligible(season, place.team))
  seeded = eligible[..min(season.rules.playoff_spots, eligible.size)]
  seeded.map(own => eligible.filter(place => place.rank == own.rank).map(place => place.team))
}

// A sentence for each tie, whose names are in alphabetical order so that it hints at no seeding.
pub fn ties(seeds: [Holders], team_names: Names) -> List<Text> {
  var sentences = List<Text>()
  for at, teams in seeds {
    if teams.size == 1 or seeds[..at].has(teams) { continue }
    who = wording.listed(teams.map(team => team_names.of(team)).sorted_by(name => names.key(name)))
    which = seed_range(at + 1, at + seeds.count(other => other == teams))
    sentences.push("{who} are tied for {which}. The office settles it.")
  }

  sentences
}

fn seed_range(first: Int, last: Int) -> Text {
  match last - first {
    0 => "seed {first}"
    1 => "seeds {first} and {last}"
    else => "seeds {first} to {last}"
  }
}

// A seed, and the worse one that it meets. With no opponent, it has a bye.
pub data Pairing { seed: Int, opponent: Int? }

// The first round among this many seeds, best seed first.
pub fn pairings(teams: Int) -> List<Pairing> {
  require teams <= max_teams

  // There's a line for each pair of places in the smallest bracket that holds the teams.
  claim never panics
  claim result.is_empty() == (teams < 2)
  claim if teams >= 2 {
    [2, 4, 8, 16, 32].has(2 * result.size) and result.size < teams <= 2 * result.size
  }

  // Each empty place gives a bye to the best seed left, and the rest meet from the outside in.
  spec byes = 2 * result.size - teams
  claim every at, pairing in result {
    pairing.seed == at + 1
      and pairing.opponent == if at < byes { none } else { some(teams - (at - byes)) }
  }

  // The harm would be to leave a seed out, to give it two games, or to use one that nobody has.
  claim every seed: Int {
    result.count(it => it.seed == seed) + result.count(it => it.opponent == seed)
      == Int(teams >= 2 and 1 <= seed <= teams)
  }

  if teams < 2 { return [] }
  size = [2, 4, 8, 16, 32].first_where(it => it >= teams) else panic("a league isn't that large")
  List.filled_by(size / 2, at => {
    opponent = size - at
    Pairing { seed: at + 1, opponent: if opponent <= teams { opponent } else { none } }
  })
}
