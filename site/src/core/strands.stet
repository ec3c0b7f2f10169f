// Lays out a tie as a rope that comes apart. Each team is a strand, and the teams that are still
// level run together in a bundle. All sizes are in pixels.
import ./ranking { Place }
import ./rules { RankBy }
import ./season { Season }
import ./sheet { TeamId }
import ./wording
import ./workings

pub const row_height = 44
const strand_gap = 6
const bend_width = 70

// The widths of the first run, and of each later stage with its bend.
pub data Spacing { start: Int, stage: Int }

// Averages make for longer labels.
table spacing_for(rank_by: RankBy) -> Spacing {
  :total_points    => Spacing { start: 160, stage: 260 }
  :points_per_game => Spacing { start: 225, stage: 285 }
}

// `heights` has where the strand runs in each stage, and then the middle of its team's row.
pub data Strand { place: Place, heights: List<Int>, spacing: Spacing }

pub data Label { x: Int, y: Int, text: Text, teams: List<TeamId> }

pub data Rope { width: Int, height: Int, strands: List<Strand>, labels: List<Label> }

// `tied` has the teams that are level on points, in the order that they finish.
pub fn rope(season: Season, tied: [Place]) -> Rope {
  stages = tied.map(place => place.tiebreaks().size + Int(place.is_tied())).max() else 0
  spacing = spacing_for(season.rules.rank_by)
  var strands = List<Strand>(), labels = List<Label>()
  for row, place in tied {
    var heights = List<Int>()
    for stage in 0..=stages {
      teams = place.tiebreaks().get(stage)?.group else place.level
      above = tied[..row].count(other => teams.has(other.team))
      top = bundle_top(row - above, teams.size)
      heights.push(top + above * strand_gap)
      if above == 0 and caption(season, place, stage) is some(text) {
        labels.push(Label { x: spacing.run_start(stage), y: top - 9, text, teams })
      }
    }

    heights.push(bundle_top(row, 1))
    strands.push(Strand { place, heights, spacing })
  }

  Rope { width: spacing.run_start(stages + 1), height: tied.size * row_height, strands, labels }
}

// A bundle is centered on the rows that its teams end up in.
fn bundle_top(first_row: Int, size: Int) -> Int {
  first_row * row_height + (size * row_height - (size - 1) * strand_gap) / 2
}

// Where a stage's straight run begins, after the bend that leads into it.
fn Spacing.run_start(self, stage: Int) -> Int {
  if stage == 0 { 0 } else { @start + bend_width + (stage - 1) * @stage }
}

fn caption(season: Season, place: Place, stage: Int) -> Text? {
  if stage == 0 {
    points = wording.standing(season.rules, season.standing(place.team))
    return "{place.level_on_points().size} teams on {points}"
  }

  if place.tiebreaks().get(stage - 1) is some(round) {
    value = workings.value_text(season, round.group, round.measure, place.team)
    return "{round.measure.label}: {value}"
  }

  if place.is_tied() and stage == place.tiebreaks().size + 1 {
    "Nothing separates them"
  } else {
    none
  }
}

// The strand as an SVG path.
pub fn Strand.path(self) -> Text {
  var path = "M0 {@heights[0]}"
  for stage in 1..@heights.size {
    (end, from, to) = (@spacing.run_start(stage), @heights[stage - 1], @heights[stage])
    middle = end - bend_width / 2
    path.add(" H{end - bend_width} C{middle} {from} {middle} {to} {end} {to}")
  }

  path
}
