import ./samples

test "the playoff line goes above a tie that it would cut" {
  places = ranking.standings(samples.volleyball().official)
  expect places.map(rank_text) == ["1", "T2", "T2", "T2", "5", "6"]
  expect cutoff(places, 1) == Cutoff { above: 1, label: "Playoff line" }
  expect cutoff(places, 3) == Cutoff { above: 1, label: "3 teams tied for 2 playoff spots" }
  expect cutoff(places, 4) == Cutoff { above: 4, label: "Playoff line" }
  expect cutoff(places, 6) is none
}
