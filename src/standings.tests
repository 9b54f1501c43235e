import ./printout

// Each row is a night's harvests, from left to right.
fn tallies_of(nights: [[Size; 4]]) -> List<Tally> {
  List.filled_by(4, lane => Tally {
    name: ["Bahram", "Shirin", "Kaveh", "Golnar"][lane],
    harvests: nights.map(night => Harvest {
      kilos: night[lane],
      has_won: night[lane] > 0 and night.all(other => other <= night[lane]),
    }),
  })
}

test "the heaviest total makes the champion, however many nights another won" {
  expect printout.of_result(tallies_of([[9, 10, 0, 1], [9, 10, 0, 10], [1200, 10, 0, 1]])).lines()
    == [
      "The season",
      " (1218 kg) Bahram: won 1 of 3",
      "    30 kg  Shirin: won 2 of 3",
      "    12 kg  Golnar: won 1 of 3",
      "     0 kg  Kaveh: won 0 of 3",
    ]
}

test "tied keepers are all champions, and ties go from left to right" {
  ranked = rank(tallies_of([[1, 5, 1, 2], [1, 2, 1, 5]]))
  expect ranked.map(each => (each.lane, each.is_champion))
    == [(1, true), (3, true), (0, false), (2, false)]
}

test "without a kilo there's no champion" {
  expect not printout.of_result(tallies_of([[0, 0, 0, 0]])).contains("(")
}
