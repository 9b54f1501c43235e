// The season's result: what each keeper's harvests add up to, and who that makes champion.

// What the scales showed at one dawn, and whether it was circled.
pub data Harvest { kilos: Size, has_won: Bool }

// One keeper's season so far.
pub data Tally { name: Text, harvests: List<Harvest> = [] }

pub fn Tally.total(self) -> Int { @harvests.sum(harvest => harvest.kilos) }

// The total before the first night, and after each.
pub fn Tally.running_totals(self) -> List<Int> {
  claim result.size == @harvests.size + 1
  claim every nights, total in result { total == @harvests[..nights].sum(harvest => harvest.kilos) }

  var totals: List<Int> = [0]
  for at, harvest in @harvests { totals.push(totals[at] + harvest.kilos) }
  totals
}

pub fn Tally.wins(self) -> Int { @harvests.count(harvest => harvest.has_won) }

pub fn Tally.wins_in_words(self) -> Text { "won {@wins()} of {@harvests.size}" }

spec fn sum_of(tally: Tally) -> Int { tally.harvests.sum(harvest => harvest.kilos) }

// A keeper's place in the result. `lane` is their pool.
pub data Standing { lane: Size, total: Int, is_champion: Bool }

// Heaviest first, with ties from left to right.
pub fn rank(tallies: [Tally]) -> List<Standing> {
  claim result.size == tallies.size
  claim every lane in 0..tallies.size {
    any standing in result { standing.lane == lane }
  }

  claim every standing in result {
    standing.lane < tallies.size
      and standing.total == sum_of(tallies[standing.lane])
      and standing.is_champion
        == (standing.total > 0 and every tally in tallies { sum_of(tally) <= standing.total })
  }

  claim every at in 1..result.size {
    (above, below) = (result[at - 1], result[at])
    above.total > below.total or (above.total == below.total and above.lane < below.lane)
  }

  totals = tallies.map(tally => tally.total())
  standings = List.filled_by(totals.size, lane => Standing {
    lane,
    total: totals[lane],
    is_champion: totals[lane] > 0 and totals.all(other => other <= totals[lane]),
  })

  standings.sorted_by(standing => (-standing.total, standing.lane))
}
