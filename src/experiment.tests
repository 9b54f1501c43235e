const steady = Habits { layer: 5, rest: 120, wall: 3, bed: :clay }

fn contender(habits: Habits, has_won: Bool = false) -> Contender {
  Contender { habits, has_won, stolen: none, kept: none, last_idea: none }
}

fn tried(keepers: [Contender]) -> List<Text> { plan(keepers).map(each => each?.words() else "") }

test "a keeper starts after the idea that they last used, and goes round" {
  after = Idea.all.map(idea => {
    tried([contender(steady), Contender { ..contender(steady), last_idea: idea }])[1]
  })

  expect after.join(", ")
    == "4 mm layers, 60 min rests, straw bed, 4 m wall, 6 mm layers, 180 min rests, 2 m wall"
}

test "the winners go first, and nobody takes up what another has just tried" {
  (loser, winner) = (contender(steady), contender(steady, true))
  expect tried([loser, winner, loser, winner]) == ["4 mm layers", "", "60 min rests", "2 m wall"]
  expect tried([loser, loser]) == ["", "2 m wall"]
}

test "an idea is passed over if it's out of range, or changes what was just stolen" {
  bare = Habits { layer: 1, rest: 59, wall: 0, bed: :clay }
  expect tried([contender(bare), contender(bare)])[1] == "straw bed"
  expect tried([contender(bare), Contender { ..contender(bare), stolen: :bed }])[1] == "1 m wall"
}

test "a flooder who has run out of ideas doubles the steps, and never tries another rest" {
  flood = Habits { layer: 15, rest: 120, wall: 6, bed: :clay }
  thief = Contender { ..contender(Habits { ..flood, rest: 300 }), stolen: :layer }
  expect tried([contender(flood, true), thief, thief, thief])
    == ["", "5 m wall", "straw bed", "4 m wall"]
}

test "an idea is passed over if it would change the kept habit" {
  expect tried([contender(steady), Contender { ..contender(steady), kept: :wall }])[1]
    == "4 mm layers"
}

test "a doubled step comes before the kept habit, which goes only when no other idea is left" {
  flood = Habits { layer: 15, rest: 120, wall: 6, bed: :clay }
  thief = Contender { ..contender(flood), stolen: :layer, kept: :bed }
  lower = contender(Habits { ..flood, wall: 5 })
  lowest = contender(Habits { ..flood, wall: 4 })
  expect tried([contender(flood, true), thief, lower]) == ["", "4 m wall", ""]
  expect tried([contender(flood, true), thief, lower, lowest]) == ["", "straw bed", "", ""]
}

// A plain model, from the rules' own words. A keeper's way of working is [layer, rest, wall, bed].
fn as_row(habits: Habits) -> List<Int> { [habits.layer, habits.rest, habits.wall, Int(habits.bed)] }

fn rows_work_alike(a: [Int], b: [Int]) -> Bool {
  a == b or (a[0] == 15 and b[0] == 15 and a[2..] == b[2..])
}

const model_ideas = [(2, -1), (0, -1), (1, -60), (3, 1), (2, 1), (0, 1), (1, 60)]

// Each keeper's new way of working, and the number of the idea that they used, or 0.
fn model(keepers: [Contender]) -> List<(List<Int>, Int)> {
  var now = keepers.map(keeper => (as_row(keeper.habits), 0))
  lanes = List.filled_by(keepers.size, at => at)
  order = lanes.filter(at => keepers[at].has_won) + lanes.filter(at => not keepers[at].has_won)
  for turn, at in order {
    if not order[..turn].any(other => rows_work_alike(now[other].0, now[at].0)) { continue }
    last = keepers[at].last_idea.map(idea => Int(idea) + 1) else 0
    for attempt in 0..28 {
      number = (last + attempt) % 7 + 1
      (column, step) = model_ideas[number - 1]
      var row = copy now[at].0
      row[column] = if column == 3 {
        1 - row[3]
      } else {
        row[column] + step * (1 + attempt / 7 % 2)
      }

      is_in_range = 1 <= row[0] <= 15 and 0 <= row[1] <= 870 and 0 <= row[2] <= 6
      is_free = lanes.all(other => other == at or not rows_work_alike(now[other].0, row))
      is_kept = attempt < 14 and keepers[at].kept == Habit.all[column]
      if is_in_range and is_free and not is_kept and keepers[at].stolen != Habit.all[column] {
        now[at] = (row, number)
        break
      }
    }
  }

  now
}

// Habits from anywhere in their ranges seldom clash, so these keepers stay close to a shared base.
data Nearby {
  nudge: Idea?,
  is_twin: Bool,
  has_won: Bool,
  stolen: Habit?,
  kept: Habit?,
  last_idea: Idea?,
}

fn check_against_model(base: Habits, crowd: [Nearby]) {
  keepers = crowd.map(near => Contender {
    habits: if near.is_twin { base } else { near.nudge?.tried_on(base, 1) else base },
    has_won: near.has_won,
    stolen: near.stolen,
    kept: near.kept,
    last_idea: near.last_idea,
  })

  expected = model(keepers)
  for at, experiment in plan(keepers) {
    expect as_row(experiment?.habits else keepers[at].habits) == expected[at].0
    expect (experiment.map(made => Int(made.idea) + 1) else 0) == expected[at].1
    expect expected.count(other => rows_work_alike(other.0, expected[at].0)) == 1
  }
}

test "the experiments are the plain model's, and leave no two alike" (
  base: Habits,
  crowd: [Nearby; 4],
) {
  check_against_model(base, crowd)
  for (layer, wall) in [(1, 0), (14, 6), (15, 0), (15, 6)] {
    for rest in [0, 60, 870] {
      check_against_model(Habits { ..base, layer, wall, rest }, crowd)
    }
  }
}
