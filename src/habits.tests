fn mm_in_column(habits: Habits, column: Int, steps: Int) -> Int {
  var total = 0
  for step in 0..steps {
    if habits.pour_at(step) is some(pour) and pour.column == column { total += pour.mm }
  }

  total
}

test "a flood is over in one round" {
  flood = Habits { layer: 15, rest: 0, wall: 2, bed: :clay }
  expect flood.pour_at(9) == Pour { column: 9, mm: 15, is_rightward: true }
  expect flood.pour_at(each(10..clock.steps)) is none
}

test "a keeper rests, and then works back the other way" {
  habits = Habits { layer: 10, rest: 30, wall: 2, bed: :clay }
  expect habits.pour_at(14) is none
  expect habits.pour_at(15) == Pour { column: 9, mm: 5, is_rightward: false }
}

test "given time, every column gets exactly the ration" (habits: Habits) {
  for column in 0..columns {
    expect mm_in_column(habits, column, 20 * clock.steps) == ration_mm
  }
}

test "habits in words" {
  habits = Habits { layer: 2, rest: 0, wall: 3, bed: :straw }
  expect Habit.all.map(habit => habits.describe(habit)).join(", ")
    == "2 mm layers, nonstop rounds, 3 m wall, straw bed"
}

test "keepers work alike if all habits match, or if both flood and only their rests differ" {
  mine = Habits { layer: each(14, 15), rest: 30, wall: 2, bed: :clay }
  other = Habits { layer: 3, rest: 90, wall: 4, bed: :straw }
  expect mine.works_like(mine)
  for habit in Habit.all {
    expect mine.works_like(mine.copying(other, habit)) == (habit == :rest and mine.layer == 15)
  }
}
