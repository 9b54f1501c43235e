import ./clock

const steady = Habits { layer: 2, rest: 30, wall: 4, bed: :clay }

fn harvest(night: Int, habits: Habits) -> Int {
  live_through(weather.forecast(1, night), habits)[clock.steps].ice()
}

fn frozen_cells(pool: Pool) -> Int { pool.cells.count(each => each.ice > 0) }

test "any keeper gets through any night, within the temperatures that a desert sees" (
  seed: Int,
  night: weather.NightNumber,
  habits: Habits,
) {
  history = live_through(weather.forecast(seed, night), habits)
  expect history.size == clock.steps + 1
  for pool in history { expect pool.cells.all(each => -20.0 < each.celsius() < 40.0) }
}

test "ice creeps out from a few specks, with the air above freezing" {
  history = live_through(weather.forecast(1, 1), Habits { ..steady, layer: 15 })
  first = history.find_where(pool => frozen_cells(pool) > 0) else panic("no ice")
  expect frozen_cells(history[first]) <= 3
  expect 3 < frozen_cells(history[first + 8]) < 50
  expect frozen_cells(history[clock.sunrise]) == cell_count
}

test "on a bitter night, water supercools past -4 °C, but never past -5 °C" {
  habits = Habits { layer: each(1, 2, 15), rest: 0, wall: 0, bed: :straw }
  wet = live_through(weather.forecast(1, 4), habits)
    .flat_map(pool => pool.cells.filter(each => each.water > 0))
  coldest = wet.min_by(each => each.celsius()) else panic("no water")
  expect -5.0 < coldest.celsius() < -4.0
}

test "on a clear night, a wall can be too low or too tall" {
  expect harvest(1, steady) > harvest(1, Habits { ..steady, wall: each(0, 6) })
}

test "under cloud there's less ice, and the best wall is lower" {
  expect 0 < harvest(2, steady) < harvest(1, steady) / 3
  low = Habits { ..steady, wall: 2 }
  expect harvest(1, low) < harvest(1, steady)
  expect harvest(2, low) > harvest(2, steady)
}

test "thin layers beat a flood under stars, and lose to it under cloud" {
  thin = Habits { ..steady, layer: 1, rest: 0 }
  flood = Habits { ..steady, layer: 15 }
  expect harvest(1, thin) > harvest(1, flood)
  expect harvest(2, thin) < harvest(2, flood)
}

test "neighbors stop at the pool's edges" {
  expect neighbors(0) == [1, 10]
  expect neighbors(19) == [9, 18, 29]
  expect neighbors(99) == [89, 98]
}
