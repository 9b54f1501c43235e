fn cell_with(grams: Amount, joules: Amount) -> Cell {
  var cell = Cell.dry()
  cell.pour(grams, joules)
  cell
}

test "warm water has to cool before a gram of it freezes" {
  var cell = cell_with(1000, 40_000)
  cell.exchange(Exchange { to_sky: 40_333 }, true)
  expect cell.ice == 0
  cell.exchange(Exchange { to_sky: 1 }, true)
  expect (cell.water, cell.ice, cell.warmth) == (999, 1, 0)
}

test "water without a seed supercools, and freezes in a flash when it gets one" {
  var cell = cell_with(1000, 0)
  cell.exchange(Exchange { to_sky: 33_400 }, false)
  expect cell.ice == 0 and cell.celsius() < -2.0
  cell.exchange(Exchange {}, true)
  expect cell.ice == 100
}

test "sun and warm water melt ice" {
  var cell = cell_with(1000, 0)
  cell.exchange(Exchange { to_sky: 334_000 }, true)
  cell.exchange(Exchange { from_sun: 33_400 }, true)
  expect cell.ice == 900
  cell.pour(1000, 33_400)
  expect (cell.water, cell.ice) == (1200, 800)
}

test "a cell can't lose more water than it has" {
  var cell = cell_with(10, 0)
  cell.exchange(Exchange { evaporating: 4, soaking: 50 }, false)
  expect (cell.water, cell.evaporated, cell.soaked, cell.warmth) == (0, 4, 6, -10_000)
}
