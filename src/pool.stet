// A keeper's pool and jar. The cells are shallow basins, so water stays where it's poured, but ice
// creeps from one to the next.
import random
import ./cell { Amount, Cell, Exchange, freezing_joules }
import ./habits { Habits, Pour, columns, ration_mm }
import ./physics
import ./weather { Conditions, Weather }

pub const rows = 10
pub const cell_count = rows * columns
pub const ration_grams = ration_mm * 1000 * cell_count
const qanat_warmth = 54  // Joules in each gram that the jar is filled with, which is at 13 °C.
const coldest_water = -5.0

pub type Pool {
  pub readonly cells: List<Cell>,  // Row by row, starting at the wall.
  pub readonly jar: Amount = ration_grams,
  pub readonly jar_warmth: Int = qanat_warmth,  // Joules in each gram.
  pub readonly jar_to_air: Int = 0,
}
  claim @cells.size == 100
  claim ration_grams == @jar + @cells.sum(each => each.poured)
  claim ration_grams * qanat_warmth
    == @jar * @jar_warmth + @jar_to_air + @cells.sum(each => each.from_jar)

// The whole ration is somewhere, to the gram.
pub proof fn water_balances(pool: Pool) {
  claim 1_500_000
    == pool.jar
      + pool.cells.sum(each => each.water)
      + pool.cells.sum(each => each.ice)
      + pool.cells.sum(each => each.evaporated)
      + pool.cells.sum(each => each.soaked)
}

// The heat in the jar and the pool is what came in, less what went out, to the joule.
pub proof fn heat_balances(pool: Pool) {
  claim pool.jar * pool.jar_warmth + pool.cells.sum(each => each.warmth - 334 * each.ice)
    == 1_500_000 * 54
      + pool.cells.sum(each => each.from_air + each.from_ground + each.from_sun)
      - pool.cells.sum(each => each.to_sky + each.to_vapor)
      - pool.jar_to_air
}

pub fn Pool.at_dusk() -> Pool { Pool { cells: List.filled(cell_count, Cell.dry()) } }

pub fn Pool.total(self, amount: fn(Cell) -> Int) -> Int { @cells.sum(amount) }

pub fn Pool.ice(self) -> Int { @cells.sum(each => each.ice) }

spec fn stays_liquid(before: [Cell], after: [Cell], specks: [Speck]) -> Bool {
  every at, cell in after {
    if at < specks.size and is_unreached(before, at, specks[at]) {
      cell.ice == 0 or cell.is_below(-3999)
    }
  }
}

// Water beside ice is at 0 °C, to within a gram's freezing, and other water is no colder than -5
// °C.
spec fn is_never_too_cold(cells: [Cell]) -> Bool {
  every cell in cells {
    if cell.water > 0 {
      if cell.ice > 0 { cell.warmth > -334 } else { not cell.is_below(-5001) }
    }
  }
}

// The pool at dusk, and after each step of the night.
pub fn live_through(weather: Weather, habits: Habits) -> List<Pool> {
  claim result.size == weather.steps.size + 1
  claim result[0].jar == 1_500_000 and every cell in result[0].cells { cell.poured == 0 }

  // Water that the ice hasn't reached stays liquid to -4 °C, and has begun to freeze by -5 °C.
  claim every pool in result { is_never_too_cold(pool.cells) }
  claim every step in 1..result.size {
    stays_liquid(result[step - 1].cells, result[step].cells, scatter_dust(weather.dust))
  }

  specks = scatter_dust(weather.dust)
  var pool = Pool.at_dusk()
  var history: List<Pool> = [pool]
  for step, now in weather.steps {
    invariant history.size == step + 1 and history[step] == pool
    invariant pool.jar == 1_500_000 - 10_000 * habits.mm_before(step)

    if habits.pour_at(step) is some(pour) { pool.pour(pour) }
    pool.exchange(habits, now, specks)
    history.push(pool)
  }

  history
}

fn Pool.pour(edit self, pour: Pour) {
  proved require 0 <= pour.column < 10 and 0 <= pour.mm * 10_000 <= @jar

  // The layer leaves the jar, and lands in each cell of that column and no other.
  claim @jar == old @jar - pour.mm * 10_000
  claim every at, after in @cells {
    after.poured
      == (old @cells)[at].poured + if at % 10 == pour.column { pour.mm * 1000 } else { 0 }
  }

  // Pouring makes no ice, and doesn't chill a cell that has none.
  claim every at, after in @cells {
    before = (old @cells)[at]
    after.ice <= before.ice
      and (before.ice > 0 or before.is_below(-3999) or not after.is_below(-3999))
  }

  grams = pour.mm * 1000
  for row in 0..rows {
    @jar -= grams
    @cells[row * columns + pour.column].pour(grams, grams * @jar_warmth)
  }
}

fn Pool.exchange(edit self, habits: Habits, now: Conditions, specks: [Speck]) {
  claim stays_liquid(old @cells, @cells, specks)
  claim is_never_too_cold(@cells)

  // No water moves between cells, or leaves the jar.
  claim @jar == old @jar and every at, after in @cells { after.poured == (old @cells)[at].poured }

  // Found first, so that ice creeps at most one cell in a step, in any direction.
  seeded = List.filled_by(@cells.size, at => has_seed(@cells, at, specks[at]))
  for at in 0..@cells.size {
    flow = physics.exchange(@cells[at], at / columns, habits, now)
    @cells[at].exchange(flow, seeded[at])

    // Thin water can cool by a degree in a step, which may take it past its speck's threshold.
    if @cells[at].celsius() <= coldest_water { @cells[at].exchange(Exchange {}, true) }
  }

  cooling = physics.jar_cooling(@jar_warmth, now)
  @jar_warmth -= cooling
  @jar_to_air += cooling * @jar
}

// What it takes to start the ice in a cell: to be this cold, or to have a neighbor with this many
// grams of ice if its water is 5 mm deep. Deeper water needs more.
type Speck { freezes_at: F64, needs_beside: Int }
  claim @freezes_at == -0.1 or -5.0 <= @freezes_at <= -4.0
  claim @needs_beside >= 120

spec fn Speck.is_dust(self) -> Bool { @freezes_at == -0.1 }

fn scatter_dust(seed: u64) -> List<Speck> {
  claim result.size == 100 and result.count(speck => speck.is_dust()) == 3

  var rng = random.new(seed)
  var specks = List.filled_by(cell_count, at => Speck {
    freezes_at: if at < 3 { -0.1 } else { -4.0 - rng.float() },
    needs_beside: rng.between(120, 550),
  })

  prove every at, speck in specks { speck.is_dust() == (at < 3) }
  prove specks[..3].count(speck => speck.is_dust()) == 3
  prove specks[3..].count(speck => speck.is_dust()) == 0
  prove specks.count(speck => speck.is_dust()) == 3
  rng.shuffle(edit specks)
  specks
}

// A cell with no ice, no dust and no ice beside it, which hasn't yet cooled to -4 °C.
spec fn is_unreached(cells: [Cell], at: Int, speck: Speck) -> Bool {
  0 <= at < cells.size
    and cells[at].ice == 0
    and not speck.is_dust()
    and not cells[at].is_below(-3999)
    and every other, cell in cells { cell.ice == 0 or not share_a_side(at, other) }
}

fn has_seed(cells: [Cell], at: Int, speck: Speck) -> Bool {
  claim if at < 100 and is_unreached(cells, at, speck) { not result }
  claim if cells[at].ice > 0 { result }

  needed = speck.needs_beside * (cells[at].water + 10_000) / 15_000
  cells[at].ice > 0
    or cells[at].celsius() <= speck.freezes_at
    or neighbors(at).any(other => cells[other].ice >= needed)
}

spec fn share_a_side(a: Int, b: Int) -> Bool {
  (a / 10 == b / 10 and (a - b == 1 or b - a == 1)) or a - b == 10 or b - a == 10
}

pub fn neighbors(at: Int) -> List<Int> {
  claim if 0 <= at < 100 {
    every other in result { 0 <= other < 100 and share_a_side(at, other) }
  }

  var found = List<Int>()
  if at >= columns { found.push(at - columns) }
  if at % columns > 0 { found.push(at - 1) }
  if at % columns < columns - 1 { found.push(at + 1) }
  if at < cell_count - columns { found.push(at + columns) }
  found
}
