// One square metre of a pool, with its own books. Water is counted in whole grams and heat in whole
// joules, so the books balance exactly. A thousand grams lie a millimetre deep.

pub const freezing_joules = 334  // Released by each gram that freezes.
pub const vapor_joules = 2500    // Carried off by each gram that evaporates.

// Heat capacities, in joules for each degree.
pub const gram_of_water = 4.186
const gram_of_ice = 2.1
const skin_of_bed = 12_000.0  // The top of the bed follows the water's temperature.

pub type Amount = Int where it >= 0

// What passes between a cell and its surroundings in one step. Heat is in joules, and is positive
// when it comes in, apart from `to_sky`. Water is in grams.
pub data Exchange {
  to_sky: Int = 0,
  from_air: Int = 0,
  from_ground: Int = 0,
  from_sun: Int = 0,
  evaporating: Amount = 0,
  soaking: Amount = 0,
}

pub type Cell {
  pub readonly water: Amount = 0,
  pub readonly ice: Amount = 0,
  pub readonly warmth: Int = 0,  // Joules above 0 °C, or below it if negative.

  // Where the water has come from and gone since dusk.
  pub readonly poured: Amount = 0,
  pub readonly evaporated: Amount = 0,
  pub readonly soaked: Amount = 0,

  // Where the heat has come from and gone since dusk.
  pub readonly from_jar: Int = 0,
  pub readonly from_air: Int = 0,
  pub readonly from_ground: Int = 0,
  pub readonly from_sun: Int = 0,
  pub readonly to_sky: Int = 0,
  pub readonly to_vapor: Int = 0,
}
  // Water balances.
  claim @poured == @water + @ice + @evaporated + @soaked
  // Heat balances.
  claim @warmth - freezing_joules * @ice
    == @from_jar + @from_air + @from_ground + @from_sun - @to_sky - @to_vapor
  // No heat is written off to vapor that didn't leave.
  claim @to_vapor == 2500 * @evaporated
  // Every gram of ice has been paid for with heat that really left.
  claim @ice == 0
    or 334 * @ice <= @to_sky + @to_vapor - @from_jar - @from_air - @from_ground - @from_sun

pub fn Cell.dry() -> Cell {
  claim result.poured == 0 and result.ice == 0

  Cell {}
}

// Whether the cell, had none of it frozen, would be colder than this many thousandths of a degree.
pub spec fn Cell.is_below(self, millidegrees: Int) -> Bool {
  1_000_000 * (@warmth - 334 * @ice) < millidegrees * (12_000_000 + 4186 * (@water + @ice))
}

pub fn Cell.celsius(self) -> F64 {
  // Each has a thousandth of a degree to spare, for rounding.
  claim if @ice == 0 and result <= -4.0 { @is_below(-3999) }
  claim if @ice == 0 and @is_below(-5001) { result <= -5.0 }

  F64(@warmth) / (skin_of_bed + gram_of_water * F64(@water) + gram_of_ice * F64(@ice))
}

// Adds water that brings `joules` of warmth with it, which may melt some ice.
pub fn Cell.pour(edit self, grams: Amount, joules: Amount) {
  claim @poured == old @poured + grams and @from_jar == old @from_jar + joules
  claim @ice <= old @ice

  melted = grams_melting(@ice, @warmth + joules)
  @poured += grams
  @from_jar += joules
  @water += grams + melted
  @ice -= melted
  @warmth += joules - melted * freezing_joules
}

// Lives through one step. Water that `has_seed` freezes as far as its lost heat allows, and other
// water just gets colder.
pub fn Cell.exchange(edit self, flow: Exchange, has_seed: Bool) {
  claim @poured == old @poured and @from_jar == old @from_jar
  claim @to_sky == old @to_sky + flow.to_sky and @from_sun == old @from_sun + flow.from_sun
  claim @from_air == old @from_air + flow.from_air
  claim @from_ground == old @from_ground + flow.from_ground
  claim if not has_seed { @ice <= old @ice }

  // Seeded water doesn't stay liquid while the cell is cold enough to freeze another gram.
  claim if has_seed and @water > 0 { @warmth > -334 }

  evaporated = min(flow.evaporating, @water)
  soaked = min(flow.soaking, @water - evaporated)
  water = @water - evaporated - soaked
  to_vapor = evaporated * vapor_joules
  warmth = @warmth + flow.from_air + flow.from_ground + flow.from_sun - flow.to_sky - to_vapor
  frozen = if has_seed { grams_freezing(water, warmth) } else { 0 }
  new_ice = frozen - grams_melting(@ice, warmth)

  @water = water - new_ice
  @ice += new_ice
  @warmth = warmth + new_ice * freezing_joules
  @evaporated += evaporated
  @soaked += soaked
  @from_air += flow.from_air
  @from_ground += flow.from_ground
  @from_sun += flow.from_sun
  @to_sky += flow.to_sky
  @to_vapor += to_vapor
}

// Rounds down, so that a gram never freezes on credit.
fn grams_freezing(water: Amount, warmth: Int) -> Int {
  if warmth < 0 { min(water, -warmth / freezing_joules) } else { 0 }
}

// Rounds up, so that ice never sits in a cell that's above 0 °C.
fn grams_melting(ice: Amount, warmth: Int) -> Int {
  if warmth > 0 { min(ice, warmth.ceil_div(freezing_joules)) } else { 0 }
}
