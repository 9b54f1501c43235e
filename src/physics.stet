// How fast heat and water pass between a cell and its surroundings. This only proposes amounts:
// the cell books whatever it's given, so no slip here can unbalance it.
import ./cell { Cell, Exchange, gram_of_water, vapor_joules }
import ./clock
import ./habits { Bed, Habits, Wall }
import ./weather { Conditions }

const step_seconds = F64(clock.step_minutes * 60)
const emissivity = 0.96
const sunlight_absorbed = 0.9
const psychrometric = 0.62  // Hectopascals of vapor that carry as much heat as a degree of air.

// Straw keeps the ground's warmth out, and drinks.
table ground_watts_per_degree(bed: Bed) -> F64 {
  :clay  => 3.0
  :straw => 1.0
}

table grams_soaking(bed: Bed) -> Int {
  :clay  => 0
  :straw => 35
}

// The share of the sky that can be seen from the middle of a row. Row 0 lies at the wall's foot.
pub fn sky_seen(wall: Wall, row: Int) -> F64 {
  distance = F64(row) + 0.5
  0.5 + 0.5 * distance / distance.hypot(F64(wall))
}

// The share of a row that lies outside the wall's shadow.
pub fn sunlit(wall: Wall, row: Int, sun: F64) -> F64 {
  if sun <= 0.0 { return 0.0 }
  shadow = F64(wall) / sun.to_radians().tan()
  (F64(row + 1) - shadow).clamp(0.0, 1.0)
}

pub fn exchange(cell: Cell, row: Int, habits: Habits, now: Conditions) -> Exchange {
  surface = cell.celsius()
  seen = sky_seen(habits.wall, row)
  sky_glow = (0.70 + 0.25 * now.cloud) * glow(now.air)

  // The wall is as warm as the air, and breaks the wind.
  from_wall = (1.0 - seen) * emissivity * (glow(now.air) - glow(surface))
  air_watts_per_degree = 2.5 + 2.5 * now.wind * (2.0 * seen - 1.0)

  humidity = 0.55 + 0.4 * now.cloud
  dryness = max(saturation(surface) - humidity * saturation(now.air), 0.0)
  open_water = 1.0 / (1.0 + F64(cell.ice) / 1000.0)
  vapor_watts = air_watts_per_degree * dryness / psychrometric * open_water

  Exchange {
    to_sky: joules(seen * emissivity * (glow(surface) - sky_glow)),
    from_air: joules(air_watts_per_degree * (now.air - surface) + from_wall),
    from_ground: joules(ground_watts_per_degree(habits.bed) * (now.ground - surface)),
    from_sun: joules(sunlight(now) * sunlit(habits.wall, row, now.sun) * sunlight_absorbed),
    evaporating: joules(vapor_watts) / vapor_joules,
    soaking: grams_soaking(habits.bed),
  }
}

// How many joules each gram in the jar gives to the air in a step. The jar is unglazed, and cools
// fast, though never below freezing.
pub fn jar_cooling(joules_per_gram: Int, now: Conditions) -> Int {
  is_warmer = F64(joules_per_gram - 1) >= gram_of_water * max(now.air, 0.0)
  if is_warmer { 1 } else { 0 }
}

// Watts that a black square metre radiates, by Stefan and Boltzmann.
fn glow(celsius: F64) -> F64 { 5.67e-8 * (celsius + 273.15).powi(4) }

// The pressure of saturated vapor in hectopascals, by Magnus.
fn saturation(celsius: F64) -> F64 { 6.11 * (17.62 * celsius / (243.12 + celsius)).exp() }

// Watts of direct sun on level ground, by Meinel.
fn sunlight(now: Conditions) -> F64 {
  if now.sun <= 0.0 { return 0.0 }
  height = now.sun.to_radians().sin()
  1353.0 * height * (0.7).pow((1.0 / height).pow(0.678)) * (1.0 - now.cloud)
}

fn joules(watts: F64) -> Int {
  (watts * step_seconds).round().to_int() else panic("a flow of heat is a finite number")
}
