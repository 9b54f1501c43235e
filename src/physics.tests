const still_night = Conditions { air: 1.0, ground: 4.0, cloud: 0.0, wind: 0.5, sun: -30.0 }

fn flow(wall: Wall, row: Int, now: Conditions) -> Exchange {
  exchange(Cell.dry(), row, Habits { layer: 1, rest: 0, wall, bed: :clay }, now)
}

test "a clear sky takes more heat than air just above freezing gives" {
  open = flow(0, 5, still_night)
  expect 80 * 360 < open.to_sky < 90 * 360  // 80 to 90 watts.
  expect 0 < open.from_air + open.from_ground < open.to_sky / 4
  expect open.from_sun == 0
}

test "cloud keeps the heat in" {
  cloudy = Conditions { ..still_night, cloud: 0.8 }
  expect flow(0, 5, cloudy).to_sky < flow(0, 5, still_night).to_sky / 2
}

test "a taller wall hides more of the cold sky" {
  wall = each(0..6)
  row = each(0..10)
  expect flow(wall + 1, row, still_night).to_sky < flow(wall, row, still_night).to_sky
}

test "a taller wall holds off the morning sun" {
  morning = Conditions { ..still_night, sun: 20.0 }
  expect flow(6, 9, morning).from_sun == 0
  expect flow(2, 9, morning).from_sun > 0
  expect flow(2, 0, morning).from_sun == 0
}
