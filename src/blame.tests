import ./keeper { Keeper }
import ./night { Night }
import ./weather { forecast }

const steady = Habits { layer: 2, rest: 30, wall: 4, bed: :clay }

fn run_of(habits: Habits) -> Run {
  Night.play(forecast(1, 1), [Keeper { name: "Someone", habits }]).runs[0]
}

test "the habit that cost most is blamed" {
  winner = run_of(steady)
  expect suspect(run_of(Habits { ..steady, rest: 20, wall: 0 }), winner) == :wall
  expect suspect(run_of(Habits { ..steady, rest: 600, wall: 3 }), winner) == :rest
  expect suspect(run_of(Habits { ..steady, layer: 15, rest: 600 }), winner) == :layer
  expect suspect(winner, winner) is none
}

test "an excuse quotes the books, and there's none without grounds" {
  idler = run_of(Habits { ..steady, rest: 870 })  // One round of 2 mm is 200 L.
  expect excuse(idler, :too_stingy) == :left_in_jar(1300)
  expect excuse(idler, :thirsty_straw) is none
  expect excuse(run_of(steady), :too_stingy) is none
  expect excuse(run_of(Habits { ..steady, wall: 0 }), :hidden_sky) is none
}

test "the sky that a wall hides agrees with Hottel's crossed strings" {
  wall = each(0..=6)
  exact = 100.0 * (10.0 + F64(wall) - F64(wall).hypot(10.0)) / 20.0
  expect -0.1 < exact - F64(percent_hidden(wall)) < 1.1
}
