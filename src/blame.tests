import ./keeper { Keeper }
import ./night { Night }
import ./weather { forecast }

const steady = Habits { layer: 2, rest: 30, wall: 4, bed: :clay }

fn run_of(habits: Habits) -> Run {
  Night.play(forecast(1, 1), [Keeper { name: "Someone", habits }]).runs[0]
}

test "the habit that cost most is blamed" {
  winner = run_of(steady)
  expect suspect(run_of(Habits { ..steady, rest: 20, wall: 0 }), winner) == :wall
  expect suspect(run_of(Habits { ..steady, rest: 600, wall: 3 }), winner) == :rest
  expect suspect(run_of(Habits { ..steady, layer: 15, rest: 600 }), winner) == :layer
  expect suspect(winner, winner) is none
}

test "with one habit left out, the next most costly is blamed, if any other differs" {
  winner = run_of(steady)
  loser = run_of(Habits { ..steady, rest: 600, wall: 0, layer: 1 })
  expect suspect(loser, winner) == :wall
  expect suspect(loser, winner, except: :bed) == :wall
  expect suspect(loser, winner, except: :wall) == :layer
  expect suspect(run_of(Habits { ..steady, wall: 0 }), winner, except: :wall) is none
}

test "an excuse quotes the books, and there's none without grounds" {
  idler = run_of(Habits { ..steady, rest: 870 })  // One round of 2 mm is 200 L.
  expect excuse(idler, :too_stingy) == :left_in_jar(1300)
  expect excuse(idler, :thirsty_straw) is none
  expect excuse(run_of(steady), :too_stingy) is none
  expect excuse(run_of(Habits { ..steady, wall: 0 }), :hidden_sky) is none
}

fn said(run: Run, complaint: Complaint) -> Text { excuse(run, complaint)?.words() else "" }

fn if_any(amount: Int, words: Str) -> Text {
  if amount > 0 { words } else { "" }
}

test "each excuse puts the books' own figure into words" (
  seed: Int,
  number: weather.NightNumber,
  habits: Habits,
) {
  set_time_limit(120s)
  run = Night.play(forecast(seed, number), [Keeper { name: "Someone", habits }]).runs[0]
  cells = run.history[145].cells
  morning = run.history[120..].map(pool => pool.cells.sum(cell => cell.ice))
  melted = (morning.sorted()[25] - morning[25]) / 1000
  hidden = [0, 4, 8, 12, 16, 19, 21][habits.wall]
  leaked = cells.sum(cell => cell.from_ground) / 1_000_000
  drunk = cells.sum(cell => cell.soaked) / 1000
  unpoured = 1500 - cells.sum(cell => cell.poured) / 1000
  wet = cells.sum(cell => cell.water) / 1000

  expect said(run, :sun) == if_any(melted, "Morning melted {melted} kg.")
  expect said(run, :hidden_sky) == if_any(hidden, "My wall hid {hidden}% of the sky.")
  expect said(run, :warm_ground) == if_any(leaked, "Warm ground leaked in {leaked} MJ.")
  expect said(run, :thirsty_straw) == if_any(drunk, "Straw drank {drunk} L.")
  expect said(run, :too_stingy) == if_any(unpoured, "{unpoured} L still in the jar.")
  expect said(run, :too_lavish) == if_any(wet, "{wet} L just lying there, wet.")
  expect (drunk > 0) == (habits.bed == :straw)
}

test "a complaint is one that the stolen habit would cure" {
  expect complaint(steady, Habits { ..steady, wall: 5 }, :wall) == :sun
  expect complaint(steady, Habits { ..steady, wall: 3 }, :wall) == :hidden_sky
  expect complaint(steady, Habits { ..steady, bed: :straw }, :bed) == :warm_ground
  expect complaint(Habits { ..steady, bed: :straw }, steady, :bed) == :thirsty_straw
  expect complaint(steady, Habits { ..steady, layer: 3 }, :layer) == :too_stingy
  expect complaint(steady, Habits { ..steady, layer: 1 }, :layer) == :too_lavish
  expect complaint(steady, Habits { ..steady, rest: 29 }, :rest) == :too_stingy
  expect complaint(steady, Habits { ..steady, rest: 31 }, :rest) == :too_lavish
}

test "the sky that a wall hides agrees with Hottel's crossed strings" {
  wall = each(0..=6)
  exact = 100.0 * (10.0 + F64(wall) - F64(wall).hypot(10.0)) / 20.0
  expect -0.1 < exact - F64(percent_hidden(wall)) < 1.1
}
