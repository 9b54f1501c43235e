import /src/keeper { rivals }
import /src/night { Night }
import /src/weather { forecast }

test "the ticks add up to the heat that the sky took" {
  for run in Night.play(forecast(1, each(1, 2)), rivals).runs {
    ticks = List.filled_by(weighing, step => leaving(run, step + 1).size).sum()
    due = run.history[weighing].total(cell => cell.to_sky) / joules_per_tick
    expect (ticks - due).abs() <= 10  // The cells' head starts nearly cancel what's left over.
  }
}
