import /src/keeper { rivals }
import /src/night { Night }
import /src/weather { forecast }
import ./reading

test "the ticks add up to the heat that the sky took" {
  for run in Night.play(forecast(1, each(1, 2)), rivals).runs {
    ticks = List.filled_by(weighing, step => leaving(run, step + 1).size).sum()
    due = run.history[weighing].total(cell => cell.to_sky) / joules_per_tick
    expect (ticks - due).abs() <= 10  // The cells' head starts nearly cancel what's left over.
  }
}

test "each cell sends up a tick for every 0.7 MJ that it loses, drawn from where it lies" {
  lane = each(0..4)
  run = Night.play(forecast(1, each(1, 2, 4)), rivals).runs[lane]
  var reel = Reel.new(), counts = List.filled(cell_count, 0)
  draw(edit reel, lane, run)
  for frame in 1..=weighing {
    drawn = reading.lines(reel.still(frame).xml(), :pencil)
    for at in leaving(run, frame) {
      counts[at] += 1
      corner = cell_corner(lane, at % 10, at / 10)
      expect drawn.any(line => reading.is_inside(line[0], corner, square, square))
    }
  }

  for at, cell in run.history[weighing].cells {
    expect (counts[at] * 700_000 - cell.to_sky).abs() < 700_000
  }
}
