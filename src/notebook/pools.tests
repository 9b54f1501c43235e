import /src/habits { Habits }
import /src/keeper { Keeper, rivals }
import /src/weather { forecast }
import ./pen { Point }
import ./reading

// Reads back where each stroke of a drawing starts.
fn roots(art: Html) -> List<Point> {
  art.text().split('M').list()[1..].map(stroke => {
    (x, rest) = stroke.cut('l').0.cut(' ')
    pen.point(x.to_float() else panic("no x"), rest?.to_float() else panic("no y"))
  })
}

test "blue needles are drawn in just the cells that hold ice" {
  run = Night.play(forecast(1, each(1, 2)), rivals).runs[1]
  var reel = Reel.new(), rng = random.new(1)
  draw_ice(edit reel, edit rng, 1, run)
  for frame in 0..=weighing by 5 {
    inked = roots(reel.still(frame))
    for at, cell in run.history[frame].cells {
      middle = cell_corner(1, at % columns, at / columns).moved(10.0, 10.0)
      has_crystal =
        inked.any(root => (root.x - middle.x).abs() <= 3.1 and (root.y - middle.y).abs() <= 3.1)
      expect has_crystal == (cell.ice > 0)
    }
  }
}

test "behind any wall, each frame has sunlight on just the rows that the sun has just warmed" {
  habits = Habits { ..rivals[0].habits, wall: each(0..=6) }
  night = Night.play(forecast(1, each(1, 2)), [Keeper { name: "Someone", habits }])
  history = night.runs[0].history
  var reel = Reel.new()
  draw_sunlight(edit reel, 0, habits.wall, night.weather)
  for frame in 0..night_frames {
    glare = reading.patches(reel.still(frame).xml(), :sun)
    step = min(frame, weighing)
    for row in 0..rows {
      foot = cell_corner(0, 5, row).moved(0.0, square - 0.05)
      is_lit = glare.any(patch => reading.is_inside(foot, patch.corner, patch.width, patch.height))
      at = row * columns + 5
      was_warmed =
        step > 0 and history[step].cells[at].from_sun > history[step - 1].cells[at].from_sun
      expect is_lit == was_warmed
    }
  }
}
