import /src/keeper { rivals }
import /src/weather { forecast }
import ./pen { Point }

// Reads back where each stroke of a drawing starts.
fn roots(art: Html) -> List<Point> {
  art.text().split('M').list()[1..].map(stroke => {
    (x, rest) = stroke.cut('l').0.cut(' ')
    pen.point(x.to_float() else panic("no x"), rest?.to_float() else panic("no y"))
  })
}

test "blue needles are drawn in just the cells that hold ice" {
  run = Night.play(forecast(1, each(1, 2)), rivals).runs[1]
  var film = Reel.new(), rng = random.new(1)
  draw_ice(edit film, edit rng, 1, run)
  for frame in 0..=weighing by 5 {
    inked = roots(film.still(frame))
    for at, cell in run.history[frame].cells {
      middle = cell_corner(1, at % columns, at / columns).moved(10.0, 10.0)
      has_crystal =
        inked.any(root => (root.x - middle.x).abs() <= 3.1 and (root.y - middle.y).abs() <= 3.1)
      expect has_crystal == (cell.ice > 0)
    }
  }
}
