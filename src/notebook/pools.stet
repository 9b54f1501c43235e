// The pools seen from above, each with its wall standing behind it, as in a miniature.
import markup
import random { Rng }
import /src/habits { Wall, columns }
import /src/night { Night, Run }
import /src/physics
import /src/pool { cell_count, rows }
import /src/weather { Weather }
import ./crystals
import ./layout { cell_corner, pool_corner, pool_size, square }
import ./pen
import ./reel { Marks, Reel }
import ./timeline { night_frames, step_just_ended, weighing }

// Water gets another coat of wash at each of these depths, in grams.
const coats = [1, 700, 1800, 3500, 6000, 9000, 12_000]

pub fn draw(edit reel: Reel, night: Night) {
  for lane, run in night.runs {
    var rng = random.stream(night.weather.dust, lane)
    reel.show(wall(edit rng, lane, run.keeper.habits.wall))
    if run.keeper.habits.bed == :straw { reel.show(straw(edit rng, lane)) }
    draw_sunlight(edit reel, lane, run.keeper.habits.wall, night.weather)
    draw_sheen(edit reel, lane, run)
    draw_water(edit reel, lane, run)
    draw_ice(edit reel, edit rng, lane, run)
    reel.show(
      pen.stroke(pen.freehand_box(edit rng, pool_corner(lane), pool_size, pool_size), :pencil, 1.6)
    )
  }
}

// Mud brick, with a row of arched niches if there's room.
fn wall(edit rng: Rng, lane: Int, metres: Wall) -> Html {
  if metres == 0 { return "" }
  height = F64(metres) * square
  corner = pool_corner(lane).moved(0.0, -height)
  var bricks = "", niches = "", merlons = ""
  for course in 0..2 * metres {
    for brick in 0..columns {
      at = corner.moved(F64(brick) * square + F64(course % 2) * 8.0 + 1.0, F64(course) * 10.0 + 5.0)
      if rng.chance(0.45) { bricks.add(pen.freehand(edit rng, at, at.moved(10.0, 0.0))) }
    }
  }

  for bay in 0..5 {
    foot = pool_corner(lane).moved(F64(bay) * 40.0 + 9.0, 0.0)
    rise = height - 22.0
    if metres >= 2 {
      niches.add("{pen.through([foot])}v{-rise}q0 -8 11 -14q11 6 11 14v{rise}")
    }
  }

  for at in 0..2 * columns {
    merlons.add("{pen.through([corner.moved(F64(at) * 10.0, 0.0)])}l5 -5 5 5")
  }

  face = pen.box(corner, pool_size, height)
  Html.join([
    pen.wash(face + merlons, :paper, 0.92),
    pen.wash(face, :mud, 0.38),
    pen.wash(niches + merlons, :mud, 0.42),
    pen.stroke(bricks, :rust, 0.8, 0.45),
    pen.stroke(niches + merlons, :pencil, 0.9, 0.75),
    pen.stroke(pen.freehand_box(edit rng, corner, pool_size, height), :pencil, 1.4),
  ])
}

// It pokes out around the rim.
fn straw(edit rng: Rng, lane: Int) -> Html {
  var stalks = ""
  for _ in 0..60 {
    along = rng.float() * pool_size
    for (x, y) in [
      (along, pool_size + 2.0),
      (-2.0, along),
      (pool_size + 2.0, along),
      (along, rng.float() * pool_size),
    ] {
      reach = pen.near(edit rng, pen.point(0.0, 0.0), 7.0)
      stalks.add(
        pen.dash(pool_corner(lane).moved(x - reach.x / 2.0, y - reach.y / 2.0), reach.x, reach.y)
      )
    }
  }

  pen.stroke(stalks, :sun, 1.2, 0.8)
}

fn draw_water(edit reel: Reel, lane: Int, run: Run) {
  for depth in coats {
    var wet = Marks.new()
    for at in 0..cell_count {
      patch = pen.box(
        cell_corner(lane, at % columns, at / columns).moved(0.5, 0.5),
        square - 1.0,
        square - 1.0,
      )
      wet.add(patch, weighing, frame => run.history[frame].cells[at].water >= depth)
    }

    reel.show_marks(wet, path => pen.wash(path, :water, 0.09))
  }
}

// Blue over the sun's yellow would look like sand, so sunlit water gets a bright ground of its own.
// The yellow still shows around each cell.
fn draw_sheen(edit reel: Reel, lane: Int, run: Run) {
  var shining = Marks.new()
  for at in 0..cell_count {
    corner = cell_corner(lane, at % columns, at / columns).moved(1.0, 1.0)
    shining.add(pen.box(corner, square - 2.0, square - 2.0), weighing, frame => {
      cell = run.history[frame].cells[at]
      frame > 0 and cell.water > 0 and cell.from_sun > run.history[frame - 1].cells[at].from_sun
    })
  }

  reel.show_marks(shining, path => pen.wash(path, :sheen))
}

fn draw_sunlight(edit reel: Reel, lane: Int, metres: Wall, weather: Weather) {
  reel.animate(1, night_frames, frame => {
    now = weather.steps[step_just_ended(frame)]
    lit = List.filled_by(rows, row => physics.sunlit(metres, row, now.sun)).sum() * square
    if lit == 0.0 { return "" }
    patch = pen.box(pool_corner(lane).moved(0.0, pool_size - lit), pool_size, lit)
    glare = 1.0 - now.cloud
    Html.join([pen.wash(patch, :paper, 0.6 * glare), pen.wash(patch, :sun, 0.1 + 0.25 * glare)])
  })
}

fn draw_ice(edit reel: Reel, edit rng: Rng, lane: Int, run: Run) {
  twist = rng.float() * 6.0
  var needles = Marks.new()
  for at in 0..cell_count {
    (column, row) = (at % columns, at / columns)
    middle = cell_corner(lane, column, row).moved(square / 2.0, square / 2.0)
    for needle in crystals.grow(edit rng, middle, crystals.grain(column, row, twist)) {
      needles.add(needle.path, weighing, frame => run.history[frame].cells[at].ice >= needle.grams)
    }
  }

  reel.show_marks(needles, path => pen.stroke(path, :blue, 0.85))
}
