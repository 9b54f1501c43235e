// Heat that escapes to the sky, as pencil ticks. Each is a real amount, from the cell that lost it.
import markup
import random
import /src/habits { columns }
import /src/night { Run }
import /src/pool { cell_count }
import ./layout { cell_corner, sky_top, square }
import ./pen
import ./reel { Reel }
import ./timeline { steps_done, weighing }

pub const joules_per_tick = 700_000
const pixels_per_frame = 20.0
const longest_flight = 25  // Frames.

const firing_order = shuffled_cells()

fn shuffled_cells() -> List<Int> {
  var order = List.filled_by(cell_count, at => at), rng = random.new(1)
  rng.shuffle(edit order)
  order
}

// The cells that send up a tick during the step that ends at this frame. Each cell's count starts
// part of the way to its first tick, so that they don't all fire at once.
fn leaving(run: Run, frame: Int) -> List<Int> {
  var cells = List<Int>()
  for at in 0..cell_count {
    head_start = firing_order[at] * joules_per_tick / cell_count
    before = run.history[frame - 1].cells[at].to_sky + head_start
    after = run.history[frame].cells[at].to_sky + head_start
    if after / joules_per_tick > before / joules_per_tick { cells.push(at) }
  }

  cells
}

pub fn draw(edit reel: Reel, lane: Int, run: Run) {
  launches = List.filled_by(weighing, step => leaving(run, step + 1))
  reel.animate(1, weighing + longest_flight, frame => {
    var low = "", high = ""
    for step in max(frame - longest_flight, 0)..steps_done(frame) {
      for at in launches[step] {
        climb = F64(frame - 1 - step) * pixels_per_frame + F64(firing_order[at] % 15 - 7)
        lean = (F64((at * 7 + step * 3) % 11) - 5.0) / 60.0
        foot = cell_corner(lane, at % columns, at / columns)
          .moved(square / 2.0 + lean * climb, square / 2.0 - climb)
        if foot.y < sky_top + 20.0 { continue }
        edit path = if foot.y < 220.0 { high } else { low }

        // The tip shows which way is up.
        path.add("{pen.dash(foot, lean * 10.0, -10.0)}m-2 3l2 -3 2 3")
      }
    }

    Html.join([pen.stroke(low, :pencil, 1.1, 0.8), pen.stroke(high, :pencil, 1.0, 0.65)])
  })
}
