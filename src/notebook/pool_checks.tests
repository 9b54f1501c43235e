// Checks of a drawn pool against its books. They suit one drawing alone, or a whole page.
import /src/night { Run }
import /src/pool { Pool }
import ./layout { cell_corner, square }
import ./reading
import ./timeline { weighing }

// A crystal's root is within three pixels of its cell's middle.
pub fn check_needles(svg: Str, lane: Int, pool: Pool) {
  roots = reading.lines(svg, :blue).map(line => line[0])
  for at, cell in pool.cells {
    near_middle = cell_corner(lane, at % 10, at / 10).moved(6.9, 6.9)
    has_crystal = roots.any(root => reading.is_inside(root, near_middle, 6.2, 6.2))
    expect has_crystal == (cell.ice > 0)
  }
}

// The lit rows are just those that the sun warmed in the step that has just ended.
pub fn check_sunlit_rows(svg: Str, lane: Int, run: Run, frame: Int) {
  glare = reading.patches(svg, :sun)
  step = min(frame, weighing)
  for row in 0..10 {
    foot = cell_corner(lane, 5, row).moved(0.0, square - 0.05)
    is_lit = glare.any(patch => reading.is_inside(foot, patch.corner, patch.width, patch.height))
    at = row * 10 + 5
    was_warmed =
      step > 0 and run.history[step].cells[at].from_sun > run.history[step - 1].cells[at].from_sun
    expect is_lit == was_warmed
  }
}
