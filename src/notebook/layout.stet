// Where things lie on the page. A square of the graph paper is a metre, and so a cell.
import ./hand { Hand }
import ./pen { Ink, Point, point }

pub const page_width = 1440.0
pub const page_height = 900.0
pub const square = 20.0
pub const margin_left = 1120.0
pub const sky_top = 80.0
pub const horizon = 380.0  // The walls stand on this line, and the pools lie below it.
pub const pool_size = 200.0

// The top left corner of a keeper's pool.
pub fn pool_corner(lane: Int) -> Point { point(60.0 + 260.0 * F64(lane), horizon) }

pub fn cell_corner(lane: Int, column: Int, row: Int) -> Point {
  pool_corner(lane).moved(F64(column) * square, F64(row) * square)
}

const inks: [Ink; 4] = [:rust, :plum, :moss, :teal]
const slants = [0.02, 0.3, -0.1, 0.16]

// Each keeper writes in their own ink, and with their own slant.
pub fn hand_of(lane: Int, size: F64) -> Hand { Hand { ink: inks[lane], size, slant: slants[lane] } }

pub fn ink_of(lane: Int) -> Ink { inks[lane] }
