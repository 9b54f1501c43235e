// The shape of the ice in a cell: a long spine, then arms at sixty degrees, then barbs along them.
import math { pi }
import random { Rng }
import ./pen { Point }

// A needle is inked while its cell holds at least `grams` of ice.
pub data Needle { path: Text, grams: Int }

const sixty_degrees = pi / 3.0

// The spines of nearby cells point the same way, so the ice feathers across the pool.
pub fn grain(column: Int, row: Int, twist: F64) -> F64 {
  twist + 0.9 * (F64(column) * 0.45 + twist).sin() + 0.8 * (F64(row) * 0.5 + 2.0 * twist).cos()
}

// The thinnest ice comes first.
pub fn grow(edit rng: Rng, middle: Point, grain: F64) -> List<Needle> {
  root = pen.near(edit rng, middle, 3.0)
  heading = grain + pen.tremor(edit rng, 0.25)
  var paths = List<Text>(), barbs = List<Text>()
  for arm in [0, 3, 1, 4, 2, 5] {
    angle = heading + F64(arm) * sixty_degrees
    length = pen.tremor(edit rng, 1.5) + if arm % 3 == 0 { 12.0 } else { 8.5 }
    paths.push(needle(root, angle, length))
    for share in if arm % 3 == 0 { [0.45, 0.72][..] } else { [0.6][..] } {
      fork = root.toward(angle, length * share)
      barb = length * (1.0 - share) * 0.7
      barbs.push(
        needle(fork, angle + sixty_degrees, barb) + needle(fork, angle - sixty_degrees, barb)
      )
    }
  }

  rng.shuffle(edit barbs)
  paths.append(barbs)

  // Early needles stand for little ice, so that even a cloudy night has something to show.
  List.filled_by(paths.size, at => Needle { path: paths[at], grams: 1 + 38 * at * at + 240 * at })
}

fn needle(root: Point, angle: F64, length: F64) -> Text {
  pen.dash(root, angle.cos() * length, angle.sin() * length)
}

test "a needle needs ice, and each needs more than the last" (seed: Int) {
  var rng = random.new(seed)
  grams = grow(edit rng, pen.point(10.0, 10.0), 0.0).map(each => each.grams)
  expect grams[0] == 1 and grams.is_sorted() and grams.size == 14
}
