// The keepers themselves, on the path in front of their pools.
import markup
import /src/habits { Habits, Pour }
import /src/night { Run }
import /src/pool { ration_grams, rows }
import ./layout { cell_corner, ink_of, pool_corner, pool_size, square }
import ./pen { Ink, Point, point }
import ./reel { Reel }
import ./timeline { night_frames, step_just_ended, steps_done, weighing }

pub type Pose =
  | pouring(mm: Int, is_striding: Bool)
  | sitting
  | asleep
  | standing
  | cheering
  | spying

// `x` is from the pool's left edge, and `facing` is 1 for right and -1 for left.
data Stance { pose: Pose, x: F64, facing: F64 }

const path_y = layout.horizon + pool_size + 68.0
const jar_x = pool_size + 28.0

pub fn draw(edit reel: Reel, lane: Int, run: Run) {
  habits = run.keeper.habits
  reel.animate(0, night_frames, frame => jar(lane, run.history[steps_done(frame)].jar))
  reel.animate(1, weighing + 1, frame => {
    pour = habits.pour_at(step_just_ended(frame)) else return ""
    ripples(lane, pour)
  })

  reel.animate(0, weighing + 1, frame => {
    done = steps_done(frame)
    figure(lane, stance(habits, done, run.history[done].jar == 0))
  })
}

// How the last of this many steps has left the keeper.
fn stance(habits: Habits, done: Int, is_jar_empty: Bool) -> Stance {
  var x = 0.0, facing = 1.0, pose = Pose.standing
  for step in 0..done {
    if habits.pour_at(step) is some(pour) {
      facing = if pour.is_rightward { 1.0 } else { -1.0 }
      x = (F64(pour.column) + 0.5) * square - 22.0 * facing
      pose = :pouring(pour.mm, step % 2 == 0)
    } else {
      pose = if is_jar_empty { :asleep } else { :sitting }
    }
  }

  if pose is :sitting | :asleep { facing = -facing }
  Stance { pose, x, facing }
}

// A keeper who stands in the middle of the path, turned toward the pool in lane `watched`.
pub fn posed(lane: Int, pose: Pose, watched: Int) -> Html {
  figure(lane, Stance { pose, x: pool_size / 2.0, facing: if watched < lane { -1.0 } else { 1.0 } })
}

// Path data for someone who faces right, with their feet at the origin.
data Body { head: Point, robe: Str, limbs: Str, props: Str = "" }

fn body(pose: Pose) -> Body {
  upright = "M-4 -36h8l6 24q-10 3 -20 0z"
  leaning = "M0 -35l8 2l0 21q-10 3 -23 -5z"
  match pose {
    :pouring(_, true) => Body {
      head: point(7.0, -41.0),
      robe: leaning,
      limbs: "M4 -12l10 4l1 8h4M-7 -14l-7 7l-8 -3M5 -31l8 4l5 -8",
    }
    :pouring(_, false) => Body {
      head: point(7.0, -42.0),
      robe: leaning,
      limbs: "M1 -12l-1 12h4M-4 -13l6 5l-10 3M5 -31l8 4l5 -8",
    }
    :sitting => Body {
      head: point(1.0, -30.0),
      robe: "M-4 -24h8l4 13l9 5l-2 6h-25z",
      limbs: "M2 -19l8 4l5 -5",
      props: "M13 -25h7l-1 5h-5zM16 -29q3 -3 0 -6t1 -6",
    }
    :asleep => Body {
      head: point(-2.0, -8.0),
      robe: "M4 -9q14 -12 30 3l1 6h-31z",
      limbs: "M35 -3h8v-5",
      props: "M2 -28h6l-6 6h6M12 -41h8l-8 8h8",
    }
    :standing => Body {
      head: point(0.0, -42.0),
      robe: upright,
      limbs: "M-3 -11v11h4M4 -11v11h4M-4 -33l-8 8l6 4M4 -33l8 8l-6 4",
    }
    :cheering => Body {
      head: point(0.0, -42.0),
      robe: upright,
      limbs: "M-4 -11l-7 5l3 5M4 -11l7 5l-3 5M-4 -34l-9 -6l-4 -11M4 -34l9 -6l4 -11",
      props: "M-23 -52l-5 -4M23 -52l5 -4M-24 -44h-6M24 -44h6",
    }
    :spying => Body {
      head: point(8.0, -40.0),
      robe: leaning,
      limbs: "M-6 -13l-2 13h4M3 -12l1 12h4M6 -30l10 -1l5 -8",
      props: "M14 -42l20 -4l1 7l-21 0zM25 -44v5",
    }
  }
}

// From the top of the head: a turban, a scarf that streams, a tall felt hat and a cap with a plait.
const hats = [
  "m-7 4q-3 -10 7 -10t7 10z",
  "m6 3q-5 -9 -12 0q-5 7 -14 6q9 6 18 0q-1 -6 8 -6z",
  "m-6 3l2 -13h8l2 13z",
  "m-6 4q6 -11 12 0zq-6 6 -4 15q1 -9 4 -15z",
]

fn figure(lane: Int, stance: Stance) -> Html {
  shape = body(stance.pose)
  ink = ink_of(lane)
  head = pen.disc(shape.head, 6.0)
  hat = pen.through([shape.head.moved(0.0, -6.0)]) + hats[lane]
  parts = [
    pen.stroke(shape.limbs, :pencil, 1.6),
    pen.wash(shape.robe + head, :paper),
    pen.wash(shape.robe, ink, 0.5),
    pen.stroke(shape.robe + head + pen.dash(shape.head.moved(3.0, 0.0), 0.2, 0.0), :pencil, 1.2),
    pen.wash(hat, ink),
    pen.stroke(shape.props, :pencil, 1.1),
    if stance.pose is :pouring(mm, _) { jug(mm) } else { "" },
  ]

  place = "translate({pool_corner(lane).x + stance.x} {path_y}) scale({stance.facing} 1)"
  "<g transform='{place}'>{Html.join(parts)}</g>"
}

// A deeper layer takes a bigger jug, and makes a thicker stream.
fn jug(mm: Int) -> Html {
  radius = 3.5 + F64(mm) * 0.45
  pot = pen.disc(point(20.0, -37.0), radius)
  Html.join([
    pen.stroke("M22 -40q14 -22 0 -36", :water, 1.6 + F64(mm) * 0.6, 0.8),
    pen.wash(pot, :mud),
    pen.stroke(pot, :pencil, 1.1),
  ])
}

fn ripples(lane: Int, pour: Pour) -> Html {
  var path = ""
  for row in 0..rows {
    path.add("{pen.through([cell_corner(lane, pour.column, row).moved(2.0, 10.0)])}q4 -5 8 0t8 0")
  }

  strip = pen.box(cell_corner(lane, pour.column, 0), square, pool_size)
  Html.join([pen.wash(strip, :water, 0.35), pen.stroke(path, :paper, 1.4)])
}

// It stands beside the pool, and shows how much of the ration is left.
fn jar(lane: Int, grams: Int) -> Html {
  foot = pool_corner(lane).moved(jar_x, pool_size)
  depth = 40.0 * F64(grams) / F64(ration_grams)
  outline =
    "{pen.through([foot])}h-8q-6 -2 -6 -10v-26q0 -7 8 -9l-2 -6h16l-2 6q8 2 8 9v26q0 8 -6 10z"
  Html.join([
    pen.wash(outline, :mud, 0.3),
    pen.wash(pen.box(foot.moved(-10.0, -2.0), 20.0, -depth), :water, 0.75),
    pen.stroke(outline, :pencil, 1.2),
  ])
}

test "a flooder runs once and sleeps, and a patient keeper sits between rounds" {
  flood = Habits { layer: 15, rest: 0, wall: 2, bed: :clay }
  expect stance(flood, 1, false).pose is :pouring(15, _)
  expect stance(flood, 11, true).pose == :asleep

  patient = Habits { ..flood, layer: 2, rest: 60 }
  expect stance(patient, 11, false).pose == :sitting
  expect stance(patient, 21, false).facing == -1.0
}
