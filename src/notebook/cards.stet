// Under each pool: who keeps it, how, and where the ration is as the night goes on.
import markup
import random
import /src/habits { Habit, Habits }
import /src/night { Run }
import /src/pool { Pool, ration_grams }
import ./hand { Hand }
import ./layout { hand_of, ink_of, pool_corner, pool_size }
import ./pen { Ink, Point, point }
import ./reel { Reel }
import ./ticks
import ./timeline { night_frames, settled, steps_done, weighing }

const name_y = 680.0
const chart_bottom = 840.0
const chart_height = 60.0
const steps_per_bar = 5

// The places where water can be, from the bottom of the chart up.
table Place | label: Str               | ink: Ink | opacity: F64 {
  ice       | "ice"                    | :blue    | 0.85
  pool      | "still liquid"           | :water   | 0.5
  jar       | "in the jar"             | :mud     | 0.4
  gone      | "evaporated or in straw" | :pencil  | 0.35
}

fn grams_in(pool: Pool, place: Place) -> Int {
  match place {
    :ice => pool.ice()
    :pool => pool.total(cell => cell.water)
    :jar => pool.jar
    :gone => pool.total(cell => cell.evaporated + cell.soaked)
  }
}

pub const habit_hand = Hand { size: 10.5 }

// Where the line about a habit starts.
pub fn habit_line(lane: Int, habit: Habit) -> Point {
  point(pool_corner(lane).x, name_y + 23.0 + 20.0 * F64(Int(habit)))
}

// What that line says.
pub fn habit_words(habits: Habits, habit: Habit) -> Text {
  words = habits.describe(habit)
  if habit == :rest and habits.is_flood() { "{words} (unused)" } else { words }
}

pub fn draw(edit reel: Reel, lane: Int, run: Run) {
  left = pool_corner(lane).x
  reel.show(hand_of(lane, 18.0).write(run.keeper.name, point(left, name_y), 128.0))
  for habit in Habit.all {
    reel.show(habit_hand.write(habit_words(run.keeper.habits, habit), habit_line(lane, habit)))
  }

  if run.keeper.kept is some(habit) {
    width = habit_hand.width(habit_words(run.keeper.habits, habit))
    underline = pen.dash(habit_line(lane, habit).moved(0.0, 5.0), width, -1.0)
    reel.show(pen.stroke(underline, ink_of(lane), 1.6))
  }

  figures = Hand { ink: :blue, size: 13.0 }
  reel.animate(0, night_frames, frame => {
    weight = "{run.history[steps_done(frame)].ice() / 1000} kg"
    figures.write(weight, point(left + pool_size - figures.width(weight), name_y))
  })

  for step in steps_per_bar..=weighing by steps_per_bar {
    reel.show(
      bar(run.history[step], left + pool_size * F64(step - steps_per_bar) / F64(weighing)),
      step,
    )
  }

  var rng = random.new(lane)
  frame = pen.freehand_box(edit rng, point(left, chart_bottom), pool_size, -chart_height)
  reel.show(pen.stroke(frame, :pencil, 1.0))
}

// Tonight's harvest counts only once the scales have settled.
pub fn draw_total(edit reel: Reel, lane: Int, at_dusk: Int, harvest: Int) {
  hand = hand_of(lane, 12.0)
  at = point(pool_corner(lane).x, chart_bottom + 19.0)
  reel.show(hand.write("Total so far: {at_dusk} kg", at, pool_size), 0, settled)
  reel.show(hand.write("Total so far: {at_dusk + harvest} kg", at, pool_size), settled)
}

// Nothing scales a bar to fit. It reaches the top because the water balances.
fn bar(pool: Pool, left: F64) -> Html {
  width = pool_size * F64(steps_per_bar) / F64(weighing) - 1.0
  var parts = List<Html>(), bottom = chart_bottom
  for place in Place.all {
    height = chart_height * F64(grams_in(pool, place)) / F64(ration_grams)
    parts.push(
      pen.wash(pen.box(point(left + 0.5, bottom), width, -height), place.ink, place.opacity)
    )
    bottom -= height
  }

  Html.join(parts)
}

pub fn legend() -> Html {
  hand = Hand { size: 10.0 }
  lead = "The {ration_grams / 1000} L ration, from dusk to weighing:"
  var at = point(60.0, 886.0)
  var parts: List<Html> = [hand.write(lead, at)]
  at.x += hand.width(lead) + 14.0
  for place in Place.all {
    parts.push(pen.wash(pen.box(at, 11.0, -11.0), place.ink, place.opacity))
    parts.push(hand.write(place.label, at.moved(17.0, 0.0)))
    at.x += hand.width(place.label) + 34.0
  }

  parts.push(
    hand.write(
      "Each tick: {F64(ticks.joules_per_tick) / 1e6} MJ lost to the sky",
      point(840.0, at.y),
    )
  )
  Html.join(parts)
}
