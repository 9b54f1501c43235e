// How long a page runs, and which moment of the night each of its frames shows.
import /src/clock

pub const weighing = clock.steps   // The frame in which the night ends.
pub const settled = weighing + 16  // The frame in which the last scale comes to rest.
pub const night_frames = 270
pub const closing_page_frames = 150

// Frame N shows the pools, the jars and the clock after N steps. From the weighing on, they hold
// still.
pub fn steps_done(frame: Int) -> Int { min(frame, weighing) }

// Pouring and sunlight are drawn for this step, so that they appear along with what they did to the
// pool, and when the running log says. The first frame has no such step.
pub fn step_just_ended(frame: Int) -> Int {
  require frame >= 1

  steps_done(frame) - 1
}

// The sky and the air's temperature are drawn for this step, whose air the running log quotes too.
pub fn step_ahead(frame: Int) -> Int { clock.step_after(steps_done(frame)) }

expect (steps_done(0), step_ahead(0)) == (0, 0)
expect (step_just_ended(60), steps_done(60), step_ahead(60)) == (59, 60, 60)

test "from the weighing on, every frame shows the end of the night's last step" {
  frame = each(weighing..night_frames)
  expect (step_just_ended(frame), steps_done(frame), step_ahead(frame)) == (144, 145, 144)
}
