// A night runs from dusk at 18:00 to the weighing at 08:30, in steps of six minutes.

pub const step_minutes = 6
pub const steps = 145
pub const sunrise = 120  // The step at 06:00.
const dusk_minutes = 18 * 60

// The step that begins once this many are done. The last has none after it, and so goes on.
pub fn step_after(done: Int) -> Int { min(done, steps - 1) }

// The time on the clock after this many steps.
pub fn time_after(step: Int) -> Text {
  minutes = dusk_minutes + step * step_minutes
  "{(minutes / 60 % 24).zero_pad(2)}:{(minutes % 60).zero_pad(2)}"
}

expect time_after(0) == "18:00"
expect time_after(61) == "00:06"
expect time_after(sunrise) == "06:00"
expect time_after(steps) == "08:30"
