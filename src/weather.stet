// A night's weather. It depends on the seed and the night's number, and knows nothing of keepers.
import math { pi, tau }
import random
import ./clock

// `low` is the air at sunrise and `ground` the earth under the pools, both in °C. `cloud` is the
// share of the sky that's covered, and `wind` is in metres a second.
pub table Kind | title: Str        | low: F64 | ground: F64 | cloud: F64 | wind: F64 {
  clear        | "clear and still" | 0.9      | 5.0         | 0.0        | 0.5
  cloudy       | "cloudy"          | 0.7      | 3.0         | 0.68       | 0.6
  windy        | "a dry wind"      | 1.6      | 4.0         | 0.08       | 3.2
  bitter       | "bitter cold"     | -3.0     | 1.0         | 0.0        | 0.7
  patchy       | "broken cloud"    | 0.6      | 6.0         | 0.36       | 1.0
}

// The weather during one step. `sun` is its height above the horizon, in degrees.
pub data Conditions { air: F64, ground: F64, cloud: F64, wind: F64, sun: F64 }

// `dust` seeds where the specks fall that start the ice.
pub data Weather { kind: Kind, dust: u64, steps: List<Conditions> } where steps.size == clock.steps

// The conditions once this many steps are done.
pub fn Weather.after(self, done: Size) -> Conditions { @steps[clock.step_after(done)] }

pub type NightNumber = Int where it >= 1

const evening_warmth = 6.0  // How much warmer the air is at dusk than at sunrise.
const sun_degrees_per_step = 1.2

// The first night is clear and the second cloudy. The seed chooses the rest.
pub fn forecast(seed: Int, night: NightNumber) -> Weather {
  var rng = random.stream(seed, night)
  kind: Kind = match night {
    1 => :clear
    2 => :cloudy
    else => kind_after_opening(seed, night - 3)
  }

  low = kind.low + 0.8 * (rng.float() - 0.5)
  cloud_phase = tau * rng.float()
  wind_phase = tau * rng.float()
  steps = List.filled_by(clock.steps, step => {
    swell = 0.8 * (F64(step) / 13.0 + cloud_phase).sin()
    Conditions {
      air: low + warmth_above_low(step),
      ground: kind.ground,
      cloud: kind.cloud + swell * kind.cloud * (1.0 - kind.cloud),
      wind: kind.wind * (1.0 + 0.4 * (F64(step) / 7.0 + wind_phase).sin()),
      sun: F64(step - clock.sunrise) * sun_degrees_per_step,
    }
  })

  Weather { kind, dust: rng.next(), steps }
}

// Deals the kinds like a pack of cards, with the two that opened the season last in each deal.
fn kind_after_opening(seed: Int, index: Int) -> Kind {
  var pack: List<Kind> = [:windy, :bitter, :patchy]
  var rng = random.stream(seed, -1 - index / Kind.all.size)
  rng.shuffle(edit pack)
  pack.append([:clear, :cloudy])
  pack[index % pack.size]
}

// The air cools fast after dusk, levels off before sunrise, and then warms.
fn warmth_above_low(step: Int) -> F64 {
  through = F64(step) / F64(clock.sunrise)
  if step <= clock.sunrise {
    evening_warmth * (1.0 - through).powi(3)
  } else {
    3.0 * (1.0 - (3.0 * pi * (through - 1.0)).cos())
  }
}

pub fn degrees(celsius: F64) -> Text {
  "{if celsius < 0.0 { "-" } else { "+" }}{celsius.abs().to_fixed(1)}°C"
}

expect degrees(0.86) == "+0.9°C" and degrees(-3.0) == "-3.0°C"
