// Inputs that the tests of several modules share.
import ./keeper { rivals }
import ./night { Night }
import ./weather { Conditions, Weather, forecast }

pub fn night_too_warm_for_ice() -> Night {
  mild = forecast(1, 2)
  warm = Weather { ..mild, steps: mild.steps.map(now => Conditions { ..now, air: 15.0 }) }
  Night.play(warm, rivals)
}
