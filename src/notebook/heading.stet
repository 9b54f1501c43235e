// The line along the top of a page.
import markup
import /src/clock
import /src/page { Page }
import /src/weather { degrees }
import ./hand { Hand }
import ./pen { point }
import ./reel { Reel }
import ./timeline { night_frames, step_ahead, steps_done }

pub fn draw(edit reel: Reel, page: Page) {
  weather = page.night.weather
  reel.show(
    Hand { size: 24.0 }.write("Night {page.number}: {weather.kind.title}", point(40.0, 56.0), 580.0)
  )
  reel.show(title())
  reel.animate(0, night_frames, frame => {
    Hand { size: 24.0 }.write(clock.time_after(steps_done(frame)), point(990.0, 56.0))
  })

  reel.animate(0, night_frames, frame => {
    air = weather.steps[step_ahead(frame)].air
    Hand { size: 17.0, ink: if air > 0.0 { :rust } else { :blue } }.write(
      "air {degrees(air)}",
      point(800.0, 56.0),
    )
  })
}

pub fn title() -> Html {
  Hand { size: 17.0, ink: :blue }.write("Ice Before Sunrise", point(1144.0, 56.0))
}
