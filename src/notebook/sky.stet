// The sky behind the walls: a wash of night, wheeling stars, the moon, clouds and at last the sun.
import markup
import math { pi, tau }
import random { Rng }
import /src/clock
import /src/weather { Conditions, Weather }
import ./layout { horizon, margin_left, sky_top }
import ./pen { Point, point }
import ./reel { Reel }
import ./timeline { night_frames, step_ahead }

const night_coats = 7
const most_clouds = 26

pub fn draw(edit reel: Reel, weather: Weather) {
  var rng = random.new(weather.dust)
  draw_darkness(edit reel, edit rng)
  stars = List.filled_by(450, _ => Star {
    angle: tau * rng.float(),
    radius: 130.0 + 680.0 * rng.float().sqrt(),
    size: 1.6 + 2.6 * rng.float().powi(2),
  })

  clouds = List.filled_by(most_clouds, at => cloud(edit rng, at))
  reel.animate(0, night_frames, frame => {
    step = step_ahead(frame)
    now = weather.steps[step]
    drift = weather.steps[..step].sum(earlier => 1.5 + 1.6 * earlier.wind)
    above = [
      starlight(stars, step, now),
      moon(step),
      sun(now),
      overcast(clouds, now.cloud, drift),
      gusts(now.wind, drift),
    ]
    "<svg width='{margin_left}' height='{horizon}'>{Html.join(above)}</svg>"  // This clips them.
  })

  reel.show(mountains(edit rng))
}

// Coats of ink go on at dusk and come off toward sunrise. Each stops higher than the one before.
fn draw_darkness(edit reel: Reel, edit rng: Rng) {
  for coat in 0..night_coats {
    bottom = horizon - 30.0 - 36.0 * F64(coat)
    var edge = List<Point>()
    for at in 0..=28 {
      edge.push(point(40.0 * F64(at), sky_top + pen.tremor(edit rng, 2.5)))
    }

    for at in reverse 0..29 {
      edge.push(
        point(
          40.0 * F64(at),
          bottom + 9.0 * (F64(at) * 0.4 + F64(2 * coat)).sin() + pen.tremor(edit rng, 3.0),
        )
      )
    }

    reel.show(pen.wash(pen.through(edge), :night, 0.105), coat * 2, clock.sunrise + 4 - coat * 2)
  }

  for coat in 0..3 {
    top = horizon - 60.0 - 45.0 * F64(coat)
    edge = List.filled_by(
      29,
      at => point(40.0 * F64(at), top + 10.0 * (F64(at) * 0.3 + F64(coat)).sin()),
    )
    glow = pen.through(edge + [point(margin_left, horizon), point(0.0, horizon)])
    reel.show(pen.wash(glow, :sun, 0.09), clock.sunrise - 4 + coat * 5)
  }
}

data Star { angle: F64, radius: F64, size: F64 }

fn starlight(stars: [Star], step: Int, now: Conditions) -> Html {
  if step < 6 or step > clock.sunrise - 6 { return "" }
  var path = ""
  for at, star in stars {
    place = point(560.0, 520.0).toward(star.angle + F64(step) * 0.007, star.radius)
    is_clouded = F64(at % 10) < now.cloud * 10.0
    if is_clouded or not (sky_top + 10.0 < place.y < horizon - 110.0) { continue }
    path.add(pen.dash(place.moved(-star.size, 0.0), 2.0 * star.size, 0.0))
    path.add(pen.dash(place.moved(0.0, -star.size), 0.0, 2.0 * star.size))
  }

  pen.stroke(path, :paper, 1.4)
}

fn moon(step: Int) -> Html {
  if step > clock.sunrise - 10 { return "" }
  across = F64(step) / F64(clock.sunrise - 10)
  tip = point(-30.0 + 1180.0 * across, 230.0 - 128.0 * (pi * across).sin())
  crescent = "{pen.through([tip])}a19 19 0 1 1 -11 35a21 21 0 0 0 11 -35"
  Html.join([pen.wash(crescent, :paper), pen.stroke(crescent, :pencil, 1.0, 0.7)])
}

// It climbs in the gap between the middle two walls.
fn sun(now: Conditions) -> Html {
  middle = point(550.0, horizon - 10.0 - now.sun * 8.4)
  if middle.y > horizon + 50.0 { return "" }
  var rays = ""
  for ray in 0..14 {
    angle = tau * F64(ray) / 14.0 + now.sun * 0.04
    rays.add(pen.through([
      middle.toward(angle, 28.0),
      middle.toward(angle, 36.0 + F64(ray % 2) * 8.0),
    ]))
  }

  Html.join([
    pen.wash(pen.disc(middle, 22.0), :sun, 0.85),
    pen.stroke(pen.lasso(middle, 23.0, 22.0, 1.1), :rust, 1.0, 0.6),
    pen.stroke(rays, :sun, 2.0),
  ])
}

// `outline` is path data that starts from the cloud's bottom left.
data Cloud { start: Point, speed: F64, outline: Text }

fn cloud(edit rng: Rng, index: Int) -> Cloud {
  var outline = "", width = 0
  for rise in [-15, -14, 3, 12, 14] {
    span = rng.between(22, 46)
    outline.add("a{span * 3 / 5} {span / 2} 0 0 1 {span} {rise}")
    width += span
  }

  // Golden steps spread the clouds evenly, however few of them are out.
  start = point(F64(index * 816 % 1320), sky_top + 50.0 + rng.float() * 110.0)
  Cloud { start, speed: 0.8 + 0.4 * rng.float(), outline: "{outline}q{-width / 2} 7 {-width} 0" }
}

// The last cloud out is faint, so that none appears all at once.
fn overcast(clouds: [Cloud], cover: F64, drift: F64) -> Html {
  var drawn = List<Html>()
  for at, each in clouds {
    solid = (min(cover * F64(most_clouds) - F64(at), 1.0) * 10.0).round() / 10.0
    if solid <= 0.0 { break }
    left = (each.start.x + drift * each.speed) % 1320.0 - 200.0
    path = pen.through([point(left, each.start.y)]) + each.outline
    drawn.push("<path fill='#dcd9d6' stroke='#6d6b73' opacity='{solid * 9.0 / 10.0}' d='{path}'/>")
  }

  Html.join(drawn)
}

fn gusts(wind: F64, drift: F64) -> Html {
  if wind < 1.5 { return "" }
  var path = ""
  for at in 0..7 {
    start = point((F64(at) * 497.0 + drift * 4.0) % 1320.0 - 150.0, 175.0 + F64(at * 53 % 150))
    path.add("{pen.through([start])}q40 -9 75 0t45 -4q8 -12 -6 -15t-8 9")
  }

  pen.stroke(path, :pencil, 1.0, 0.5)
}

fn mountains(edit rng: Rng) -> Html {
  var ridge: List<Point> = [point(0.0, horizon)]
  for at in 0..=32 {
    ridge.push(point(35.0 * F64(at), horizon - 16.0 - F64(at % 2) * 9.0 - 16.0 * rng.float()))
  }

  outline = pen.through(ridge + [point(margin_left, horizon)])
  Html.join([
    pen.wash(outline, :paper, 0.85),
    pen.wash(outline, :pencil, 0.08),
    pen.stroke(pen.through(ridge[1..]), :pencil, 0.9, 0.55),
    pen.stroke(pen.dash(point(0.0, horizon), margin_left, 0.0), :pencil, 1.0, 0.6),
  ])
}

test "clouds are drawn on a cloudy night, and none on a clear one" {
  number = each(1, 2)
  var reel = Reel.new()
  draw(edit reel, weather.forecast(1, number))
  clouds = reel.still(60).text().count("#dcd9d6")
  expect if number == 1 { clouds == 0 } else { clouds > most_clouds / 2 }
}
