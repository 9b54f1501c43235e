// Turns a page of the season into a reel, and reels into SVG files.
import markup
import /src/clock
import /src/night { Night }
import /src/page { Page }
import /src/running_log
import /src/standings { Tally }
import /src/weather { degrees }
import ./cards
import ./closing_page
import ./dawn
import ./figures
import ./hand { Hand }
import ./layout { margin_left, page_height, page_width, square }
import ./pen { point }
import ./pools
import ./reel { Reel }
import ./sky
import ./ticks
import ./timeline { closing_page_frames, night_frames, step_ahead, steps_done }

// A browser loads the whole film before it plays, and hangs on one that's much longer than this.
pub const most_nights = 10

pub fn shoot(page: Page) -> Reel {
  var reel = Reel.new()
  draw_heading(edit reel, page)
  reel.show(cards.legend())
  sky.draw(edit reel, page.night.weather)
  pools.draw(edit reel, page.night)
  for lane, run in page.night.runs {
    ticks.draw(edit reel, lane, run)
    figures.draw(edit reel, lane, run)
    cards.draw(edit reel, lane, run)
    cards.draw_total(edit reel, lane, page.totals_at_dusk[lane], run.kilos)
  }

  draw_running_log(edit reel, page.night)
  dawn.draw(edit reel, page)
  reel
}

pub fn shoot_closing_page(tallies: [Tally]) -> Reel {
  var reel = Reel.new()
  reel.show(Html.join([title(), closing_page.draw(tallies)]), 0, closing_page_frames)
  reel
}

const letterhead: Text = """
  <svg xmlns='http://www.w3.org/2000/svg' viewBox='0 0 {page_width} {page_height}' fill='none' stroke-linecap='round' stroke-linejoin='round'>
  <title>Ice Before Sunrise</title>

  """

// What every file starts with: blank graph paper.
pub fn opening() -> Text { "{letterhead}{graph_paper().xml()}\n" }

pub const closing = "</svg>\n"

pub fn still(reel: Reel, frame: Int) -> Text { "{opening()}{reel.still(frame).xml()}{closing}" }

fn graph_paper() -> Html {
  var thin = "", thick = ""
  for line in 1..72 {
    at = F64(line) * square
    edit ruling = if line % 5 == 0 { thick } else { thin }
    ruling.add(pen.dash(point(at, 0.0), 0.0, page_height))
    if at < page_height { ruling.add(pen.dash(point(0.0, at), page_width, 0.0)) }
  }

  margin = pen.dash(point(margin_left, 0.0), 0.0, page_height)
    + pen.dash(point(margin_left + 4.0, 0.0), 0.0, page_height)
  Html.join([
    pen.wash(pen.box(point(0.0, 0.0), page_width, page_height), :paper),
    pen.stroke(thin, :grid, 0.6, 0.36),
    pen.stroke(thick, :grid, 1.0, 0.42),
    pen.stroke(margin, :red, 1.0, 0.5),
  ])
}

fn title() -> Html {
  Hand { size: 17.0, ink: :blue }.write("Ice Before Sunrise", point(1144.0, 56.0))
}

fn draw_heading(edit reel: Reel, page: Page) {
  weather = page.night.weather
  reel.show(
    Hand { size: 24.0 }.write("Night {page.number}: {weather.kind.title}", point(40.0, 56.0), 580.0)
  )
  reel.show(title())
  reel.animate(0, night_frames, frame => {
    Hand { size: 24.0 }.write(clock.time_after(steps_done(frame)), point(990.0, 56.0))
  })

  reel.animate(0, night_frames, frame => {
    air = weather.steps[step_ahead(frame)].air
    Hand { size: 17.0, ink: if air > 0.0 { :rust } else { :blue } }.write(
      "air {degrees(air)}",
      point(800.0, 56.0),
    )
  })
}

fn draw_running_log(edit reel: Reel, night: Night) {
  for row, entry in running_log.entries(night) {
    corner = point(margin_left + 20.0, 78.0 + 60.0 * F64(row))
    words = Hand {}.paragraph(entry.words(night), corner, 280.0, 44.0)
    reel.show(Html.join(words), entry.step)
  }
}
