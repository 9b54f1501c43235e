// A night's page, from dusk to the notes at dawn.
import markup
import /src/night { Night }
import /src/page { Page }
import /src/running_log
import ./cards
import ./dawn
import ./figures
import ./hand { Hand }
import ./heading
import ./layout { margin_left }
import ./pen { point }
import ./pools
import ./reel { Reel }
import ./sky
import ./ticks

pub fn shoot(page: Page) -> Reel {
  var reel = Reel.new()
  heading.draw(edit reel, page)
  reel.show(cards.legend())
  sky.draw(edit reel, page.night.weather)
  pools.draw(edit reel, page.night)
  for lane, run in page.night.runs {
    ticks.draw(edit reel, lane, run)
    figures.draw(edit reel, lane, run)
    cards.draw(edit reel, lane, run)
    cards.draw_total(edit reel, lane, page.totals_at_dusk[lane], run.kilos)
  }

  draw_running_log(edit reel, page.night)
  dawn.draw(edit reel, page)
  reel
}

fn draw_running_log(edit reel: Reel, night: Night) {
  for row, entry in running_log.entries(night) {
    corner = point(margin_left + 20.0, 78.0 + 60.0 * F64(row))
    words = Hand {}.paragraph(entry.words(night), corner, 280.0, 44.0)
    reel.show(Html.join(words), entry.step)
  }
}
