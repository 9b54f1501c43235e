// The whole film: the last nights' reels and then the closing page's, in one SVG file.
import io
import markup
import ./reel { Reel, projector }
import ./svg_file

// A browser loads the whole film before it plays, and hangs on one that's much longer than this.
const most_nights = 10

// How many of a season's nights are in its film.
pub fn nights_filmed(nights: Int) -> Int { min(nights, most_nights) }

// A film that's being written. Each reel goes to `write` as it's added, and isn't kept.
pub type Film {
  nights_to_skip: Int,
  length: Int = 0,    // In frames, so far.
  poster: Html = "",  // The finished page of its first night.
}

pub fn Film.start(nights: Int, write: fn([u8]) fails io.Error) -> Film {
  write(svg_file.opening())
  Film { nights_to_skip: nights - nights_filmed(nights) }
}

// It's given each of the season's nights in turn.
pub fn Film.add_night(edit self, reel: Reel, write: fn([u8]) fails io.Error) {
  if @nights_to_skip > 0 {
    @nights_to_skip -= 1
    return
  }

  if @length == 0 { @poster = reel.still(reel.last_frame()) }
  write(reel.playing(@length))
  @length += reel.length()
}

pub fn Film.finish(take self, closing_page: Reel, write: fn([u8]) fails io.Error) {
  write(closing_page.playing(@length))
  write(projector(@length + closing_page.length(), @poster))
  write(svg_file.end_tag)
}
