// One page's film, as a stack of cels that each show for a span of frames. A still and the playing
// film are both made from the same cels, so they can't disagree.
import markup

// Frame N shows the pools after N steps. The frames beyond the night's steps are the weighing.
pub const frames = 270
pub const closing_frames = 150  // How long the closing page is held.
const frame_ms = 100

// It shows in frames `from..until`.
data Cel { from: Int, until: Int, art: Html }

pub type Reel { cels: List<Cel> = [] }

pub fn Reel.new() -> Reel { Reel {} }

// Later art lies on top of earlier art.
pub fn Reel.show(edit self, take art: Html, from: Int = 0, until: Int = frames) {
  require from >= 0, until <= frames  // Or the art would spill onto another page of the film.

  if from < until and not art.text().is_empty() { @cels.push(Cel { from, until, art }) }
}

// Draws each frame afresh. A drawing that hasn't changed is kept only once.
pub fn Reel.animate(edit self, from: Int, until: Int, draw: fn(Int) -> Html) {
  var since = from, held: Html = ""
  for frame in from..until {
    art = draw(frame)
    if art.text() != held.text() {
      @show(replace(edit held, art), since, frame)
      since = frame
    }
  }

  @show(held, since, until)
}

pub fn Reel.still(self, frame: Int) -> Html {
  Html.join(@cels.filter_map(cel => if cel.from <= frame < cel.until { cel.art } else { none }))
}

// The cels, timed to play after this many earlier pages. They need a `projector` in the same file.
// This is Text because an Html takes no numbers in a <set>.
pub fn Reel.playing(self, pages_before: Int) -> Text {
  @cels
    .map(cel => {
      begin = (pages_before * frames + cel.from) * frame_ms
      duration = (cel.until - cel.from) * frame_ms
      "<g display='none'><set attributeName='display' to='inline' begin='film.begin+{begin}ms' dur='{duration}ms'/>{cel.art.xml()}</g>\n"
    })
    .join("")
}

// Starts the film, and starts it again after these nights and the closing page. A viewer that can't
// play it shows the poster.
pub fn projector(nights: Int, poster: Html) -> Text {
  duration = (nights * frames + closing_frames) * frame_ms
  "<g><set id='film' attributeName='display' to='none' begin='0s;film.end' dur='{duration}ms'/>{poster.xml()}</g>\n"
}

// Many small marks in one ink, which come and go. Those with the same span share a cel.
pub type Marks { by_span: Map<(Int, Int), Text> = Map() }

pub fn Marks.new() -> Marks { Marks {} }

// `is_shown` is asked about frames `0..=last`, and its last answer holds to the end of the page.
pub fn Marks.add(edit self, path: Str, last: Int, is_shown: fn(Int) -> Bool) {
  var since: Int? = none
  for frame in 0..=last {
    if is_shown(frame) {
      since = since else frame
    } else if since.take() is some(from) {
      @by_span.get_or_insert((from, frame), "").add(path)
    }
  }

  if since is some(from) { @by_span.get_or_insert((from, frames), "").add(path) }
}

pub fn Reel.show_marks(edit self, marks: Marks, ink: fn(Str) -> Html) {
  for (from, until), path in marks.by_span { @show(ink(path), from, until) }
}
