// A reel is one page of the film: a stack of cels that each show for a span of frames. A still and
// the film are both made from the same cels, so they can't disagree.
import markup
import ./timeline { night_frames }

const frame_ms = 100

// It shows in frames `from..until`.
data Cel { from: Int, until: Int, art: Html }

pub type Reel { cels: List<Cel> = [] }

pub fn Reel.new() -> Reel { Reel {} }

// Later art lies on top of earlier art.
pub fn Reel.show(edit self, take art: Html, from: Int = 0, until: Int = night_frames) {
  require from >= 0, until <= night_frames  // The projector's style picks no later frame.

  if from < until and not art.text().is_empty() { @cels.push(Cel { from, until, art }) }
}

// Draws each frame afresh. A drawing that hasn't changed is kept only once.
pub fn Reel.animate(edit self, from: Int, until: Int, draw: fn(Int) -> Html) {
  var since = from, held: Html = ""
  for frame in from..until {
    art = draw(frame)
    if art.text() != held.text() {
      @show(replace(edit held, art), since, frame)
      since = frame
    }
  }

  @show(held, since, until)
}

// In frames. A reel runs for as long as any of its cels shows.
pub fn Reel.length(self) -> Int { @cels.map(cel => cel.until).max() else 0 }

// The frame that shows the finished page.
pub fn Reel.last_frame(self) -> Int { @length() - 1 }

pub fn Reel.still(self, frame: Int) -> Html {
  Html.join(@cels.filter_map(cel => if cel.from <= frame < cel.until { cel.art } else { none }))
}

// The cels, timed to play after this many earlier frames. They need a `projector` in the same file.
// This is Text because an Html takes no numbers in a <set>.
//
// A browser visits every timer in the film for each picture that it shows, and can't keep up with
// one for each cel. So each frame has a timer, which sets the page's class to the frames that it
// has reached, as in "reached0 reached1 reached2". The projector's style then picks the cels.
pub fn Reel.playing(self, frames_before: Int) -> Text {
  var page = "", reached = List<Text>()
  for frame in 0..@length() {
    reached.push("reached{frame}")
    begin = (frames_before + frame) * frame_ms
    page.add(
      "<set attributeName='class' to='{reached.join(" ")}' begin='film.begin+{begin}ms' dur='{frame_ms}ms'/>\n"
    )
  }

  for cel in @cels {
    page.add("<g display='none' class='from{cel.from} until{cel.until}'>{cel.art.xml()}</g>\n")
  }

  "<g>\n{page}</g>\n"
}

// Starts the film, and starts it again after `length` frames. A viewer that can't play it shows
// the poster.
pub fn projector(length: Int, poster: Html) -> Text {
  showing = List.filled_by(night_frames, frame => ".reached{frame}>.from{frame}").join(",")
  hiding = List.filled_by(night_frames, frame => ".reached{frame}>.until{frame}").join(",")
  duration = length * frame_ms

  // Where both rules apply, the later one wins.
  "<style>{showing}\{display:inline}\n{hiding}\{display:none}</style>\n"
    + "<g><set id='film' attributeName='display' to='none' begin='0s;film.end' dur='{duration}ms'/>{poster.xml()}</g>\n"
}

// Many small marks in one ink, which come and go. Those with the same span share a cel.
pub type Marks { by_span: Map<(Int, Int), Text> = Map() }

pub fn Marks.new() -> Marks { Marks {} }

// `is_shown` is asked about frames `0..=last`, and its last answer holds to the end of the page.
pub fn Marks.add(edit self, path: Str, last: Int, is_shown: fn(Int) -> Bool) {
  var since: Int? = none
  for frame in 0..=last {
    if is_shown(frame) {
      since = since else frame
    } else if since.take() is some(from) {
      @by_span.get_or_insert((from, frame), "").add(path)
    }
  }

  if since is some(from) { @by_span.get_or_insert((from, night_frames), "").add(path) }
}

pub fn Reel.show_marks(edit self, marks: Marks, ink: fn(Str) -> Html) {
  for (from, until), path in marks.by_span { @show(ink(path), from, until) }
}
