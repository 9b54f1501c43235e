fn digit(value: u8) -> Html { "<i>{Int(value % 3)}</i>" }

test "an animation's stills are what was drawn" (values: [u8; 12]) {
  var reel = Reel.new()
  reel.animate(1, 13, frame => digit(values[frame - 1]))
  for at, value in values { expect reel.still(at + 1).text() == digit(value).text() }
  expect reel.still(0).text() == "" and reel.still(13).text() == ""
}

test "a mark shows in just the frames that it should" (shown: [Bool; 8]) {
  var marks = Marks.new(), reel = Reel.new()
  marks.add("x", 7, frame => shown[frame])
  reel.show_marks(marks, path => "{path}")
  for frame in 0..night_frames {
    expect reel.still(frame).text() == if shown[min(frame, 7)] { "x" } else { "" }
  }
}

test "a later page plays after the earlier ones" {
  var reel = Reel.new()
  reel.animate(1, 3, _ => digit(1))
  expect reel.playing(540) == """
    <g>
    <set attributeName='class' to='reached0' begin='film.begin+54000ms' dur='100ms'/>
    <set attributeName='class' to='reached0 reached1' begin='film.begin+54100ms' dur='100ms'/>
    <set attributeName='class' to='reached0 reached1 reached2' begin='film.begin+54200ms' dur='100ms'/>
    <g display='none' class='from1 until3'><i>1</i></g>
    </g>

    """
}

// A browser visits every timer in the film for each picture that it shows. A timer is whatever has
// a `begin`.
test "however much is drawn on a page, it needs no more timers than it has frames" (
  spans: List<(u8, u8)>,
) {
  var reel = Reel.new()
  for (from, until) in spans { reel.animate(from, until, frame => digit(u8(frame))) }
  expect reel.playing(0).count(" begin=") <= night_frames
}
