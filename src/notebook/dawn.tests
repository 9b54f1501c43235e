import /src/keeper { rivals }
import /src/season { Season }

test "the last frame has each weight and note, and circles only the heaviest" {
  var season = Season.new(each(1, 2), rivals)
  for _ in 0..7 {  // Long enough to reach a dead heat.
    page = season.play_night()
    var film = Reel.new()
    draw(edit film, page)
    expect film.still(weighing).text() == ""

    last = film.still(reel.frames - 1).text()
    for lane, run in page.night.runs {
      is_heaviest = page.night.runs.all(other => other.kilos <= run.kilos)
      expect last.contains("winner of pool {lane + 1}") == is_heaviest
      expect last.contains(scale(lane, run.kilos).text()) and last.contains("'{run.kilos} kg'")
      note: Html = "<g aria-label='{page.verdicts[lane].note(page.night, lane)}'/>"
      expect last.contains(note.text())
    }
  }
}
