// These tests read whole frames, as they're saved.
import /src/habits { Habit }
import /src/keeper { rivals }
import /src/season { Season }
import ./layout { pool_corner, pool_size }
import ./reading

fn page_of(night: Int) -> Page {
  var season = Season.new(1, rivals)
  for _ in 1..night { _ = season.play_night() }
  season.play_night()
}

test "an entry of the log appears just when the page's clock reaches its time" {
  page = page_of(each(1, 2, 4))
  film = shoot(page)
  entries = diary.entries(page.night)
  expect entries.size >= 4
  for frame in entries.flat_map(entry => [entry.step - 1, entry.step][..]) + [0, reel.frames - 1] {
    words = reading.words(still(film, frame))
    due = entries.filter(entry => entry.step <= frame).map(entry => entry.words(page.night))
    expect reading.text_in(words, point(margin_left, 70.0), 320.0, 330.0) == due.join(" ")

    for entry in entries.filter(each => each.step == frame) {
      time = reading.text_in(words, point(980.0, 30.0), 140.0, 40.0)
      air = reading.text_in(words, point(790.0, 30.0), 190.0, 40.0).trim_prefix("air ")
      said = entry.words(page.night)
      expect said.starts_with("{time} ")
      expect said.ends_with(" Air {air}.") == entry.milestone.mentions_air
    }
  }
}

test "the heading and the cards show that night's keepers, and their ice so far" {
  number = each(1, 2, 4)
  page = page_of(number)
  film = shoot(page)
  for frame in [0, 40, 90, 120, weighing] {
    words = reading.words(still(film, frame))
    weather = page.night.weather
    expect reading.text_in(words, point(0.0, 30.0), margin_left, 40.0)
      == "Night {number}: {weather.kind.title} air {degrees(weather.after(frame).air)} {clock.time_after(frame)}"

    for lane, run in page.night.runs {
      kilos = run.history[frame].cells.sum(cell => cell.ice) / 1000
      habits = Habit.all.map(habit => run.keeper.habits.describe(habit)).join(" ")
      expect reading.text_in(words, point(pool_corner(lane).x, 660.0), pool_size, 120.0)
        == "{run.keeper.name} {kilos} kg {habits}"
    }
  }
}
