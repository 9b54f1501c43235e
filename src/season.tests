import ./habits { Habits }
import ./keeper { rivals }

fn notes(page: Page) -> List<Text> {
  List.filled_by(page.verdicts.size, at => page.verdicts[at].note(page.night, at))
}

test "the opening nights' notes" {
  var season = Season.new(1, rivals)
  first = season.play_night()
  expect first.night.runs.map(run => run.kilos) == [555, 602, 573, 464]
  expect notes(first) == [
    "47 kg short. 938 L just lying there, wet. Taking Shirin's 1 mm layers.",
    "Won by 29 kg. Obviously.",
    "29 kg short. My wall hid 21% of the sky. Fine. Copying Shirin's 4 m wall.",
    "138 kg short. Morning melted 155 kg. Stealing Shirin's 4 m wall.",
  ]

  expect notes(season.play_night())[1]
    == "88 kg short. Beaten with MY 4 m wall! Warm ground leaked in 49 MJ. Borrowing Golnar's straw bed."
}

test "keepers who work alike tie, and change nothing" {
  twins = [rivals[1], Keeper { ..rivals[1], name: "Twin" }]
  var season = Season.new(1, twins)
  expect notes(season.play_night()).all(note => note == "Dead heat at 602 kg. Hm.")
  expect season.keepers == twins
}

// This reads the printed words, and compares them with what the keepers do on the next night.
test "a note names the real margin, and the one habit that really changes" (
  seed: Int,
  newcomer: Habits,
) {
  set_time_limit(120s)
  var season = Season.new(seed, [rivals[1], rivals[3], Keeper { name: "New", habits: newcomer }])
  for _ in 0..2 {
    page = season.play_night()
    runs = page.night.runs
    top = runs.map(run => run.kilos).max() else panic("no runs")
    winner = runs.first_where(run => run.kilos == top) else panic("no winner")
    for at, note in notes(page) {
      next = season.keepers[at].habits
      changed = Habit.all.filter(habit => next.differs(runs[at].keeper.habits, habit))
      if runs[at].kilos == top {
        expect changed.is_empty() and not note.contains("short")
      } else {
        expect changed.size == 1
        expect note.starts_with("{top - runs[at].kilos} kg short.")
        expect note.ends_with(" {winner.keeper.name}'s {next.describe(changed[0])}.")
      }
    }
  }
}
