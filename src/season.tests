import ./blame
import ./habits { Habits }
import ./keeper { rivals }
import ./weather { Conditions, Weather }

fn notes(page: Page) -> List<Text> {
  List.filled_by(page.verdicts.size, at => page.verdicts[at].note(page.night, at))
}

test "the opening nights' notes" {
  var season = Season.new(1, rivals)
  first = season.play_night()
  expect first.night.runs.map(run => run.kilos) == [555, 602, 573, 464]
  expect notes(first) == [
    "47 kg short. 938 L just lying there, wet. Taking Shirin's 1 mm layers.",
    "Won by 29 kg. Obviously.",
    "29 kg short. My wall hid 21% of the sky. Fine. Copying Shirin's 4 m wall.",
    "138 kg short. Morning melted 155 kg. Stealing Shirin's 4 m wall.",
  ]

  expect notes(season.play_night())[1]
    == "88 kg short. Beaten with MY 4 m wall! Warm ground leaked in 49 MJ. Borrowing Golnar's straw bed."
}

test "keepers who work alike tie, and change nothing" {
  twins = [rivals[1], Keeper { ..rivals[1], name: "Twin" }]
  var season = Season.new(1, twins)
  expect notes(season.play_night()).all(note => note == "Dead heat at 602 kg. Hm.")
  expect season.keepers == twins
}

// This reads the printed words, and compares them with what the keepers do on the next night.
test "a note names the real margin, and the one habit that really changes" (
  seed: Int,
  newcomer: Habits,
) {
  set_time_limit(120s)
  var season = Season.new(seed, [rivals[1], rivals[3], Keeper { name: "New", habits: newcomer }])
  for _ in 0..2 {
    page = season.play_night()
    runs = page.night.runs
    top = runs.map(run => run.kilos).max() else panic("no runs")
    winner = runs.first_where(run => run.kilos == top) else panic("no winner")
    for at, note in notes(page) {
      next = season.keepers[at].habits
      changed = Habit.all.filter(habit => next.differs(runs[at].keeper.habits, habit))
      if runs[at].kilos == top {
        expect changed.is_empty() and not note.contains("short")
      } else {
        expect changed.size == 1
        expect note.starts_with("{top - runs[at].kilos} kg short.")
        expect note.ends_with(" {winner.keeper.name}'s {next.describe(changed[0])}.")
      }
    }
  }
}

// All that a loser's note should say before the theft. `taken` is the winner's note of the last
// dawn.
fn lament(page: Page, at: Size, winner: Size, stolen: Habit, taken: Str) -> Text {
  (mine, theirs) = (page.night.runs[at], page.night.runs[winner])
  var words = "{theirs.kilos - mine.kilos} kg short."
  for habit in Habit.all {
    own = mine.keeper.habits.describe(habit)
    if taken.ends_with(" {mine.keeper.name}'s {own}.") { words.add(" Beaten with MY {own}!") }
  }

  complaint = blame.complaint(mine.keeper.habits, theirs.keeper.habits, stolen)
  if blame.excuse(mine, complaint) is some(excuse) { words.add(" {excuse.words()}") }
  words
}

// Whichever pool a keeper has, a season like this has wins, grudges and ties.
test "every printed line is about its own keeper, and only the heaviest are in parentheses" {
  turn = each(0..4)
  var season = Season.new(turn + 1, rivals[turn..] + rivals[..turn])
  var earlier: List<Text> = ["", "", "", ""], printed = ""
  for _ in 0..7 {
    page = season.play_night()
    lines = page.text().lines()
    expect lines.size == 9
    kilos = page.night.runs.map(run => run.kilos)
    [.., second, top] = kilos.sorted() else panic("no rivals")
    winner = kilos.find(top) else panic("no winner")
    for at, run in page.night.runs {
      (name, habits) = (run.keeper.name, run.keeper.habits)
      weight = if run.kilos == top { "({top} kg)" } else { "{run.kilos} kg " }
      described = Habit.all.map(habit => habits.describe(habit)).join(", ")
      expect lines[1 + 2 * at].trim() == "{weight} {name}: {described}"

      note = lines[2 + 2 * at].trim()
      next = season.keepers[at].habits
      if Habit.all.first_where(habit => next.differs(habits, habit)) is some(stolen) {
        opening = lament(page, at, winner, stolen, earlier[winner])
        closing = "{page.night.runs[winner].keeper.name}'s {next.describe(stolen)}."
        verb = ["Taking", "Borrowing", "Fine. Copying", "Stealing"][at]
        expect note == "{opening} {verb} {closing}"
      } else if top == second {
        expect note == "Dead heat at {top} kg. Hm."
      } else {
        expect note.starts_with("Won by {top - second} kg. ")
      }
    }

    earlier = notes(page)
    printed.add(page.text())
  }

  expect ["Won by", "Beaten with MY", "Dead heat"].all(words => printed.contains(words))
}

test "a night without ice has no parentheses, and no thefts" {
  mild = forecast(1, 2)
  warm = Weather { ..mild, steps: mild.steps.map(now => Conditions { ..now, air: 15.0 }) }
  night = Night.play(warm, rivals)
  page = Page { number: 2, night, verdicts: List.filled_by(4, at => judge(night, at, [])) }
  expect not page.text().contains("(") and page.text().count("Not a kilo, for anyone.") == 4
  for at, given in page.verdicts {
    expect given.next_habits(page.night, at) == rivals[at].habits
  }
}
