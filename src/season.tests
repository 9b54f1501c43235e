// These tests play seasons, and read their notes and their printout.
import ./blame
import ./habits { Habits }
import ./keeper { lineup_with, rivals }
import ./printout
import ./samples { night_too_warm_for_ice }

fn notes(page: Page) -> List<Text> {
  List.filled_by(page.verdicts.size, at => margin_note.words(page, at))
}

// A note without any experiment, and the habits that a keeper changed without one.
fn before_experiment(note: Str, had: Habits, has: Habits) -> (Text, List<Habit>) {
  var changed = Habit.all.filter(habit => has.differs(had, habit))
  (opening, ending) = note.cut_text(" Experiment: ")
  if ending is some(words) {
    tried = changed.find_where(habit => words == "{has.describe(habit)}.") else panic("not in use")
    _ = changed.remove(tried)
  }

  (opening, changed)
}

test "the opening nights' notes" {
  var season = Season.new(1, rivals)
  first = season.play_night()
  expect first.night.runs.map(run => run.kilos) == [555, 602, 573, 464]
  expect notes(first) == [
    "47 kg short. 938 L just lying there, wet. Taking Shirin's 1 mm layers.",
    "Won by 29 kg. Obviously.",
    "29 kg short. My wall hid 21% of the sky. Fine. Copying Shirin's 4 m wall.",
    "138 kg short. Morning melted 155 kg. Stealing Shirin's 4 m wall.",
  ]

  expect notes(season.play_night())[1]
    == "88 kg short. Beaten with MY 4 m wall! Warm ground leaked in 49 MJ. Borrowing Golnar's straw bed."
}

test "keepers who work alike tie, and then the one on the right experiments" {
  twins = [rivals[1], Keeper { ..rivals[1], name: "Twin" }]
  var season = Season.new(1, twins)
  expect notes(season.play_night())
    == ["Dead heat at 602 kg. Hm.", "Dead heat at 602 kg. Hm. Experiment: 3 m wall."]
  expect season.keepers
    == [twins[0], Keeper { ..twins[1], habits: Habits { ..twins[1].habits, wall: 3 } }]
}

// This reads the printed words, and compares them with what the keepers do on the next night.
test "a note names the real margin, and just the habits that really change" (
  seed: Int,
  newcomer: Habits,
) {
  set_time_limit(120s)
  var season = Season.new(seed, [rivals[1], rivals[3], Keeper { name: "New", habits: newcomer }])
  for _ in 0..2 {
    page = season.play_night()
    runs = page.night.runs
    top = runs.map(run => run.kilos).max() else panic("no runs")
    winner = runs.first_where(run => run.kilos == top) else panic("no winner")
    for at, whole in notes(page) {
      next = season.keepers[at].habits
      (note, changed) = before_experiment(whole, runs[at].keeper.habits, next)
      if runs[at].kilos == top {
        expect changed.is_empty() and not note.contains("short")
      } else {
        expect changed.size == 1
        expect note.starts_with("{top - runs[at].kilos} kg short.")
        expect note.ends_with(" {winner.keeper.name}'s {next.describe(changed[0])}.")
      }
    }
  }
}

// All that a loser's note should say before the theft. `taken` is the winner's note of the last
// dawn.
fn lament(page: Page, at: Size, winner: Size, stolen: Habit, taken: Str) -> Text {
  (mine, theirs) = (page.night.runs[at], page.night.runs[winner])
  var words = "{theirs.kilos - mine.kilos} kg short."
  for habit in Habit.all {
    own = mine.keeper.habits.describe(habit)
    if taken.contains(" {mine.keeper.name}'s {own}.") { words.add(" Beaten with MY {own}!") }
  }

  complaint = blame.complaint(mine.keeper.habits, theirs.keeper.habits, stolen)
  if blame.excuse(mine, complaint) is some(excuse) { words.add(" {excuse.words()}") }
  words
}

// Whichever pool a keeper has, a season like this has wins, grudges and experiments. A twin of the
// first night's winner makes a tie.
test "every printed line is about its own keeper, and only the heaviest are in parentheses" {
  turn = each(0..4)
  has_twin = each(false, true)
  keepers = if has_twin { lineup_with(Keeper { ..rivals[1], name: "Twin" }) } else { rivals }
  var season = Season.new(turn + 1, keepers[turn..] + keepers[..turn])
  var earlier: List<Text> = ["", "", "", ""], printed = ""
  for _ in 0..7 {
    page = season.play_night()
    lines = printout.of_night(page).lines()
    expect lines.size == 9
    kilos = page.night.runs.map(run => run.kilos)
    [.., second, top] = kilos.sorted() else panic("no rivals")
    winner = kilos.find(top) else panic("no winner")
    for at, run in page.night.runs {
      (name, habits) = (run.keeper.name, run.keeper.habits)
      weight = if run.kilos == top { "({top} kg)" } else { "{run.kilos} kg " }
      described = Habit.all.map(habit => habits.describe(habit)).join(", ")
      expect lines[1 + 2 * at].trim() == "{weight} {name}: {described}"

      next = season.keepers[at].habits
      (note, changed) = before_experiment(lines[2 + 2 * at].trim(), habits, next)
      if changed.first() is some(stolen) {
        opening = lament(page, at, winner, stolen, earlier[winner])
        closing = "{page.night.runs[winner].keeper.name}'s {next.describe(stolen)}."
        verb = ["Taking", "Borrowing", "Fine. Copying", "Stealing"][at]
        expect note == "{opening} {verb} {closing}"
      } else if top == second {
        expect note == "Dead heat at {top} kg. Hm."
      } else {
        expect note.starts_with("Won by {top - second} kg. ")
      }
    }

    earlier = notes(page)
    printed.add(printout.of_night(page))
  }

  expect ["Won by", "Beaten with MY", "Experiment"].all(words => printed.contains(words))
  expect not has_twin or printed.contains("Dead heat")
}

test "a night without ice has no parentheses, and no thefts" {
  night = night_too_warm_for_ice()
  verdicts = List.filled_by(4, at => judge(night, at, []))
  page = Page {
    number: 2,
    night,
    verdicts,
    experiments: List.filled(4, none),
    totals_at_dusk: [0, 0, 0, 0],
  }

  expect not printout.of_night(page).contains("(")
    and printout.of_night(page).count("Not a kilo, for anyone.") == 4
  for at, given in page.verdicts {
    expect given.next_habits(page.night, at) == rivals[at].habits
  }
}

test "over a long season, no two keepers start a later night working alike" {
  entrant = Keeper { name: "Ada", habits: Habits { ..rivals[each(0, 1)].habits, rest: 0 } }
  var season = Season.new(each(1, 6), lineup_with(entrant))
  for _ in 0..25 {
    _ = season.play_night()

    // Alike keepers would pour the same, behind the same wall and on the same bed.
    ways = season.keepers.map(keeper => {
      habits = keeper.habits
      (habits.wall, habits.bed, List.filled_by(400, step => habits.pour_at(step)))
    })

    expect ways.all(way => ways.count(other => other == way) == 1)
  }
}

test "a twin who keeps their wall tries something else, and goes on keeping it" {
  twin = Keeper { ..rivals[1], name: "Twin", kept: :wall }
  var season = Season.new(1, [rivals[1], twin])
  expect margin_note.words(season.play_night(), 1)
    == "Dead heat at 602 kg. Hm. Experiment: straw bed."
  expect season.keepers[1] == Keeper { ..twin, habits: Habits { ..twin.habits, bed: :straw } }
}

test "a loser passes over the kept habit, says so, and steals the next with its own excuse" {
  var season = Season.new(1, lineup_with(Keeper { ..rivals[2], kept: :wall }))
  expect margin_note.words(season.play_night(), 2)
    == "29 kg short. Keeping my 6 m wall. 923 L just lying there, wet. Fine. Copying Shirin's 1 mm layers."
  expect season.keepers[2].habits == Habits { ..rivals[2].habits, layer: 1 }
}

test "a kept habit that wasn't blamed goes unmentioned" {
  var season = Season.new(1, lineup_with(Keeper { ..rivals[2], kept: each(:layer, :rest, :bed) }))
  expect printout.of_night(season.play_night())
    == printout.of_night(Season.new(1, rivals).play_night())
}

test "a loser whose kept habit is all that differs still copies it, and doesn't say it's kept" {
  ada = Keeper { name: "Ada", habits: Habits { ..rivals[1].habits, wall: 6 }, kept: :wall }
  var season = Season.new(1, lineup_with(ada))
  expect margin_note.words(season.play_night(), 3)
    == "39 kg short. My wall hid 21% of the sky. Can't keep my 6 m wall. Stealing Shirin's 4 m wall. Experiment: straw bed."
  expect season.keepers[3] == Keeper { ..ada, habits: Habits { ..rivals[1].habits, bed: :straw } }
}

test "a note doesn't say that a habit is kept if that dawn's experiment has to change it" {
  flood = Habits { layer: 15, rest: 0, wall: 0, bed: :clay }
  ada = Keeper { name: "Ada", habits: Habits { ..flood, wall: 3 }, kept: :layer }
  twin = Keeper { name: "Twin", habits: flood }
  blocker = Keeper { name: "Blocker", habits: Habits { ..flood, bed: :straw } }
  opening = "Morning melted 48 kg. Fine. Copying Shirin's 4 m wall."
  expect margin_note.words(Season.new(6, [rivals[1], twin, ada]).play_night(), 2)
    == "16 kg short. Keeping my 15 mm flood. {opening} Experiment: straw bed."
  expect margin_note.words(Season.new(6, [rivals[1], twin, ada, blocker]).play_night(), 2)
    == "16 kg short. {opening} Can't keep my 15 mm flood. Experiment: 14 mm layers."
}

// This reads the printed words, and compares them with the same first night without a kept habit.
test "keeping a habit changes no harvest, and is noted just where it stops a theft" (
  seed: Int,
  habits: Habits,
  kept: Habit,
) {
  set_time_limit(120s)
  var plain = Season.new(seed, [rivals[1], Keeper { name: "Ada", habits }])
  var season = Season.new(seed, [rivals[1], Keeper { name: "Ada", habits, kept }])
  (usual, page) = (plain.play_night(), season.play_night())
  expect page.night.runs.map(run => run.kilos) == usual.night.runs.map(run => run.kilos)
  expect margin_note.words(page, 0) == margin_note.words(usual, 0)

  would_steal = margin_note.words(usual, 1).contains("Shirin's {rivals[1].habits.describe(kept)}.")
  has_choice = habits.copying(rivals[1].habits, kept) != rivals[1].habits
  expect margin_note.words(page, 1).contains("Keeping my {habits.describe(kept)}.")
    == (would_steal and has_choice)
  expect season.keepers[1].habits.differs(habits, kept) == (would_steal and not has_choice)
}

// Reads each note of a season, and compares it with what the keeper does on the next night. Returns
// how often a kept habit was lost.
fn check_losses(seed: Int, entrant: Keeper, nights: Int) -> Int {
  var season = Season.new(seed, lineup_with(entrant)), losses = 0
  for _ in 0..nights {
    page = season.play_night()
    for at, note in notes(page) {
      (keeper, next) = (page.night.runs[at].keeper, season.keepers[at].habits)
      if keeper.kept is some(kept) and next.differs(keeper.habits, kept) {
        expect note.count("Can't keep my") == 1 and not note.contains("Keeping my")
        rest = note.cut_text(" Can't keep my {keeper.habits.describe(kept)}. ").1
          else panic("wrong habit")
        expect rest.trim_prefix("Fine. ").cut('.').0.ends_with(" {next.describe(kept)}")
        losses += 1
      } else {
        expect not note.contains("Can't keep")
      }
    }
  }

  losses
}

test "a note says that a habit can't be kept just when it goes, and then what replaces it" (
  seed: Int,
  habits: Habits,
  kept: Habit,
) {
  set_time_limit(120s)
  _ = check_losses(seed, Keeper { name: "Ada", habits, kept }, 15)
}

test "whichever habit is kept, a long season takes it, and the note says so each time" {
  ada = Keeper {
    name: "Ada",
    habits: Habits { layer: 3, rest: 60, wall: 6, bed: :clay },
    kept: each(Habit.all),
  }

  expect check_losses(1, ada, 25) > 0
}
