// The season as it's printed in a terminal.
import ./habits { Habit }
import ./margin_note
import ./page { Page }
import ./standings { Tally, rank }

pub fn of_night(page: Page) -> Text {
  var text = "Night {page.number}: {page.night.weather.kind.title}\n"
  for at, run in page.night.runs {
    weight = printed_weight(run.kilos, page.night.has_won(at))
    habits = Habit.all.map(habit => run.keeper.habits.describe(habit)).join(", ")
    text.add("{weight} {run.keeper.name}: {habits}\n")
    text.add("             {margin_note.words(page, at)}\n")
  }

  text
}

pub fn of_result(tallies: [Tally]) -> Text {
  var text = "The season\n"
  for standing in rank(tallies) {
    tally = tallies[standing.lane]
    weight = printed_weight(standing.total, standing.is_champion)
    text.add("{weight} {tally.name}: {tally.wins_in_words()}\n")
  }

  text
}

// Parentheses stand for the red circle.
fn printed_weight(kilos: Int, is_circled: Bool) -> Text {
  weight = if is_circled { "({kilos} kg)" } else { "{kilos} kg " }
  weight.pad_start(10)
}
