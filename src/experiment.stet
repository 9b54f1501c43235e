// Keepers who only copied would end up identical, so one who works like another tries a new idea.
import ./habits { Habit, Habits, Layer, Rest, Wall }

// In the order in which a keeper goes round them.
pub table Idea  | habit: Habit | step: Int {
  lower_wall    | :wall        | -1
  thinner_layer | :layer       | -1
  shorter_rest  | :rest        | -60
  other_bed     | :bed         | 0
  taller_wall   | :wall        | 1
  thicker_layer | :layer       | 1
  longer_rest   | :rest        | 60
}

// `habits` are those that the keeper has with the idea in use.
pub data Experiment { idea: Idea, habits: Habits }

// A keeper at dawn, once the thefts are done.
pub data Contender { habits: Habits, has_won: Bool, stolen: Habit?, last_idea: Idea? }

// What each keeper tries, if anything.
pub fn plan(keepers: [Contender]) -> List<Experiment?> {
  var in_use = keepers.map(keeper => keeper.habits)
  var experiments: List<Experiment?> = List.filled(keepers.size, none)
  for is_winners_turn in [true, false] {
    for at, keeper in keepers {
      if keeper.has_won == is_winners_turn and has_earlier_twin(keepers, in_use, at) {
        chosen = choose(keeper, in_use) else panic("three rivals can't block every idea")
        in_use[at] = chosen.habits
        experiments[at] = chosen
      }
    }
  }

  experiments
}

// The winners go from left to right, and then the others do.
fn goes_before(keepers: [Contender], a: Size, b: Size) -> Bool {
  if keepers[a].has_won == keepers[b].has_won { a < b } else { keepers[a].has_won }
}

fn has_earlier_twin(keepers: [Contender], in_use: [Habits], at: Size) -> Bool {
  for other, habits in in_use {
    if goes_before(keepers, other, at) and habits.works_like(in_use[at]) { return true }
  }

  false
}

fn choose(keeper: Contender, in_use: [Habits]) -> Experiment? {
  first_free(keeper, in_use, 1) else first_free(keeper, in_use, 2)
}

// Goes round the ideas once, with each step taken this many times.
fn first_free(keeper: Contender, in_use: [Habits], times: Int) -> Experiment? {
  start = if keeper.last_idea is some(last) { Int(last) + 1 } else { 0 }
  for turn in 0..Idea.all.size {
    idea = Idea.all[(start + turn) % Idea.all.size]
    habits = idea.tried_on(keeper.habits, times) else continue
    if keeper.stolen != idea.habit and not in_use.any(other => other.works_like(habits)) {
      return Experiment { idea, habits }
    }
  }

  none
}

// Returns none if the habit would leave its range.
fn Idea.tried_on(self, habits: Habits, times: Int) -> Habits? {
  step = @step * times
  match @habit {
    :layer => Habits { ..habits, layer: try Layer.of(habits.layer + step) }
    :rest => Habits { ..habits, rest: try Rest.of(habits.rest + step) }
    :wall => Habits { ..habits, wall: try Wall.of(habits.wall + step) }
    :bed => Habits { ..habits, bed: if habits.bed == :clay { :straw } else { :clay } }
  }
}

// As it's written on the card.
pub fn Experiment.words(self) -> Text { @habits.describe(@idea.habit) }
