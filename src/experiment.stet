// Keepers who only copied would end up identical, so one who works like another tries a new idea.
import ./habits { Habit, Habits, Layer, Rest, Wall, are_alike }

// In the order in which a keeper goes round them.
pub table Idea  | habit: Habit | step: Int {
  lower_wall    | :wall        | -1
  thinner_layer | :layer       | -1
  shorter_rest  | :rest        | -60
  other_bed     | :bed         | 0
  taller_wall   | :wall        | 1
  thicker_layer | :layer       | 1
  longer_rest   | :rest        | 60
}

// `habits` are those that the keeper has with the idea in use.
pub data Experiment { idea: Idea, habits: Habits }

// A keeper at dawn, once the thefts are done.
pub data Contender { habits: Habits, has_won: Bool, stolen: Habit?, kept: Habit?, last_idea: Idea? }

// It changes the habit that it names and no other, and that isn't the one just stolen.
spec fn is_fair(made: Experiment, keeper: Contender) -> Bool {
  keeper.stolen != made.idea.habit and every habit: Habit {
    made.habits.differs(keeper.habits, habit) == (habit == made.idea.habit)
  }
}

spec fn spares_kept(keeper: Contender, tried: Experiment?) -> Bool {
  if tried is some(made) { keeper.kept != made.idea.habit or keeper.habits.layer == 15 }
}

spec fn habits_after(keeper: Contender, tried: Experiment?) -> Habits {
  tried?.habits else keeper.habits
}

// Whether the thefts left this keeper working like one whose turn is earlier.
spec fn has_cause(keepers: [Contender], at: Size) -> Bool {
  any other, twin in keepers {
    are_alike(twin.habits, keepers[at].habits)
      and if twin.has_won == keepers[at].has_won { other < at } else { twin.has_won }
  }
}

// What each keeper tries, if anything.
pub fn plan(keepers: [Contender]) -> List<Experiment?> {
  claim result.size == keepers.size
  claim every at, tried in result {
    if tried is some(made) { is_fair(made, keepers[at]) and has_cause(keepers, at) }
  }

  // Among four keepers, only a flooder can be driven to experiment with their kept habit.
  claim every at, tried in result { keepers.size > 4 or spares_kept(keepers[at], tried) }

  claim every a, first in keepers {
    every b, second in keepers {
      a == b or not are_alike(habits_after(first, result[a]), habits_after(second, result[b]))
    }
  }

  var in_use = keepers.map(keeper => keeper.habits)
  var experiments: List<Experiment?> = List.filled(keepers.size, none)
  for round in 0..2 {  // The winners have the first round.
    invariant is_in_step(keepers, experiments, in_use)

    for at, keeper in keepers {
      invariant is_settled(keepers, in_use, round, at)

      if keeper.has_won == (round == 0) and has_earlier_twin(keepers, in_use, at) {
        found = choose(keeper, in_use)

        // No other proof needs this step. It shows that four keepers never reach the panic below.
        prove keepers.size > 4 or found is not none
        chosen = found else panic("three rivals can't block every idea")
        in_use[at] = chosen.habits
        experiments[at] = chosen
      }
    }
  }

  experiments
}

// `in_use` has the experiments so far, and each of those is fair, had cause and is one of a kind.
spec fn is_in_step(keepers: [Contender], experiments: [Experiment?], in_use: [Habits]) -> Bool {
  experiments.size == keepers.size == in_use.size and every at, tried in experiments {
    in_use[at] == habits_after(keepers[at], tried)
      and if tried is some(made) {
        is_fair(made, keepers[at])
          and has_cause(keepers, at)
          and (keepers.size > 4 or spares_kept(keepers[at], tried))
          and every other, habits in in_use { other == at or not are_alike(habits, in_use[at]) }
      }
  }
}

// Nobody who has had a turn works like someone who had an earlier one.
spec fn is_settled(keepers: [Contender], in_use: [Habits], round: Int, next: Int) -> Bool {
  keepers.size == in_use.size and every at, keeper in keepers {
    own_round = if keeper.has_won { 0 } else { 1 }
    if own_round < round or (own_round == round and at < next) {
      every other, habits in in_use {
        not (goes_before(keepers, other, at) and are_alike(habits, in_use[at]))
      }
    }
  }
}

// The winners go from left to right, and then the others do.
fn goes_before(keepers: [Contender], a: Size, b: Size) -> Bool {
  if keepers[a].has_won == keepers[b].has_won { a < b } else { keepers[a].has_won }
}

fn has_earlier_twin(keepers: [Contender], in_use: [Habits], at: Size) -> Bool {
  require at < keepers.size == in_use.size

  claim result == any other, habits in in_use {
    goes_before(keepers, other, at) and are_alike(habits, in_use[at])
  }

  for other, habits in in_use {
    if goes_before(keepers, other, at) and habits.works_like(in_use[at]) { return true }
  }

  false
}

fn choose(keeper: Contender, in_use: [Habits]) -> Experiment? {
  claim if result is some(made) {
    is_fair(made, keeper) and every habits in in_use { not are_alike(habits, made.habits) }
  }

  // The keeper and their twin are two of four, and the other two can't block three ideas.
  claim if in_use.size <= 4 and in_use.count(habits => are_alike(habits, keeper.habits)) >= 2 {
    result is not none and spares_kept(keeper, result)
  }

  claim if result is some(made) and keeper.kept == made.idea.habit {
    every idea: Idea {
      is_blocked(idea, 1, keeper, in_use) and is_blocked(idea, 2, keeper, in_use)
    }
  }

  // No two keepers may work alike, so as a last resort the kept habit has to go.
  yielding = Contender { ..keeper, kept: none }
  first_free(keeper, in_use, 1)
    else first_free(keeper, in_use, 2)
    else first_free(yielding, in_use, 1)
    else first_free(yielding, in_use, 2)
}

spec fn is_blocked(idea: Idea, times: Int, keeper: Contender, in_use: [Habits]) -> Bool {
  if not (1 <= times <= 2) or keeper.stolen == idea.habit or keeper.kept == idea.habit {
    return true
  }

  habits = idea.tried_on(keeper.habits, times) else return true
  any other in in_use { are_alike(other, habits) }
}

// Goes round the ideas once, with each step taken this many times.
fn first_free(keeper: Contender, in_use: [Habits], times: Int) -> Experiment? {
  require 1 <= times <= 2

  claim if result is some(made) {
    is_fair(made, keeper) and every habits in in_use { not are_alike(habits, made.habits) }
  }

  claim if result is some(made) { keeper.kept != made.idea.habit }
  claim if result is none {
    every idea: Idea { is_blocked(idea, times, keeper, in_use) }
  }

  start = if keeper.last_idea is some(last) { Int(last) + 1 } else { 0 }
  for turn in 0..Idea.all.size {
    idea = Idea.all[(start + turn) % Idea.all.size]
    habits = idea.tried_on(keeper.habits, times) else continue
    is_spared = keeper.stolen == idea.habit or keeper.kept == idea.habit
    if not is_spared and not in_use.any(other => other.works_like(habits)) {
      return Experiment { idea, habits }
    }
  }

  none
}

// Returns none if the habit would leave its range.
fn Idea.tried_on(self, habits: Habits, times: Int) -> Habits? {
  step = @step * times
  match @habit {
    :layer => Habits { ..habits, layer: try Layer.of(habits.layer + step) }
    :rest => Habits { ..habits, rest: try Rest.of(habits.rest + step) }
    :wall => Habits { ..habits, wall: try Wall.of(habits.wall + step) }
    :bed => Habits { ..habits, bed: if habits.bed == :clay { :straw } else { :clay } }
  }
}

// As it's written on the card.
pub fn Experiment.words(self) -> Text { @habits.describe(@idea.habit) }
