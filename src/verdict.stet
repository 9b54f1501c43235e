// What the weighing means for each keeper. These are the facts behind their note.
import ./blame { Excuse }
import ./habits { Habit, Habits, count_differences }
import ./night { Night }

pub type Verdict = won(lead: Int) | tied | no_ice | lost(Theft)

pub data Theft {
  victim: Size,
  habit: Habit,
  kilos_short: Int,
  excuse: Excuse?,
  grudge: Habit?,       // What tonight's winner stole from this keeper at the last dawn.
  passed_over: Habit?,  // The kept habit, if they'd otherwise have stolen the winner's.
}

// Whether a verdict on keeper `at` says only what happened. `earlier` is the last dawn's verdicts.
pub spec fn is_true(verdict: Verdict, night: Night, at: Size, earlier: [Verdict]) -> Bool {
  mine = night.runs[at]
  match verdict {
    :no_ice => every run in night.runs { run.kilos == 0 }
    :won(lead) => lead > 0
      and (every other, run in night.runs { other == at or run.kilos + lead <= mine.kilos })
      and (lead == mine.kilos or any run in night.runs { run.kilos + lead == mine.kilos })
    :tied => mine.kilos > 0
      and (every run in night.runs { run.kilos <= mine.kilos })
      and any other, run in night.runs { other != at and run.kilos == mine.kilos }
    :lost(theft) => is_true_theft(theft, night, at, earlier)
  }
}

spec fn is_true_theft(theft: Theft, night: Night, at: Size, earlier: [Verdict]) -> Bool {
  if theft.victim >= night.runs.size { return false }
  mine = night.runs[at]
  theirs = night.runs[theft.victim]
  (every run in night.runs { run.kilos <= theirs.kilos })
    and (every left in 0..theft.victim { night.runs[left].kilos < theirs.kilos })
    and theft.kilos_short > 0
    and theft.kilos_short == theirs.kilos - mine.kilos
    and mine.keeper.habits.differs(theirs.keeper.habits, theft.habit)
    and (if theft.excuse is some(excuse) { blame.is_true(excuse, mine) } else { true })
    and (mine.keeper.kept != theft.habit
      or count_differences(mine.keeper.habits, theirs.keeper.habits) == 1)
    and (if theft.passed_over is some(habit) {
      mine.keeper.kept == habit
        and theft.habit != habit
        and mine.keeper.habits.differs(theirs.keeper.habits, habit)
    })
    and if theft.grudge is some(habit) {
      theft.victim < earlier.size
        and earlier[theft.victim] is :lost(first)
        and first.victim == at
        and first.habit == habit
    } else {
      true
    }
}

pub fn judge(night: Night, at: Size, earlier: [Verdict]) -> Verdict {
  require at < night.runs.size

  claim is_true(result, night, at, earlier)

  victim = night.leftmost_winner() else return :no_ice
  mine = night.runs[at]
  theirs = night.runs[victim]
  if night.has_won(at) {
    lead = mine.kilos - best_rival(night, at)
    return if lead > 0 { :won(lead) } else { :tied }
  }

  blamed = blame.suspect(mine, theirs) else panic("the same habits make the same harvest")

  // Every loser copies a habit, so the kept one has to go if it's all that differs.
  instead = if mine.keeper.kept == blamed {
    blame.suspect(mine, theirs, except: blamed)
  } else {
    none
  }

  habit = instead else blamed
  :lost(Theft {
    victim,
    habit,
    kilos_short: theirs.kilos - mine.kilos,
    excuse: blame.excuse(mine, blame.complaint(mine.keeper.habits, theirs.keeper.habits, habit)),
    grudge: if earlier.get(victim) is some(:lost(first)) and first.victim == at {
      first.habit
    } else {
      none
    },
    passed_over: if instead is none { none } else { blamed },
  })
}

fn best_rival(night: Night, at: Size) -> Size {
  claim every other, run in night.runs { other == at or run.kilos <= result }
  claim result == 0 or any other, run in night.runs { other != at and run.kilos == result }

  var best: Size = 0
  for other, run in night.runs {
    if other != at { best = max(best, run.kilos) }
  }

  best
}

// The habits that keeper `at` has after any theft.
pub fn Verdict.next_habits(self, night: Night, at: Size) -> Habits {
  mine = night.runs[at].keeper.habits
  if self is :lost(theft) {
    mine.copying(night.runs[theft.victim].keeper.habits, theft.habit)
  } else {
    mine
  }
}
