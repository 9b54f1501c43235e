// The contest from night to night.
import ./habits { Habit, count_differences }
import ./keeper { Keeper }
import ./night { Night }
import ./verdict { Verdict, judge }
import ./weather { NightNumber, forecast }

// All that one page of the notebook records. There's a verdict for each run.
pub data Page { number: NightNumber, night: Night, verdicts: List<Verdict> }

pub type Season {
  seed: Int,
  pub readonly keepers: List<Keeper>,
  nights_played: Size = 0,
  last_verdicts: List<Verdict> = [],
}
  // A thief still has what they stole at the last dawn, and so does their victim.
  claim every at, given in @last_verdicts {
    if given is :lost(theft) { share(@keepers, at, theft.victim, theft.habit) }
  }

spec fn share(keepers: [Keeper], a: Int, b: Int, habit: Habit) -> Bool {
  0 <= a < keepers.size
    and 0 <= b < keepers.size
    and not keepers[a].habits.differs(keepers[b].habits, habit)
}

pub fn Season.new(seed: Int, take keepers: List<Keeper>) -> Season {
  claim result.seed == seed and result.keepers == old keepers
  claim result.nights_played == 0 and result.last_verdicts.is_empty()

  Season { seed, keepers }
}

pub fn Season.play_night(edit self) -> Page {
  claim result.number == @nights_played == old @nights_played + 1 and @seed == old @seed
  claim identical(result.night.weather, forecast(@seed, result.number))
  claim result.night.runs.size == (old @keepers).size == result.verdicts.size == @keepers.size
  claim every at, keeper in old @keepers { result.night.runs[at].keeper == keeper }
  claim every at, given in result.verdicts {
    verdict.is_true(given, result.night, at, old @last_verdicts)
  }

  claim @last_verdicts == result.verdicts

  // A theft that's noted is carried out, and nothing else about anyone changes.
  claim every at, given in result.verdicts { is_carried_out(given, old @keepers, at, @keepers[at]) }

  // Whatever the notes say, the heaviest change nothing, and everyone else changes one habit.
  claim every at, mine in result.night.runs {
    is_beaten = any other in result.night.runs { other.kilos > mine.kilos }
    count_differences(mine.keeper.habits, @keepers[at].habits) == if is_beaten { 1 } else { 0 }
  }

  // "Beaten with MY 4 m wall!" is said only by a keeper whose own wall is the same as the winner's.
  claim every at, given in result.verdicts {
    if given is :lost(theft) and theft.grudge is some(habit) {
      share(old @keepers, at, theft.victim, habit)
    }
  }

  number = @nights_played + 1
  night = Night.play(forecast(@seed, number), @keepers)
  verdicts = List.filled_by(night.runs.size, at => judge(night, at, @last_verdicts))
  @keepers = List.filled_by(night.runs.size, at => Keeper {
    name: night.runs[at].keeper.name,
    habits: verdicts[at].next_habits(night, at),
  })

  @nights_played = number
  @last_verdicts = verdicts
  Page { number, night, verdicts }
}

spec fn is_carried_out(given: Verdict, before: [Keeper], at: Size, after: Keeper) -> Bool {
  :lost(theft) = given else return after == before[at]
  after.name == before[at].name
    and not after.habits.differs(before[theft.victim].habits, theft.habit)
    and every kept: Habit {
      kept == theft.habit or not after.habits.differs(before[at].habits, kept)
    }
}

// The page as it's printed in a terminal, with the winner's harvest in parentheses.
pub fn Page.text(self) -> Text {
  var text = "Night {@number}: {@night.weather.kind.title}\n"
  for at, run in @night.runs {
    weight = if @night.has_won(at) { "({run.kilos} kg)" } else { "{run.kilos} kg " }
    habits = Habit.all.map(habit => run.keeper.habits.describe(habit)).join(", ")
    text.add("{weight.pad_start(10)} {run.keeper.name}: {habits}\n")
    text.add("             {@verdicts[at].note(@night, at)}\n")
  }

  text
}
