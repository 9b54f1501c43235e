// The contest from night to night.
import ./experiment { Contender, Experiment, Idea }
import ./habits { Habit, are_alike, count_differences }
import ./keeper { Keeper }
import ./margin_note
import ./night { Night }
import ./page { Page }
import ./standings { Harvest, Tally }
import ./verdict { Verdict, judge }
import ./weather { NightNumber, forecast }

pub type Season {
  seed: Int,
  pub readonly keepers: List<Keeper>,
  pub readonly tallies: List<Tally>,
  nights_played: Size = 0,
  last_verdicts: List<Verdict> = [],
  last_ideas: List<Idea?>,  // The idea that each keeper last used, however long ago.
}
  claim @keepers.size == @tallies.size == @last_ideas.size

  // From the second night on, no two keepers work alike.
  claim if @nights_played > 0 {
    every a, first in @keepers {
      every b, second in @keepers { a == b or not are_alike(first.habits, second.habits) }
    }
  }

  // A thief still has what they stole at the last dawn, and so does their victim.
  claim every at, given in @last_verdicts {
    if given is :lost(theft) { share(@keepers, at, theft.victim, theft.habit) }
  }

spec fn share(keepers: [Keeper], a: Int, b: Int, habit: Habit) -> Bool {
  0 <= a < keepers.size
    and 0 <= b < keepers.size
    and not keepers[a].habits.differs(keepers[b].habits, habit)
}

pub fn Season.new(seed: Int, take keepers: List<Keeper>) -> Season {
  claim result.seed == seed and result.keepers == old keepers
  claim result.nights_played == 0 and result.last_verdicts.is_empty()
  claim every at, tally in result.tallies {
    tally.name == result.keepers[at].name and tally.harvests.is_empty()
  }

  tallies = keepers.map(keeper => Tally { name: keeper.name })
  Season { seed, tallies, last_ideas: List.filled(keepers.size, none), keepers }
}

pub fn Season.play_night(edit self) -> Page {
  claim result.number == @nights_played == old @nights_played + 1 and @seed == old @seed
  claim identical(result.night.weather, forecast(@seed, result.number))
  claim result.night.runs.size == (old @keepers).size == result.verdicts.size == @keepers.size
  claim every at, keeper in old @keepers { result.night.runs[at].keeper == keeper }
  claim every at, given in result.verdicts {
    verdict.is_true(given, result.night, at, old @last_verdicts)
  }

  claim @last_verdicts == result.verdicts

  // Each theft and experiment that's noted is carried out, and nothing else about anyone changes.
  claim result.experiments.size == @keepers.size
  claim every at, given in result.verdicts {
    is_carried_out(given, result.experiments[at], old @keepers, at, @keepers[at])
  }

  // Whatever the notes say, being beaten changes one habit, and an experiment changes another.
  claim every at, mine in result.night.runs {
    is_beaten = any other in result.night.runs { other.kilos > mine.kilos }
    count_differences(mine.keeper.habits, @keepers[at].habits)
      == (if is_beaten { 1 } else { 0 }) + (if result.experiments[at] is none { 0 } else { 1 })
  }

  // The leftmost winner changes nothing.
  claim if result.night.leftmost_winner() is some(at) { @keepers[at] == (old @keepers)[at] }

  // "Beaten with MY 4 m wall!" is said only by a keeper whose own wall is the same as the winner's.
  claim every at, given in result.verdicts {
    if given is :lost(theft) and theft.grudge is some(habit) {
      share(old @keepers, at, theft.victim, habit)
    }
  }

  // "Can't keep my 6 m wall." is said just when the kept habit goes, and "Keeping my 6 m wall."
  // only when it stays.
  claim every at, mine in old @keepers {
    is_lost = mine.kept is some(habit) and @keepers[at].habits.differs(mine.habits, habit)
    match margin_note.kept_remark(result, at) {
      some(:cant_keep(habit)) => mine.kept == habit and is_lost
      some(:keeping(habit)) => mine.kept == habit and not is_lost
      none => not is_lost
    }
  }

  // One of four keepers loses their kept habit only if it's all that differed from the winner's, or
  // to an experiment that they make while flooding.
  claim every at, mine in old @keepers {
    if @keepers.size <= 4
        and mine.kept is some(habit)
        and @keepers[at].habits.differs(mine.habits, habit) {
      if result.verdicts[at] is :lost(theft) and theft.habit == habit {
        count_differences(mine.habits, (old @keepers)[theft.victim].habits) == 1
      } else {
        result.verdicts[at].next_habits(result.night, at).layer == 15
      }
    }
  }

  claim result.totals_at_dusk == (old @tallies).map(tally => tally.total())

  // Each tally gains what its keeper's scales showed, and a win if that was circled.
  claim every at, tally in @tallies {
    earlier = (old @tallies)[at]
    tonight = Harvest { kilos: result.night.runs[at].kilos, has_won: result.night.has_won(at) }
    tally.name == earlier.name and tally.harvests == earlier.harvests + [tonight]
  }

  number = @nights_played + 1
  night = Night.play(forecast(@seed, number), @keepers)
  verdicts = List.filled_by(night.runs.size, at => judge(night, at, @last_verdicts))
  contenders = List.filled_by(night.runs.size, at => Contender {
    habits: verdicts[at].next_habits(night, at),
    has_won: night.has_won(at),
    stolen: if verdicts[at] is :lost(theft) { theft.habit } else { none },
    kept: night.runs[at].keeper.kept,
    last_idea: @last_ideas[at],
  })

  experiments = experiment.plan(contenders)
  @keepers = List.filled_by(night.runs.size, at => Keeper {
    ..night.runs[at].keeper,
    habits: experiments[at]?.habits else contenders[at].habits,
  })

  @last_ideas =
    List.filled_by(night.runs.size, at => experiments[at]?.idea else contenders[at].last_idea)
  totals_at_dusk = @tallies.map(tally => tally.total())
  for at, run in night.runs {
    @tallies[at].harvests.push(Harvest { kilos: run.kilos, has_won: night.has_won(at) })
  }

  @nights_played = number
  @last_verdicts = verdicts
  Page { number, night, verdicts, experiments, totals_at_dusk }
}

spec fn is_carried_out(
  given: Verdict,
  tried: Experiment?,
  before: [Keeper],
  at: Size,
  after: Keeper,
) -> Bool {
  after.name == before[at].name
    and after.kept == before[at].kept
    and every habit: Habit {
      is_stolen = given is :lost(theft) and theft.habit == habit
      is_tried = tried is some(made) and made.idea.habit == habit
      after.habits.differs(before[at].habits, habit) == (is_stolen or is_tried)
    }
    and (if given is :lost(theft) {
      not after.habits.differs(before[theft.victim].habits, theft.habit)
    })
    and if tried is some(made) { after.habits == made.habits }
}
