// The contest from night to night.
import ./experiment { Contender, Idea }
import ./habits { Habit, are_alike, count_differences }
import ./keeper { Keeper }
import ./margin_note { KeptRemark }
import ./night { Night }
import ./page { Page }
import ./standings { Harvest, Tally }
import ./verdict { Verdict, judge }
import ./weather { forecast }

pub type Season {
  seed: Int,
  pub readonly keepers: List<Keeper>,
  pub readonly tallies: List<Tally>,
  nights_played: Size = 0,
  last_verdicts: List<Verdict> = [],
  last_ideas: List<Idea?>,  // The idea that each keeper last used, however long ago.
}
  claim @keepers.size == @tallies.size == @last_ideas.size

  // From the second night on, no two keepers work alike.
  claim if @nights_played > 0 {
    every a, first in @keepers {
      every b, second in @keepers { a == b or not are_alike(first.habits, second.habits) }
    }
  }

  // A thief still has what they stole at the last dawn, and so does their victim.
  claim every at, given in @last_verdicts {
    if given is :lost(theft) { share(@keepers, at, theft.victim, theft.habit) }
  }

spec fn share(keepers: [Keeper], a: Int, b: Int, habit: Habit) -> Bool {
  0 <= a < keepers.size
    and 0 <= b < keepers.size
    and not keepers[a].habits.differs(keepers[b].habits, habit)
}

pub fn Season.new(seed: Int, take keepers: List<Keeper>) -> Season {
  claim result.seed == seed and result.keepers == old keepers
  claim result.nights_played == 0 and result.last_verdicts.is_empty()
  claim every at, tally in result.tallies {
    tally.name == result.keepers[at].name and tally.harvests.is_empty()
  }

  tallies = keepers.map(keeper => Tally { name: keeper.name })
  Season { seed, tallies, last_ideas: List.filled(keepers.size, none), keepers }
}

pub fn Season.play_night(edit self) -> Page {
  // The keepers work the seed's next night, just as the last dawn left them.
  claim result.number == @nights_played == old @nights_played + 1 and @seed == old @seed
  claim identical(result.night.weather, forecast(@seed, result.number))
  claim result.night.runs.size == (old @keepers).size == @keepers.size
  claim every at, keeper in old @keepers { result.night.runs[at].keeper == keeper }

  // Each gets a true verdict, which is remembered for the next dawn's grudges.
  claim result.verdicts.size == @keepers.size and @last_verdicts == result.verdicts
  claim every at, given in result.verdicts {
    verdict.is_true(given, result.night, at, old @last_verdicts)
      and is_grudge_fair(given, old @keepers, at)
  }

  // Only thefts and experiments change them, and the leftmost winner makes neither.
  claim result.experiments.size == @keepers.size
  claim every at, after in @keepers { is_carried_out(result, at, after) }
  claim every at, after in @keepers {
    count_differences((old @keepers)[at].habits, after.habits) == changes_due(result, at)
  }

  claim if result.night.leftmost_winner() is some(at) { @keepers[at] == (old @keepers)[at] }

  // Among four keepers, a kept habit goes only if the rules force it. The note says when it does.
  claim every at, before in old @keepers {
    lost = kept_habit_lost(before, @keepers[at])
    is_true_remark(margin_note.kept_remark(result, at), before, lost)
      and if @keepers.size <= 4 and lost is some(habit) { is_loss_forced(result, at, habit) }
  }

  // Each tally gains what its keeper's scales showed, and a win if that was circled.
  claim result.totals_at_dusk == (old @tallies).map(tally => tally.total())
  claim every at, tally in @tallies {
    earlier = (old @tallies)[at]
    tonight = Harvest { kilos: result.night.runs[at].kilos, has_won: result.night.has_won(at) }
    tally.name == earlier.name and tally.harvests == earlier.harvests + [tonight]
  }

  number = @nights_played + 1
  night = Night.play(forecast(@seed, number), @keepers)
  verdicts = List.filled_by(night.runs.size, at => judge(night, at, @last_verdicts))
  contenders = List.filled_by(night.runs.size, at => Contender {
    habits: verdicts[at].next_habits(night, at),
    has_won: night.has_won(at),
    stolen: if verdicts[at] is :lost(theft) { theft.habit } else { none },
    kept: night.runs[at].keeper.kept,
    last_idea: @last_ideas[at],
  })

  experiments = experiment.plan(contenders)
  @keepers = List.filled_by(night.runs.size, at => Keeper {
    ..night.runs[at].keeper,
    habits: experiments[at]?.habits else contenders[at].habits,
  })

  @last_ideas =
    List.filled_by(night.runs.size, at => experiments[at]?.idea else contenders[at].last_idea)
  totals_at_dusk = @tallies.map(tally => tally.total())
  for at, run in night.runs {
    @tallies[at].harvests.push(Harvest { kilos: run.kilos, has_won: night.has_won(at) })
  }

  @nights_played = number
  @last_verdicts = verdicts
  Page { number, night, verdicts, experiments, totals_at_dusk }
}

// "Beaten with MY 4 m wall!" is said only by a keeper whose own wall is the same as the winner's.
spec fn is_grudge_fair(given: Verdict, keepers: [Keeper], at: Size) -> Bool {
  if given is :lost(theft) and theft.grudge is some(habit) {
    share(keepers, at, theft.victim, habit)
  }
}

// The theft and the experiment that are noted have happened, and nothing else has changed.
spec fn is_carried_out(page: Page, at: Size, after: Keeper) -> Bool {
  before = page.night.runs[at].keeper
  (given, tried) = (page.verdicts[at], page.experiments[at])
  after.name == before.name
    and after.kept == before.kept
    and every habit: Habit {
      is_stolen = given is :lost(theft) and theft.habit == habit
      is_tried = tried is some(made) and made.idea.habit == habit
      after.habits.differs(before.habits, habit) == (is_stolen or is_tried)
    }
    and (if given is :lost(theft) {
      not after.habits.differs(page.night.runs[theft.victim].keeper.habits, theft.habit)
    })
    and if tried is some(made) { after.habits == made.habits }
}

// Whatever the notes say, being beaten changes one habit, and an experiment changes another.
spec fn changes_due(page: Page, at: Size) -> Int {
  is_beaten = any other in page.night.runs { other.kilos > page.night.runs[at].kilos }
  (if is_beaten { 1 } else { 0 }) + (if page.experiments[at] is none { 0 } else { 1 })
}

spec fn kept_habit_lost(before: Keeper, after: Keeper) -> Habit? {
  kept = try before.kept
  if after.habits.differs(before.habits, kept) { kept } else { none }
}

// "Can't keep my" is said just when the kept habit goes, and "Keeping my" only when it stays.
spec fn is_true_remark(remark: KeptRemark?, keeper: Keeper, lost: Habit?) -> Bool {
  match remark {
    some(:cant_keep(habit)) => lost == habit
    some(:keeping(habit)) => lost is none and keeper.kept == habit
    none => lost is none
  }
}

// The habit was all that differed from the winner's, or else went to a flooder's experiment.
spec fn is_loss_forced(page: Page, at: Size, habit: Habit) -> Bool {
  runs = page.night.runs
  if page.verdicts[at] is :lost(theft) and theft.habit == habit {
    count_differences(runs[at].keeper.habits, runs[theft.victim].keeper.habits) == 1
  } else {
    page.verdicts[at].next_habits(page.night, at).layer == 15
  }
}
