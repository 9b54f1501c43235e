// A loser reads both sets of books, and decides which of the winner's habits made the difference.
// It's a guess, and may be a bad one. But the excuse that goes with it has to be true.
import ./cell { freezing_joules }
import ./clock
import ./habits { Habit, Habits, Wall }
import ./night { Run }
import ./physics
import ./pool { rows }

// What a loser would say went wrong.
pub type Complaint = sun | hidden_sky | warm_ground | thirsty_straw | too_stingy | too_lavish

// Each amount is rounded down.
pub type Excuse =
  | melted(kilos: Int)  // From the morning's peak to the weighing.
  | wall_hid(percent: Int)
  | ground_gave(megajoules: Int)
  | straw_drank(litres: Int)
  | left_in_jar(litres: Int)
  | never_froze(litres: Int)

pub spec fn is_true(excuse: Excuse, run: Run) -> Bool {
  last = run.history[clock.steps]
  match excuse {
    :melted(kilos) => kilos > 0
      and (any step in clock.sunrise..=clock.steps { kilos_lost_since(run, step) == kilos })
      and every step in clock.sunrise..=clock.steps { kilos_lost_since(run, step) <= kilos }
    :wall_hid(percent) => percent > 0 and percent == percent_hidden(run.keeper.habits.wall)
    :ground_gave(megajoules) =>
      megajoules > 0 and megajoules == last.cells.sum(each => each.from_ground) / 1_000_000
    :straw_drank(litres) => litres > 0 and litres == last.cells.sum(each => each.soaked) / 1000
    :left_in_jar(litres) => litres > 0 and litres == last.jar / 1000
    :never_froze(litres) => litres > 0 and litres == last.cells.sum(each => each.water) / 1000
  }
}

spec fn kilos_lost_since(run: Run, step: Size) -> Int {
  left = run.history[clock.steps].cells.sum(each => each.ice)
  (run.history[step].cells.sum(each => each.ice) - left) / 1000
}

// Whether the books show at least a whole unit of what the keeper complains of.
spec fn has_grounds(run: Run, complaint: Complaint) -> Bool {
  last = run.history[clock.steps]
  match complaint {
    :sun => any step in clock.sunrise..=clock.steps { kilos_lost_since(run, step) > 0 }
    :hidden_sky => percent_hidden(run.keeper.habits.wall) > 0
    :warm_ground => last.cells.sum(each => each.from_ground) >= 1_000_000
    :thirsty_straw => last.cells.sum(each => each.soaked) >= 1000
    :too_stingy => last.jar >= 1000
    :too_lavish => last.cells.sum(each => each.water) >= 1000
  }
}

spec fn subject(excuse: Excuse) -> Complaint {
  match excuse {
    :melted(_) => :sun
    :wall_hid(_) => :hidden_sky
    :ground_gave(_) => :warm_ground
    :straw_drank(_) => :thirsty_straw
    :left_in_jar(_) => :too_stingy
    :never_froze(_) => :too_lavish
  }
}

spec fn figure(excuse: Excuse) -> Int {
  match excuse {
    :melted(n) | :wall_hid(n) | :ground_gave(n) => n
    :straw_drank(n) | :left_in_jar(n) | :never_froze(n) => n
  }
}

// The habit that's blamed most, leaving out `except`. It's none only if all their others match.
pub fn suspect(loser: Run, winner: Run, except: Habit? = none) -> Habit? {
  claim if result is some(habit) {
    except != habit and loser.keeper.habits.differs(winner.keeper.habits, habit)
  }

  claim (result is none) == every habit: Habit {
    except == habit or not loser.keeper.habits.differs(winner.keeper.habits, habit)
  }

  Habit.all
    .filter(habit => except != habit and loser.keeper.habits.differs(winner.keeper.habits, habit))
    .max_by(habit => joules_blamed(loser, winner, habit))
}

pub fn complaint(mine: Habits, theirs: Habits, habit: Habit) -> Complaint {
  match habit {
    :wall => if mine.wall < theirs.wall { :sun } else { :hidden_sky }
    :bed => if mine.bed == :clay { :warm_ground } else { :thirsty_straw }
    :layer => if mine.layer < theirs.layer { :too_stingy } else { :too_lavish }
    :rest => if mine.rest > theirs.rest { :too_stingy } else { :too_lavish }
  }
}

// Returns none if the books don't bear the complaint out.
pub fn excuse(run: Run, complaint: Complaint) -> Excuse? {
  claim if result is some(given) { is_true(given, run) and subject(given) == complaint }
  claim if result is none { not has_grounds(run, complaint) }

  last = run.history[clock.steps]
  match complaint {
    :sun => :melted(try positive((morning_peak(run) - last.ice()) / 1000))
    :hidden_sky => :wall_hid(try positive(percent_hidden(run.keeper.habits.wall)))
    :warm_ground => :ground_gave(try positive(last.total(each => each.from_ground) / 1_000_000))
    :thirsty_straw => :straw_drank(try positive(last.total(each => each.soaked) / 1000))
    :too_stingy => :left_in_jar(try positive(last.jar / 1000))
    :too_lavish => :never_froze(try positive(last.total(each => each.water) / 1000))
  }
}

pub fn Excuse.words(self) -> Text {
  // The words quote the excuse's figure, and no other.
  claim result.bytes.filter(byte => byte.is_digit() or byte == '-') == signed_decimal(figure(self))

  match self {
    :melted(kilos) => "Morning melted {kilos} kg."
    :wall_hid(percent) => "My wall hid {percent}% of the sky."
    :ground_gave(megajoules) => "Warm ground leaked in {megajoules} MJ."
    :straw_drank(litres) => "Straw drank {litres} L."
    :left_in_jar(litres) => "{litres} L still in the jar."
    :never_froze(litres) => "{litres} L just lying there, wet."
  }
}

fn positive(amount: Int) -> Int? {
  if amount > 0 { amount } else { none }
}

fn morning_peak(run: Run) -> Int {
  claim any step in clock.sunrise..=clock.steps {
    result == run.history[step].cells.sum(each => each.ice)
  }

  claim every step in clock.sunrise..=clock.steps {
    run.history[step].cells.sum(each => each.ice) <= result
  }

  var peak = clock.sunrise
  for step in clock.sunrise..run.history.size {
    if run.history[step].ice() > run.history[peak].ice() { peak = step }
  }

  run.history[peak].ice()
}

fn percent_hidden(wall: Wall) -> Int {
  seen = List.filled_by(rows, row => physics.sky_seen(wall, row)).sum() / F64(rows)
  (100.0 * (1.0 - seen)).to_int() else panic("a share of the sky is a finite number")
}

fn joules_blamed(loser: Run, winner: Run, habit: Habit) -> Int {
  // After a flood there's no second round, so the rest before it can't have mattered.
  if habit == :rest and loser.keeper.habits.is_flood() { return Int.min_value() }

  mine = loser.history[clock.steps]
  theirs = winner.history[clock.steps]

  // Keepers reckon that a fifth of wasted water would have frozen.
  wasted_gram = freezing_joules / 5
  match complaint(loser.keeper.habits, winner.keeper.habits, habit) {
    :sun => mine.total(each => each.from_sun) - theirs.total(each => each.from_sun)
    :hidden_sky => theirs.total(each => each.to_sky) - mine.total(each => each.to_sky)
    :warm_ground => mine.total(each => each.from_ground) - theirs.total(each => each.from_ground)
    :thirsty_straw => mine.total(each => each.soaked) * wasted_gram
    :too_stingy => (mine.jar - theirs.jar) * wasted_gram
    :too_lavish => mine.total(each => each.from_jar) - theirs.total(each => each.from_jar)
  }
}
