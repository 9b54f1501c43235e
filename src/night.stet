// One night of the contest: every keeper works under the same sky, and the harvests are weighed.
import ./clock
import ./keeper { Keeper }
import ./pool { Pool, live_through }
import ./weather { Weather }

// One keeper's night.
pub type Run {
  pub readonly keeper: Keeper,
  pub readonly history: List<Pool>,  // The pool at dusk, and after each step.
  pub readonly kilos: Size,          // The harvest, as the scales show it.
}
  claim @history.size == clock.steps + 1
  claim @kilos == @history[clock.steps].cells.sum(each => each.ice) / 1000

fn Run.play(weather: Weather, keeper: Keeper) -> Run {
  history = live_through(weather, keeper.habits)
  Run { keeper, kilos: history[clock.steps].ice() / 1000, history }
}

pub type Night { pub readonly weather: Weather, pub readonly runs: List<Run> }
  // A pool's night follows from the one weather and its keeper's habits, and from nothing else.
  claim every run in @runs { run.history == live_through(@weather, run.keeper.habits) }

pub fn Night.play(take weather: Weather, keepers: [Keeper]) -> Night {
  claim identical(result.weather, old weather)
  claim result.runs.size == keepers.size
  claim every at, keeper in keepers { result.runs[at].keeper == keeper }

  runs = keepers.map(keeper => Run.play(weather, keeper))
  Night { weather, runs }
}

// No name, kept habit or place in the row gives anyone an edge.
pub proof fn same_habits_same_harvest(night: Night, a: Size, b: Size) {
  require a < night.runs.size, b < night.runs.size
  require night.runs[a].keeper.habits == night.runs[b].keeper.habits

  claim night.runs[a].kilos == night.runs[b].kilos
}

// Whether this keeper is circled. A tie has several winners, and a night without ice has none.
pub fn Night.has_won(self, at: Size) -> Bool {
  require at < @runs.size

  claim result == (@runs[at].kilos > 0 and every run in @runs { run.kilos <= @runs[at].kilos })

  kilos = @runs[at].kilos
  kilos > 0 and @runs.all(run => run.kilos <= kilos)
}

// The winner whom the losers copy, which in a tie is the leftmost.
pub fn Night.leftmost_winner(self) -> Size? {
  claim if result is some(at) { at < @runs.size and @has_won(at) }
  claim if result is some(at) {
    every left in 0..at { @runs[left].kilos < @runs[at].kilos }
  }

  claim if result is none {
    every run in @runs { run.kilos == 0 }
  }

  best = try @runs.find_max_by(run => run.kilos)
  if @runs[best].kilos > 0 { best } else { none }
}
