// The running log in the margin: who was first to each of the night's milestones, and when.
import ./clock
import ./night { Night }
import ./pool { Pool }
import ./weather { degrees }

pub table Milestone | words: Str              | mentions_air: Bool {
  jar_empty         | "First jar empty"       | false
  needles           | "First needles"         | true
  iced_over         | "First iced right over" | true
  frozen_solid      | "First frozen solid"    | false
  sunlit            | "First sun on the pool" | false
}

// Several keepers can be first together.
pub data Entry { milestone: Milestone, step: Size, keepers: List<Size> }

spec fn shows(pool: Pool, milestone: Milestone) -> Bool {
  match milestone {
    :jar_empty => pool.jar == 0
    :needles => any cell in pool.cells { cell.ice > 0 }
    :iced_over => every cell in pool.cells { cell.ice > 0 }
    :frozen_solid => every cell in pool.cells { cell.ice > 0 and cell.water == 0 }
    :sunlit => any cell in pool.cells { cell.from_sun > 0 }
  }
}

// The entry names everyone who had got there at that step, and nobody got there sooner.
spec fn is_true(entry: Entry, night: Night) -> Bool {
  entry.step <= clock.steps
    and entry.keepers.size > 0
    and (every at in entry.keepers { at < night.runs.size })
    and (every at, run in night.runs {
      entry.keepers.has(at) == shows(run.history[entry.step], entry.milestone)
    })
    and every earlier in 0..entry.step {
      every run in night.runs { not shows(run.history[earlier], entry.milestone) }
    }
}

spec fn is_never_reached(milestone: Milestone, night: Night) -> Bool {
  every step in 0..=clock.steps {
    every run in night.runs { not shows(run.history[step], milestone) }
  }
}

// In the order in which they happened.
pub fn entries(night: Night) -> List<Entry> {
  claim every entry in result { is_true(entry, night) }
  claim every at in 1..result.size { result[at - 1].step <= result[at].step }

  // Nothing is left out.
  claim every milestone: Milestone {
    is_never_reached(milestone, night) or any entry in result { entry.milestone == milestone }
  }

  Milestone.all.filter_map(milestone => first_to(night, milestone)).sorted_by(entry => entry.step)
}

fn first_to(night: Night, milestone: Milestone) -> Entry? {
  claim if result is some(entry) { entry.milestone == milestone and is_true(entry, night) }
  claim if result is none { is_never_reached(milestone, night) }

  for step in 0..clock.steps + 1 {
    keepers = keepers_at(night, milestone, step)
    if not keepers.is_empty() { return Entry { milestone, step, keepers } }
  }

  none
}

fn keepers_at(night: Night, milestone: Milestone, step: Size) -> List<Size> {
  require step <= clock.steps

  claim every at in result { at < night.runs.size }
  claim every at, run in night.runs { result.has(at) == shows(run.history[step], milestone) }

  var keepers = List<Size>()
  for at, run in night.runs {
    if has_reached(run.history[step], milestone) { keepers.push(at) }
  }

  keepers
}

fn has_reached(pool: Pool, milestone: Milestone) -> Bool {
  claim result == shows(pool, milestone)

  match milestone {
    :jar_empty => pool.jar == 0
    :needles => pool.cells.any(cell => cell.ice > 0)
    :iced_over => pool.cells.all(cell => cell.ice > 0)
    :frozen_solid => pool.cells.all(cell => cell.ice > 0 and cell.water == 0)
    :sunlit => pool.cells.any(cell => cell.from_sun > 0)
  }
}

pub fn Entry.words(self, night: Night) -> Text {
  names = @keepers.map(at => night.runs[at].keeper.name).join(", ")
  who = if @keepers.size == night.runs.size { "everyone" } else { names }
  air = if @milestone.mentions_air { " Air {degrees(night.weather.after(@step).air)}." } else { "" }
  "{clock.time_after(@step)} {@milestone.words}: {who}.{air}"
}
