// The note that each keeper leaves in the margin at dawn.
import ./habits { Habit, Habits }
import ./page { Page }

// The whole note of keeper `at`.
pub fn words(page: Page, at: Size) -> Text {
  mine = page.night.runs[at].keeper.habits
  remark = kept_remark(page, at)
  var sentences: List<Text> = [outcome(page, at)]
  if page.verdicts[at] is :lost(theft) {
    winner = page.night.runs[theft.victim].keeper
    if theft.grudge is some(habit) {
      sentences.push("Beaten with MY {winner.habits.describe(habit)}!")
    }

    if remark is some(:keeping(habit)) { sentences.push("Keeping my {mine.describe(habit)}.") }
    if theft.excuse is some(excuse) { sentences.push(excuse.words()) }
    if remark == :cant_keep(theft.habit) { sentences.push(cant_keep(mine, theft.habit)) }
    verb = verbs[at % verbs.size]
    sentences.push("{verb} {winner.name}'s {winner.habits.describe(theft.habit)}.")
  }

  if page.experiments[at] is some(made) {
    if remark == :cant_keep(made.idea.habit) { sentences.push(cant_keep(mine, made.idea.habit)) }
    sentences.push("Experiment: {made.words()}.")
  }

  sentences.join(" ")
}

// A winner's gloat is temper, not fact.
fn outcome(page: Page, at: Size) -> Text {
  match page.verdicts[at] {
    :won(lead) => "Won by {lead} kg. {gloats[(at + lead) % gloats.size]}"
    :tied => "Dead heat at {page.night.runs[at].kilos} kg. Hm."
    :no_ice => "Not a kilo, for anyone."
    :lost(theft) => "{theft.kilos_short} kg short."
  }
}

fn cant_keep(habits: Habits, habit: Habit) -> Text { "Can't keep my {habits.describe(habit)}." }

pub type KeptRemark = keeping(Habit) | cant_keep(Habit)

// What the note says of the keeper's kept habit, if anything. A theft that was passed over goes
// unmentioned if an experiment takes the habit after all.
pub fn kept_remark(page: Page, at: Size) -> KeptRemark? {
  theft = if page.verdicts[at] is :lost(theft) { theft } else { none }
  if page.night.runs[at].keeper.kept is some(kept)
      and (theft?.habit == kept or page.experiments[at]?.idea.habit == kept) {
    return :cant_keep(kept)
  }

  :keeping(try theft?.passed_over)
}

const gloats: List<Text> = [
  "Obviously.",
  "Eyes on your own pools.",
  "Do take notes.",
  "Next.",
  "Tea, anyone?",
]

const verbs: List<Text> = ["Taking", "Borrowing", "Fine. Copying", "Stealing"]
