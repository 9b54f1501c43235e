// How a keeper works: the four things that a rival can copy.
import ./clock

pub const ration_mm = 15  // A night's water, if it were all poured at once.
pub const columns = 10    // A keeper waters one column of cells in each step.
pub const round_minutes = columns * clock.step_minutes

pub type Layer = Int where 1 <= it <= 15  // At most the whole ration.
pub type Rest = Int where 0 <= it <= 870  // At most the whole night.
pub type Wall = Int where 0 <= it <= 6
pub type Bed = clay | straw

pub data Habits {
  layer: Layer,  // Millimetres poured in each round of the pool.
  rest: Rest,    // Minutes between rounds.
  wall: Wall,    // Metres.
  bed: Bed,
}

pub type Habit = layer | rest | wall | bed

// Claims about thefts also use this, so that a slip in `differs` can't hide one.
pub spec fn count_differences(a: Habits, b: Habits) -> Int {
  (if a.layer == b.layer { 0 } else { 1 })
    + (if a.rest == b.rest { 0 } else { 1 })
    + (if a.wall == b.wall { 0 } else { 1 })
    + (if a.bed == b.bed { 0 } else { 1 })
}

pub fn Habits.differs(self, other: Habits, habit: Habit) -> Bool {
  match habit {
    :layer => @layer != other.layer
    :rest => @rest != other.rest
    :wall => @wall != other.wall
    :bed => @bed != other.bed
  }
}

// A flood is over in one round, so it leaves the rest unused.
pub fn Habits.is_flood(self) -> Bool { @layer == ration_mm }

// All four habits match, or both flood and only their rests differ.
pub spec fn are_alike(a: Habits, b: Habits) -> Bool {
  a == b or (a.layer == 15 and b.layer == 15 and a.wall == b.wall and a.bed == b.bed)
}

pub fn Habits.works_like(self, other: Habits) -> Bool {
  claim result == are_alike(self, other)

  @layer == other.layer
    and @wall == other.wall
    and @bed == other.bed
    and (@rest == other.rest or @is_flood())
}

pub fn Habits.copying(self, other: Habits, habit: Habit) -> Habits {
  claim not result.differs(other, habit)
  claim every kept: Habit { kept == habit or not result.differs(self, kept) }

  match habit {
    :layer => Habits { ..self, layer: other.layer }
    :rest => Habits { ..self, rest: other.rest }
    :wall => Habits { ..self, wall: other.wall }
    :bed => Habits { ..self, bed: other.bed }
  }
}

pub fn Habits.describe(self, habit: Habit) -> Text {
  match habit {
    :layer => if @is_flood() { "{@layer} mm flood" } else { "{@layer} mm layers" }
    :rest => if @rest == 0 { "nonstop rounds" } else { "{@rest} min rests" }
    :wall => if @wall == 0 { "open horizon" } else { "{@wall} m wall" }
    :bed => "{@bed.name} bed"
  }
}

pub data Pour { column: Int, mm: Int, is_rightward: Bool }

// The millimetres poured before this step, added up over the columns.
pub spec fn Habits.mm_before(self, step: Int) -> Int {
  claim if step >= 0 { 0 <= result <= 150 }

  round = step * 6 / (60 + @rest)
  columns_done = min(step * 6 % (60 + @rest) / 6, 10)
  earlier = min(round * @layer, 15)
  10 * earlier + columns_done * min(@layer, 15 - earlier)
}

// What the keeper pours during this step. Rounds go back and forth until the ration is used up.
pub fn Habits.pour_at(self, step: Size) -> Pour? {
  claim @mm_before(step + 1) == @mm_before(step) + (result?.mm else 0)
  claim if result is some(pour) { 0 <= pour.column < 10 and 1 <= pour.mm <= @layer }

  minute = step * clock.step_minutes
  period = round_minutes + @rest
  round = minute / period
  along = minute % period / clock.step_minutes
  mm = min(@layer, ration_mm - round * @layer)
  if along >= columns or mm <= 0 { return none }
  is_rightward = round % 2 == 0
  Pour { column: if is_rightward { along } else { columns - 1 - along }, mm, is_rightward }
}
