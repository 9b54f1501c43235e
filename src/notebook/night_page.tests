// These tests read whole frames, as they're saved.
import /src/blame
import /src/clock
import /src/experiment { Experiment }
import /src/habits { Habit, Habits }
import /src/keeper { Keeper, lineup_with, rivals }
import /src/season { Season }
import /src/verdict { Theft, Verdict }
import /src/weather { degrees }
import ./layout { cell_corner, page_height, page_width, pool_corner, pool_size, square }
import ./pool_checks { check_needles, check_sunlit_rows }
import ./reading
import ./svg_file { still }
import ./timeline { night_frames, settled, weighing }

fn page_of(night: Int) -> Page {
  var season = Season.new(1, rivals)
  for _ in 1..night { _ = season.play_night() }
  season.play_night()
}

test "an entry of the log appears just when the page's clock reaches its time" {
  page = page_of(each(1, 2, 4))
  reel = shoot(page)
  entries = running_log.entries(page.night)
  expect entries.size >= 4
  for frame in entries.flat_map(entry => [entry.step - 1, entry.step][..]) + [0, night_frames - 1] {
    words = reading.words(still(reel, frame))
    due = entries.filter(entry => entry.step <= frame).map(entry => entry.words(page.night))
    expect reading.text_in(words, point(margin_left, 70.0), 320.0, 330.0) == due.join(" ")

    for entry in entries.filter(each => each.step == frame) {
      time = reading.text_in(words, point(980.0, 30.0), 140.0, 40.0)
      air = reading.text_in(words, point(790.0, 30.0), 190.0, 40.0).trim_prefix("air ")
      said = entry.words(page.night)
      expect said.starts_with("{time} ")
      expect said.ends_with(" Air {air}.") == entry.milestone.mentions_air
    }
  }
}

// The log and the four notes lie one below another, with clear paper between and around them.
fn check_margin(page: Page) {
  var reel = Reel.new()
  draw_running_log(edit reel, page.night)
  dawn.draw(edit reel, page)
  art = reel.still(night_frames - 1).xml()
  var above = 0.0
  for ink in [pen.Ink.pencil, :rust, :plum, :moss, :teal] {
    written = reading.written_points(art, ink).filter(each => each.x > margin_left - 20.0)
    expect written.all(each => margin_left + 8.0 < each.x < page_width - 8.0)
    expect written.all(each => above + 8.0 < each.y < page_height - 8.0)
    above = written.map(each => each.y).max() else panic("nothing is written")
  }
}

test "a season's notes touch neither each other, the log nor the page's edge" {
  var season = Season.new(1, rivals)
  for _ in 0..8 { check_margin(season.play_night()) }
}

test "the longest notes touch neither each other, the log nor the page's edge, whatever the name" {
  name = each("Jo", "Golnar", "Peggy Guggenheim the Younger", "gy ".repeat(60), "W".repeat(90))
  passed_over: Habit? = each(none, :layer)  // This adds "Keeping my 1 mm layers."
  kept: Habit? = if passed_over is none { each(none, :rest) } else { none }  // "Can't keep my".
  keepers = lineup_with(Keeper { name, habits: rivals[1].habits })
  var season = Season.new(1, keepers.map(keeper => Keeper { ..keeper, kept }))
  page = season.play_night()
  for habit in Habit.all {
    for excuse in [blame.Excuse.ground_gave(149), :never_froze(1457), :straw_drank(9)] {
      theft = Theft { victim: 3, habit, kilos_short: 1088, excuse, grudge: :rest, passed_over }
      tried: Experiment? = Experiment { idea: :shorter_rest, habits: rivals[1].habits }
      verdicts = List.filled(4, Verdict.lost(theft))
      check_margin(Page { ..page, verdicts, experiments: List.filled(4, tried) })
    }
  }
}

test "the heading and the cards show that night's keepers, and their ice so far" {
  number = each(1, 2, 4)
  page = page_of(number)
  reel = shoot(page)
  for frame in [0, 40, 90, 120, weighing] {
    words = reading.words(still(reel, frame))
    weather = page.night.weather
    expect reading.text_in(words, point(0.0, 30.0), margin_left, 40.0)
      == "Night {number}: {weather.kind.title} air {degrees(weather.after(frame).air)} {clock.time_after(frame)}"

    for lane, run in page.night.runs {
      kilos = run.history[frame].cells.sum(cell => cell.ice) / 1000
      var habits = Habit.all.map(habit => run.keeper.habits.describe(habit))
      if run.keeper.habits.layer == 15 { habits[1].add(" (unused)") }
      expect reading.text_in(words, point(pool_corner(lane).x, 660.0), pool_size, 120.0)
        == "{run.keeper.name} {kilos} kg {habits.join(" ")}"
    }
  }
}

test "a flooder's rest is marked unused, and a correction goes after that" {
  page = page_of(1)
  tried = Experiment {
    idea: :shorter_rest,
    habits: Habits { ..rivals[0].habits, layer: 1, rest: 30 },
  }

  reel = shoot(Page { ..page, experiments: [tried, none, none, none] })
  row = cards.habit_line(0, :rest).moved(0.0, -10.0)
  expect reading.text_in(reading.words(still(reel, night_frames - 1)), row, 260.0, 15.0)
    == "90 min rests (unused) 30 min rests"
}

test "a card underlines just the kept habit, in the keeper's ink, on every night" {
  (pool, kept) = each((0, Habit.rest), (1, Habit.bed), (2, Habit.wall), (3, Habit.layer))
  var season = Season.new(1, lineup_with(Keeper { ..rivals[pool], kept }))
  for _ in 0..2 {
    page = season.play_night()
    reel = shoot(page)
    said = cards.habit_words(page.night.runs[pool].keeper.habits, kept)
    for frame in [0, night_frames - 1] {
      svg = still(reel, frame)
      for lane in 0..4 {
        on_cards = reading.lines(svg, layout.ink_of(lane))
          .filter(line => reading.is_inside(line[0], point(0.0, 660.0), margin_left, 120.0))
        expect on_cards.size == if lane == pool { 1 } else { 0 }
        for line in on_cards {
          [start, reach] = line else panic("an underline is straight")
          expect start.x == pool_corner(pool).x and reach.y.abs() < 2.0
          expect reading.text_in(reading.words(svg), start.moved(0.0, -7.0), reach.x, 6.0) == said
          expect (reach.x - cards.habit_hand.width(said)).abs() < 1.0
        }
      }
    }
  }
}

test "each card's total takes in tonight's harvest just when every scale has settled" {
  var season = Season.new(1, rivals), totals = [0, 0, 0, 0]
  for _ in 0..3 {
    page = season.play_night()
    reel = shoot(page)
    weights = page.night.runs.map(run => "{run.kilos} kg").join(" ")
    for frame in [0, weighing, settled - 1, settled, night_frames - 1] {
      words = reading.words(still(reel, frame))
      has_settled = reading.text_in(words, point(0.0, 80.0), margin_left, 60.0) == weights
      for lane, run in page.night.runs {
        expect reading.text_in(words, point(pool_corner(lane).x, 845.0), pool_size, 20.0)
          == "Total so far: {totals[lane] + if has_settled { run.kilos } else { 0 }} kg"
      }
    }

    for lane, run in page.night.runs { totals[lane] += run.kilos }
  }
}

test "each pool has its own keeper's wall and bed" {
  page = page_of(each(1, 3))
  svg = still(shoot(page), 0)
  for lane, run in page.night.runs {
    corner = pool_corner(lane)
    walls = reading.patches(svg, :mud)
      .filter(each => each.corner.x == corner.x and each.width == pool_size)
    expect walls.map(wall => wall.height / square) == [F64(run.keeper.habits.wall)]
    has_straw =
      reading.lines(svg, :sun).any(line => reading.is_inside(line[0], corner, 200.0, 200.0))
    expect has_straw == (run.keeper.habits.bed == :straw)
  }
}

test "in every pool, needles and water are drawn in just the cells that hold them" {
  page = page_of(each(1, 2, 4))
  reel = shoot(page)
  for frame in [0, 7, 40, 90, weighing] {
    svg = still(reel, frame)
    puddles = reading.patches(svg, :water).map(patch => patch.corner)
    for lane, run in page.night.runs {
      check_needles(svg, lane, run.history[frame])
      for at, cell in run.history[frame].cells {
        expect puddles.has(cell_corner(lane, at % 10, at / 10).moved(0.5, 0.5)) == (cell.water > 0)
      }
    }
  }
}

// Whether one patch of this ink starts below `top`, and is as tall as its share of the ration, to
// the tenth of a pixel that's saved.
fn is_filled_to(svg: Str, ink: pen.Ink, top: pen.Point, grams: Int, full_height: F64) -> Bool {
  found = reading.patches(svg, ink).filter(each => reading.is_inside(each.corner, top, 2.0, 62.0))
  found.size == 1 and (found[0].height + full_height * F64(grams) / 1.5e6).abs() <= 0.051
}

test "the jar and the chart's latest bar show where each keeper's ration is" {
  page = page_of(each(1, 2))
  reel = shoot(page)
  for frame in [5, 60, weighing] {
    svg = still(reel, frame)
    for lane, run in page.night.runs {
      pool = run.history[frame]
      jar = pool_corner(lane).moved(217.0, 150.0)
      expect is_filled_to(svg, :water, jar, pool.jar, 40.0)

      bar = point(pool_corner(lane).x + pool_size * F64(frame - 5) / 145.0, 779.0)
      gone = pool.total(cell => cell.evaporated + cell.soaked)
      expect is_filled_to(svg, :blue, bar, pool.total(cell => cell.ice), 60.0)
      expect is_filled_to(svg, :water, bar, pool.total(cell => cell.water), 60.0)
      expect is_filled_to(svg, :mud, bar, pool.jar, 60.0)
      expect is_filled_to(svg, :pencil, bar, gone, 60.0)
    }
  }
}

test "the ticks over each pool are its own" {
  page = page_of(1)
  svg = still(shoot(page), 60)
  for lane, run in page.night.runs {
    var own = Reel.new()
    ticks.draw(edit own, lane, run)
    art = own.still(60).xml()
    expect not art.is_empty() and svg.contains(art)
  }
}

test "sunlight is drawn on just the rows that the sun is warming" {
  page = page_of(each(1, 2))
  svg = still(shoot(page), weighing)
  for lane, run in page.night.runs { check_sunlit_rows(svg, lane, run, weighing) }
}

test "no sun is drawn on a pool before the log's first sun" {
  page = page_of(1)
  first = running_log.entries(page.night).first_where(entry => entry.milestone == :sunlit)
    else panic("no sun")
  glare = reading.patches(still(shoot(page), first.step - 1), :sun)
  expect not glare.any(patch => patch.width == pool_size)
}

test "in the sun, a wet cell is blue and only a dry one is the color of sand" {
  page = page_of(each(1, 2, 4))
  reel = shoot(page)
  var wet_cells = 0
  for frame in [130, 138, weighing, night_frames - 1] {
    step = min(frame, weighing)
    for lane, run in page.night.runs {
      middles = List.filled_by(100, at => cell_corner(lane, at % 10, at / 10).moved(10.0, 10.0))
      for at, color in reading.colors_at(still(reel, frame), middles) {
        cell = run.history[step].cells[at]
        if cell.from_sun == run.history[step - 1].cells[at].from_sun { continue }
        expect (color[2] > color[0] + 30.0) == (cell.water > 0)
        if cell.water > 0 { wet_cells += 1 }
      }
    }
  }

  expect wet_cells > 0
}
