import /src/habits { Habit }
import /src/keeper { Keeper, lineup_with, rivals }
import /src/season { Season }
import ./reading

// The rivals, and a lineup whose first night is a dead heat that makes a winner experiment.
const lineups: List<List<Keeper>> = [rivals, lineup_with(Keeper { ..rivals[1], name: "Twin" })]

// Draws each dawn of a season, and passes it on with the keepers as they'll start the next night.
fn draw_dawns(seed: Int, keepers: List<Keeper>, nights: Int, check: fn(Page, Reel, [Keeper])) {
  var season = Season.new(seed, keepers)
  for _ in 0..nights {
    page = season.play_night()
    var reel = Reel.new()
    draw(edit reel, page)
    check(page, reel, season.keepers)
  }
}

// The finished pages of both lineups. Each `turn` moves everyone along by one pool.
fn each_dawn(turn: Int, check: fn(Page, Str, [Keeper])) {
  for (keepers, nights) in [(lineups[0], 6), (lineups[1], 1)] {
    draw_dawns(turn + 1, keepers[turn..] + keepers[..turn], nights, (page, reel, next) => {
      check(page, reel.still(night_frames - 1).xml(), next)
    })
  }
}

test "dawn's labels give each weight and note, and call only the heaviest a winner" {
  draw_dawns(each(1, 2), each(lineups), 7, (page, reel, _) => {
    expect reel.still(weighing).text() == ""

    last = reel.still(night_frames - 1).text()
    for lane, run in page.night.runs {
      is_heaviest = page.night.runs.all(other => other.kilos <= run.kilos)
      expect last.contains("winner of pool {lane + 1}") == is_heaviest
      expect last.contains(scale(lane, run.kilos).text()) and last.contains("'{run.kilos} kg'")
      note: Html = "<g aria-label='{margin_note.words(page, lane)}'/>"
      expect last.contains(note.text())
    }
  })
}

test "under each name is that keeper's own note, in their own ink" {
  each_dawn(each(0..4), (page, art, _) => {
    margin = reading.words(art).filter(word => word.at.x > margin_left)
    var whole = List<Text>()
    for lane, run in page.night.runs {
      signed = "{run.keeper.name} {margin_note.words(page, lane)}"
      own = margin.filter(word => word.color == ink_of(lane).color)
      expect own.map(word => word.text).join(" ") == signed
      whole.push(signed)
    }

    expect reading.text_in(margin, point(margin_left, 380.0), 320.0, 520.0) == whole.join(" ")
  })
}

test "each habit that changes is struck out, with the new one in the winner's ink or the keeper's own" {
  each_dawn(each(0..4), (page, art, next) => {
    words = reading.words(art)
    red = reading.lines(art, :red)
    winner = page.night.leftmost_winner() else panic("no winner")
    for lane, run in page.night.runs {
      for habit in Habit.all {
        row = habit_line(lane, habit).moved(-10.0, -10.0)
        beside = words.filter(word => reading.is_inside(word.at, row, 260.0, 15.0))
        strikes = red.count(line => reading.is_inside(line[0], row, 20.0, 15.0))
        if next[lane].habits.differs(run.keeper.habits, habit) {
          expect beside.map(word => word.text).join(" ") == next[lane].habits.describe(habit)
          is_own_idea = margin_note.words(page, lane)
            .ends_with(" Experiment: {next[lane].habits.describe(habit)}.")
          ink = ink_of(if is_own_idea { lane } else { winner })
          expect beside.all(word => word.color == ink.color) and strikes == 1
        } else {
          expect beside.is_empty() and strikes == 0
        }
      }
    }
  })
}

fn surrounds(line: [Point], middle: Point) -> Bool {
  line.any(each => each.x < middle.x - 58.0)
    and line.any(each => each.x > middle.x + 58.0)
    and line.any(each => each.y < middle.y - 19.0)
    and line.any(each => each.y > middle.y + 19.0)
}

test "the scale above each pool shows its harvest, and red ink goes around just the heaviest" {
  each_dawn(each(0..4), (page, art, _) => {
    words = reading.words(art)
    red = reading.lines(art, :red)
    for lane, run in page.night.runs {
      above = point(pool_corner(lane).x, sky_top)
      expect reading.text_in(words, above, pool_size, 60.0) == "{run.kilos} kg"
      is_heaviest = page.night.runs.all(other => other.kilos <= run.kilos)
      expect red.any(line => surrounds(line, above.moved(100.0, 40.0))) == is_heaviest
    }
  })
}

test "nobody is circled, and no note is begun, until every scale has settled" {
  draw_dawns(1, rivals, 1, (page, reel, _) => {
    weights = page.night.runs.map(run => "{run.kilos} kg").join(" ")
    for frame in 0..night_frames {
      art = reel.still(frame).xml()
      words = reading.words(art)
      if not reading.lines(art, :red).is_empty() or words.any(word => word.at.x > margin_left) {
        expect reading.text_in(words, point(0.0, sky_top), margin_left, 60.0) == weights
      }
    }
  })
}

test "only an outright winner cheers" {
  each_dawn(
    0,
    (page, art, _) => for lane, given in page.verdicts {
      expect art.contains(figures.posed(lane, :cheering, lane).xml()) == (given is :won(_))
    },
  )
}
