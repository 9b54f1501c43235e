// These tests read the closing page as a viewer would, against its own axes.
import random
import /src/standings { Harvest }
import ./reading { Word }

const names: List<Text> = ["Bahram", "Shirin", "Kaveh", "Golnar"]

// Harvests are in hundreds of kilos below `limit`, so that there are ties.
fn made_up(seed: Int, nights: Int, limit: Int) -> List<Tally> {
  var rng = random.new(seed), tallies = names.map(name => Tally { name })
  for _ in 0..nights {
    kilos = List.filled_by(4, _ => rng.below(limit) / 100 * 100)
    for lane, own in kilos {
      tallies[lane].harvests.push(Harvest { kilos: own, has_won: own > 0 and own == kilos.max() })
    }
  }

  tallies
}

fn each_season(check: fn([Tally], Str, [Word])) {
  tallies = made_up(each(1, 2, 3), each(1, 2, 7, 23, 100), each(1, 200, 1500))
  art = draw(tallies).xml()
  check(tallies, art, reading.words(art))
}

fn kilos_after(tally: Tally, nights: Int) -> Int {
  tally.harvests[..nights].sum(each => each.kilos)
}

// Where a night lies, going by the first number under the charts.
fn x_of(words: [Word], night: Int) -> F64 {
  [_, first, ..] = words.filter(word => word.at.y > 865.0) else panic("no nights are numbered")
  middle = first.at.x + small.width(first.text) / 2.0
  left + (middle - left) * F64(night) / (first.text.to_float() else panic("not a number"))
}

// Each keeper's line between `top` and `bottom` shows these kilos, going by the figures beside it.
fn check_chart(
  art: Str,
  words: [Word],
  top: F64,
  bottom: F64,
  nights: Int,
  kilos: fn(Int, Int) -> Int,
) {
  figures = words
    .filter(word => word.at.x < left and top < word.at.y < bottom and word.text != "kg")
    .map(word => (word.text.to_float() else panic("not a number"), word.at.y - 4.0))
    .sorted_by(figure => figure.0)
  [(_, zero_y), .., (most, far_y)] = figures else panic("no scale")
  expect figures[0].0 == 0.0
  for lane in 0..4 {
    pieces = reading.lines(art, ink_of(lane)).filter(each => top < each[0].y < bottom)
    for at in 1..pieces.size { expect pieces[at - 1].last() == pieces[at][0] }

    line = pieces.join([])
    expected = List.filled_by(nights + 1, night => {
      share = F64(kilos(lane, night)) / most
      expect share <= 1.0
      point(x_of(words, night), zero_y + share * (far_y - zero_y))
    })

    expect line.map(each => each.x).is_sorted()
    for aim in expected {
      expect line.any(drawn => (drawn.x - aim.x).abs() < 1.0 and (drawn.y - aim.y).abs() < 1.0)
    }

    for drawn in line { expect reading.distance(drawn, expected) < 1.0 }
  }
}

test "each keeper's lines show their running total, and how far behind it is, after every night" {
  each_season((tallies, art, words) => {
    nights = tallies[0].harvests.size
    check_chart(
      art,
      words,
      110.0,
      470.0,
      nights,
      (lane, night) => kilos_after(tallies[lane], night),
    )
    check_chart(art, words, 515.0, 710.0, nights, (lane, night) => {
      best = tallies.map(tally => kilos_after(tally, night)).max() else panic("no keepers")
      best - kilos_after(tallies[lane], night)
    })
  })
}

fn keepers_strokes(art: Str) -> List<reading.Stroke> {
  reading.strokes(art, List.filled_by(4, lane => ink_of(lane)))
}

test "the four lines are equally strong, and much stronger than the rules behind them" {
  each_season((_, art, _) => {
    strokes = keepers_strokes(art)
    expect strokes.all(each => each.width == strokes[0].width and each.opacity == 1.0)
    expect reading.strokes(art, [:pencil]).all(rule => 3.0 * rule.width <= strokes[0].width)
  })
}

test "keepers who are level all show, each on a fair share of their line and never far apart" {
  is_level = List.filled_by(4, _ => each(true, false))
  level = [0, 1, 2, 3].filter(lane => is_level[lane])
  if level.is_empty() { return }
  nights = each(1, 100)
  tallies = List.filled_by(4, lane => Tally {
    name: names[lane],
    harvests: List.filled(nights, Harvest {
      kilos: if is_level[lane] { 600 } else { 0 },
      has_won: is_level[lane],
    }),
  })

  // The ink that's on top at every other pixel of the 0 kg rule, where the leaders' lines lie.
  strokes = keepers_strokes(draw(tallies).xml()).filter(each => each.points[0].y > 515.0)
  seen = List.filled_by(420, at => {
    spot = point(right - 2.0 * F64(at), strokes[0].points[0].y)
    top = strokes.last_where(each => reading.distance(spot, each.points) < each.width / 2.0)
    top?.color else panic("a gap in the line")
  })

  for lane in level {
    color = ink_of(lane).color
    share = F64(seen.count(each => each == color)) / F64(seen.size)
    expect 0.7 < share * F64(level.size) < 1.55
    expect seen.chunks(30).all(sixty_pixels => sixty_pixels.has(color))
  }
}

test "beside each name, there's a dot under just the nights that the keeper won" {
  each_season(
    (tallies, art, words) => for lane, tally in tallies {
      dots = reading.dots(art, ink_of(lane))
      won = List
        .filled_by(tally.harvests.size, at => at + 1)
        .filter(night => tally.harvests[night - 1].has_won)
      expect dots.size == won.size
      for at, dot in dots {
        expect (dot.x - x_of(words, won[at])).abs() < 1.0
        expect reading.text_in(words, point(right, dot.y - 5.0), 140.0, 15.0) == tally.name
      }
    }
  )
}

test "the margin gives each total and the nights won, and circles just the heaviest" {
  each_season((tallies, art, words) => {
    nights = tallies[0].harvests.size
    totals = tallies.map(tally => kilos_after(tally, nights))
    circles = reading.lines(art, :red)
    expect circles.size == totals.count(total => total > 0 and total == totals.max())
    for lane, tally in tallies {
      own = words.filter(word => word.at.x > margin_left and word.color == ink_of(lane).color)
      wins = tally.harvests.count(each => each.has_won)
      expect own.map(word => word.text).join(" ")
        == "{tally.name} {totals[lane]} kg won {wins} of {nights}"

      is_circled = circles.any(circle => own.all(word => {
        circle.any(each => each.x < word.at.x and each.y < word.at.y)
          and circle.any(each => each.x > word.at.x and each.y > word.at.y)
      }))

      expect is_circled == (totals[lane] > 0 and totals[lane] == totals.max())
    }
  })
}

test "however close the lines end, their names stay apart and beside their own chart" {
  each_season(
    (_, _, words) => for (top, bottom) in [(110.0, 460.0), (515.0, 700.0)] {
      beside = words.filter(word => right < word.at.x < margin_left and top < word.at.y < bottom)
      expect beside.map(word => word.text).sorted() == names.sorted()
      for at in 1..4 { expect beside[at].at.y - beside[at - 1].at.y > 18.0 }
    }
  )
}
