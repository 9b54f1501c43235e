// These tests read the closing page as a viewer would, against its own axes.
import random
import /src/standings { Harvest }
import ./reading { Word }

const names: List<Text> = ["Bahram", "Shirin", "Kaveh", "Golnar"]

// Harvests are in hundreds of kilos below `limit`, so that there are ties.
fn made_up(seed: Int, nights: Int, limit: Int) -> List<Tally> {
  var rng = random.new(seed), tallies = names.map(name => Tally { name })
  for _ in 0..nights {
    kilos = List.filled_by(4, _ => rng.below(limit) / 100 * 100)
    for lane, own in kilos {
      tallies[lane].harvests.push(Harvest { kilos: own, has_won: own > 0 and own == kilos.max() })
    }
  }

  tallies
}

fn each_season(check: fn([Tally], Str, [Word])) {
  tallies = made_up(each(1, 2, 3), each(1, 2, 7, 23, 100), each(1, 200, 1500))
  art = draw(tallies).xml()
  check(tallies, art, reading.words(art))
}

fn kilos_after(tally: Tally, nights: Int) -> Int {
  tally.harvests[..nights].sum(each => each.kilos)
}

// Where a night lies, going by the first number under the charts.
fn x_of(words: [Word], night: Int) -> F64 {
  [_, first, ..] = words.filter(word => word.at.y > 865.0) else panic("no nights are numbered")
  middle = first.at.x + small.width(first.text) / 2.0
  left + (middle - left) * F64(night) / (first.text.to_float() else panic("not a number"))
}

// Each keeper's line between `top` and `bottom` shows these kilos, going by the figures beside it.
fn check_chart(art: Str, words: [Word], top: F64, bottom: F64, kilos: fn(Int, Int) -> Int) -> Int {
  figures = words
    .filter(word => word.at.x < left and top < word.at.y < bottom and word.text != "kg")
    .map(word => (word.text.to_float() else panic("not a number"), word.at.y - 4.0))
    .sorted_by(figure => figure.0)
  [(_, zero_y), .., (most, far_y)] = figures else panic("no scale")
  expect figures[0].0 == 0.0
  var points = 0
  for lane in 0..4 {
    [line] = reading.lines(art, ink_of(lane)).filter(each => top < each[0].y < bottom) else {
      panic("a keeper has one line")
    }

    for night, drawn in line {
      share = F64(kilos(lane, night)) / most
      expect share <= 1.0 and (drawn.y - zero_y - share * (far_y - zero_y)).abs() < 1.0
      expect (drawn.x - x_of(words, night)).abs() < 1.0
    }

    points += line.size
  }

  points
}

test "each keeper's lines show their running total, and how far behind it is, after every night" {
  each_season((tallies, art, words) => {
    points = 4 * (tallies[0].harvests.size + 1)
    expect points
      == check_chart(art, words, 110.0, 470.0, (lane, night) => kilos_after(tallies[lane], night))
    expect points == check_chart(art, words, 515.0, 710.0, (lane, night) => {
      best = tallies.map(tally => kilos_after(tally, night)).max() else panic("no keepers")
      best - kilos_after(tallies[lane], night)
    })
  })
}

test "beside each name, there's a dot under just the nights that the keeper won" {
  each_season(
    (tallies, art, words) => for lane, tally in tallies {
      dots = reading.dots(art, ink_of(lane))
      won = List
        .filled_by(tally.harvests.size, at => at + 1)
        .filter(night => tally.harvests[night - 1].has_won)
      expect dots.size == won.size
      for at, dot in dots {
        expect (dot.x - x_of(words, won[at])).abs() < 1.0
        expect reading.text_in(words, point(right, dot.y - 5.0), 140.0, 15.0) == tally.name
      }
    }
  )
}

test "the margin gives each total and the nights won, and circles just the heaviest" {
  each_season((tallies, art, words) => {
    nights = tallies[0].harvests.size
    totals = tallies.map(tally => kilos_after(tally, nights))
    circles = reading.lines(art, :red)
    expect circles.size == totals.count(total => total > 0 and total == totals.max())
    for lane, tally in tallies {
      own = words.filter(word => word.at.x > margin_left and word.color == ink_of(lane).color)
      wins = tally.harvests.count(each => each.has_won)
      expect own.map(word => word.text).join(" ")
        == "{tally.name} {totals[lane]} kg won {wins} of {nights}"

      is_circled = circles.any(circle => own.all(word => {
        circle.any(each => each.x < word.at.x and each.y < word.at.y)
          and circle.any(each => each.x > word.at.x and each.y > word.at.y)
      }))

      expect is_circled == (totals[lane] > 0 and totals[lane] == totals.max())
    }
  })
}

test "however close the lines end, their names stay apart and beside their own chart" {
  each_season(
    (_, _, words) => for (top, bottom) in [(110.0, 460.0), (515.0, 700.0)] {
      beside = words.filter(word => right < word.at.x < margin_left and top < word.at.y < bottom)
      expect beside.map(word => word.text).sorted() == names.sorted()
      for at in 1..4 { expect beside[at].at.y - beside[at - 1].at.y > 18.0 }
    }
  )
}
