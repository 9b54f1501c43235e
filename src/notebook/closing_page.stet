// The closing page: how the totals grew, who won each night, and who is champion.
import markup
import /src/standings { Standing, Tally, rank }
import ./hand { Hand }
import ./heading
import ./layout { hand_of, ink_of, margin_left, page_width }
import ./pen { Point, point }
import ./reel { Reel }
import ./timeline { closing_page_frames }

const left = 120.0   // The season starts here,
const right = 980.0  // and its last dawn is here.
const names_left = right + 30.0
const name_room = 100.0
const name_pitch = 20.0
const wins_top = 768.0
const small = Hand {}
const line_width = 3.2
const stretches = 72  // The season is cut into these, each about 12 pixels wide.

pub fn shoot(tallies: [Tally]) -> Reel {
  var reel = Reel.new()
  reel.show(Html.join([heading.title(), draw(tallies)]), 0, closing_page_frames)
  reel
}

fn draw(tallies: [Tally]) -> Html {
  nights = tallies[0].harvests.size
  ranked = rank(tallies)
  totals = tallies.map(tally => tally.running_totals())

  // Totals soon dwarf the gaps between them, so those get a chart of their own.
  leading = List.filled_by(nights + 1, night => {
    totals.map(own => own[night]).max() else panic("a season has keepers")
  })

  gaps = totals.map(own => List.filled_by(nights + 1, night => leading[night] - own[night]))
  Html.join([
    Hand { size: 24.0 }.write(
      "The season: {nights.with_noun("night", "nights")}",
      point(40.0, 56.0),
    ),
    caption("Running total", 100.0),
    chart(totals, 450.0, 120.0, tallies, ranked),
    caption("Behind the leader", 502.0),
    chart(gaps, 526.0, 690.0, tallies, ranked),
    caption("Who won each night", 742.0),
    winners(tallies, nights),
    night_numbers(nights),
    result(tallies, ranked),
  ])
}

fn caption(words: Str, y: F64) -> Html { Hand { size: 14.0 }.write(words, point(left, y)) }

fn night_x(night: Int, nights: Int) -> F64 { left + (right - left) * F64(night) / F64(nights) }

// The least of 1, 2, 5, 10, 20 and so on that gets to `most` in this many steps.
fn round_step(most: Int, steps: Int) -> Int {
  var power = 1
  loop {
    for digit in [1, 2, 5] {
      if digit * power * steps >= most { return digit * power }
    }

    power *= 10
  }
}

// A line for each keeper's `kilos`, which start before the first night. They're measured from
// `zero_y` toward `far_y`.
fn chart(
  kilos: [List<Int>],
  zero_y: F64,
  far_y: F64,
  tallies: [Tally],
  ranked: [Standing],
) -> Html {
  most = max(kilos.join([]).max() else panic("a season has keepers"), 1)
  step = round_step(most, 6)
  pixels_per_kilo = (far_y - zero_y) / F64(most.round_up(step))
  var parts = List<Html>()
  for mark in 0..=most.round_up(step) by step {
    at = point(left, zero_y + F64(mark) * pixels_per_kilo)
    parts.push(pen.stroke(pen.dash(at, right - left, 0.0), :pencil, 1.0, 0.35))
    parts.push(small.write("{mark} kg", at.moved(-small.width("{mark} kg") - 10.0, 4.0)))
  }

  lines = kilos.map(own => List.filled_by(own.size, night => {
    point(night_x(night, own.size - 1), zero_y + F64(own[night]) * pixels_per_kilo)
  }))

  ends = lines.map(line => line[line.size - 1])
  parts.push(woven(lines))
  parts.push(end_names(ends, max(zero_y, far_y), tallies, ranked))
  Html.join(parts)
}

// From bottom to top. Each lane is on top in one of these, and above any other lane in two.
const stackings = [[3, 2, 1, 0], [0, 1, 2, 3], [2, 3, 0, 1], [1, 0, 3, 2]]

// Level keepers' lines lie on one another, so they take turns on top, a short stretch at a time.
fn woven(lines: [List<Point>]) -> Html {
  var parts = List<Html>()
  for stretch in 0..stretches {
    (from, to) = (night_x(stretch, stretches), night_x(stretch + 1, stretches))
    for lane in stackings[stretch % stackings.size] {
      line = lines[lane]
      piece =
        [point_at(line, from)] + line.filter(each => from < each.x < to) + [point_at(line, to)]
      parts.push(pen.stroke(pen.through(piece), ink_of(lane), line_width))
    }
  }

  Html.join(parts)
}

// Where a line that runs from left to right passes `x`.
fn point_at(line: [Point], x: F64) -> Point {
  before = line[1..].partition_point(each => each.x < x)
  (from, to) = (line[before], line[before + 1])
  from.mixed(to, (x - from.x) / (to.x - from.x))
}

// Each name is as near the end of its line as the others leave room for, and above `bottom`.
fn end_names(ends: [Point], bottom: F64, tallies: [Tally], ranked: [Standing]) -> Html {
  var parts = List<Html>(), free = 0.0
  for place, standing in ranked {
    end = ends[standing.lane]
    y = min(max(end.y, free), bottom - name_pitch * F64(ranked.size - 1 - place))
    pointer = pen.through([end.moved(5.0, 0.0), point(names_left - 5.0, y)])
    parts.push(pen.stroke(pointer, :pencil, 0.8, 0.7))
    parts.push(name_at(tallies, standing.lane, y))
    free = y + name_pitch
  }

  Html.join(parts)
}

fn name_at(tallies: [Tally], lane: Int, y: F64) -> Html {
  hand_of(lane, 12.0).write(tallies[lane].name, point(names_left, y + 5.0), name_room)
}

// A row for each keeper, with a dot under each night that they won.
fn winners(tallies: [Tally], nights: Int) -> Html {
  radius = (0.42 * (right - left) / F64(nights)).clamp(1.0, 7.0)
  var parts = List<Html>()
  for lane, tally in tallies {
    y = wins_top + 24.0 * F64(lane)
    var dots = ""
    for before, harvest in tally.harvests {
      if harvest.has_won {
        dots.add(pen.disc(point(night_x(before + 1, nights), y), radius))
      }
    }

    parts.push(pen.stroke(pen.dash(point(left, y), right - left, 0.0), :pencil, 1.0, 0.35))
    parts.push(pen.wash(dots, ink_of(lane)))
    parts.push(name_at(tallies, lane, y))
  }

  Html.join(parts)
}

fn night_numbers(nights: Int) -> Html {
  step = round_step(nights, 15)
  var parts: List<Html> = [small.write("Night", point(left - 50.0, 876.0))]
  for night in step..=nights by step {
    x = night_x(night, nights)
    parts.push(pen.stroke(pen.dash(point(x, wins_top - 12.0), 0.0, 102.0), :pencil, 1.0, 0.35))
    parts.push(small.write_centered("{night}", point(x, 876.0)))
  }

  Html.join(parts)
}

// In the margin, heaviest first.
fn result(tallies: [Tally], ranked: [Standing]) -> Html {
  honor = match ranked.count(standing => standing.is_champion) {
    0 => "No champion"
    1 => "Champion"
    else => "Champions"
  }

  middle = (margin_left + page_width) / 2.0
  var parts: List<Html> = [
    Hand { ink: :red, size: 17.0 }.write_centered(honor, point(middle, 128.0)),
  ]
  for place, standing in ranked {
    (lane, tally) = (standing.lane, tallies[standing.lane])
    top = point(middle, 200.0 + 175.0 * F64(place))
    parts.push(hand_of(lane, 21.0).write_centered(tally.name, top, 170.0))
    parts.push(
      hand_of(lane, 21.0).write_centered("{standing.total} kg", top.moved(0.0, 36.0), 190.0)
    )
    parts.push(
      hand_of(lane, 13.5).write_centered(tally.wins_in_words(), top.moved(0.0, 64.0), 150.0)
    )
    if standing.is_champion {
      parts.push(pen.red_circle(top.moved(0.0, 22.0), 136.0, 68.0))
    }
  }

  Html.join(parts)
}
