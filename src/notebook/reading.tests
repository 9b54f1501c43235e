// Reads a drawing back from its ink, as a viewer would. Labels are ignored, since nobody sees them.
import codec
import ./alphabet
import ./pen { Ink, Point, point }

// `at` is the left end of its baseline.
pub data Word { text: Text, at: Point, color: Text }

// From top to bottom, and then from left to right.
pub fn words(svg: Str) -> List<Word> {
  var found = List<Word>()
  for tag in svg.split('<') {
    matrix = attribute(tag, "transform").strip_prefix("matrix(") else continue
    [.., x, y] = numbers(matrix) else panic("a word has a place")
    text = spell(attribute(tag, "d"))
    found.push(Word { text, at: point(x, y), color: attribute(tag, "stroke") })
  }

  found.sort_with((a, b) => if (a.at.y - b.at.y).abs() < 5.0 {
    a.at.x < b.at.x
  } else {
    a.at.y < b.at.y
  })

  found
}

// Every point of the handwriting in this ink, where it lies on the page. No curve strays beyond
// them.
pub fn written_points(svg: Str, ink: Ink) -> List<Point> {
  var found = List<Point>()
  for tag in svg.split('<') {
    if attribute(tag, "stroke") != ink.color { continue }
    [wide, _, lean, tall, x, y] = numbers(attribute(tag, "transform")) else continue
    for stroke in attribute(tag, "d").split('M').list()[1..] {
      for each in pen_points(stroke) {
        found.push(point(x + wide * each.x + lean * each.y, y + tall * each.y))
      }
    }
  }

  found
}

// The words that start inside a box.
pub fn text_in(page: [Word], corner: Point, width: F64, height: F64) -> Text {
  page.filter(word => is_inside(word.at, corner, width, height)).map(word => word.text).join(" ")
}

pub fn is_inside(at: Point, corner: Point, width: F64, height: F64) -> Bool {
  0.0 <= at.x - corner.x < width and 0.0 <= at.y - corner.y < height
}

// The pairs of numbers in each line that's drawn in this ink, handwriting aside. The first pair is
// where the line starts.
pub fn lines(svg: Str, ink: Ink) -> List<List<Point>> {
  shapes(svg, "stroke", ink).map(shape => pairs(shape))
}

pub data Stroke { color: Text, width: F64, opacity: F64, points: List<Point> }

// The lines in any of these inks, handwriting aside, in the order that they're laid on the page.
pub fn strokes(svg: Str, inks: [Ink]) -> List<Stroke> {
  var found = List<Stroke>()
  for tag in svg.split('<') {
    color = attribute(tag, "stroke")
    if inks.any(ink => ink.color == color) and attribute(tag, "transform") == "" {
      width = attribute(tag, "stroke-width").to_float() else panic("no width")
      opacity = attribute(tag, "stroke-opacity").to_float() else panic("no opacity")
      found.push(Stroke { color, width, opacity, points: pairs(attribute(tag, "d")) })
    }
  }

  found
}

// How far a spot is from a line that goes straight from point to point.
pub fn distance(spot: Point, line: [Point]) -> F64 {
  var least = F64.infinity()
  for at, to in line[1..] {
    from = line[at]
    (x, y) = (to.x - from.x, to.y - from.y)
    along = ((spot.x - from.x) * x + (spot.y - from.y) * y) / max(x * x + y * y, F64.epsilon())
    nearest = from.mixed(to, along.clamp(0.0, 1.0))
    least = min(least, (spot.x - nearest.x).hypot(spot.y - nearest.y))
  }

  least
}

// A box that's filled from its bottom up has a negative height.
pub data Patch { corner: Point, width: F64, height: F64 }

pub fn patches(svg: Str, ink: Ink) -> List<Patch> { shapes(svg, "fill", ink).filter_map(patch_of) }

fn patch_of(shape: Str) -> Patch? {
  [x, y, width, height, _] = numbers(shape) else return none
  Patch { corner: point(x, y), width, height }
}

// The middle of each disc that's filled with this ink.
pub fn dots(svg: Str, ink: Ink) -> List<Point> {
  shapes(svg, "fill", ink).filter(shape => shape.contains("a")).map(shape => {
    [x, y, radius, ..] = numbers(shape) else panic("a disc has a place and a radius")
    point(x + radius, y)
  })
}

// The red, green and blue at each spot, from 0 to 255, once every patch has been laid over it.
pub fn colors_at(svg: Str, spots: [Point]) -> List<[F64; 3]> {
  var colors = List.filled(spots.size, [0.0; 3])
  for tag in svg.split('<') {
    opacity = attribute(tag, "fill-opacity").to_float() else continue
    paint = codec.from_hex(attribute(tag, "fill").trim_prefix("#")) else panic("not a color")
    for patch in attribute(tag, "d").split('M').filter_map(patch_of) {
      for at, spot in spots {
        if not is_inside(spot, patch.corner, patch.width, patch.height) { continue }
        for part in 0..3 {
          colors[at][part] += (F64(paint[part]) - colors[at][part]) * opacity
        }
      }
    }
  }

  colors
}

fn shapes(svg: Str, paint: Str, ink: Ink) -> List<Text> {
  var found = List<Text>()
  for tag in svg.split('<') {
    if attribute(tag, paint) == ink.color and attribute(tag, "transform") == "" {
      for shape in attribute(tag, "d").split('M').list()[1..] { found.push(shape) }
    }
  }

  found
}

fn pairs(shape: Str) -> List<Point> {
  all = numbers(shape)
  List.filled_by(all.size / 2, at => point(all[2 * at], all[2 * at + 1]))
}

fn attribute(tag: Str, name: Str) -> Str { tag.cut_text(" {name}='").1?.cut('\'').0 else "" }

const separators = ascii_set_where(c => not c.is_digit() and c != '.' and c != '-')

fn numbers(text: Str) -> List<F64> {
  text.split_in(separators).filter_map(part => part.to_float())
}

data Letter { name: Char, strokes: List<List<Point>> }

const letters: List<Letter> = List.filled_by(256, code => Char(u8(code))).filter_map(known_letter)

fn known_letter(name: Char) -> Letter? {
  strokes = (try alphabet.strokes(name)).words().map(stroke => {
    digits = stroke.bytes.filter_map(digit => digit.to_digit(16))
    digits.chunks(2).map(pair => point(6.0 * F64(pair[0]), 8.0 * (F64(pair[1]) - 9.0)))
  })

  if strokes.is_empty() { none } else { Letter { name, strokes } }
}

fn spell(path: Str) -> Text {
  strokes = path.split('M').list()[1..].map(stroke => pen_points(stroke))
  var text = "", done = 0, left = 0.0
  while done < strokes.size {
    // A Q starts out as an O, so the letter with the most strokes is the right one.
    likely = letters.filter(letter => starts_with(strokes[done..], letter, left))
    letter = likely.max_by(each => each.strokes.size) else panic("illegible after '{text}'")
    text.push_char(letter.name)
    done += letter.strokes.size
    widest = letter.strokes.join([]).max_by(each => each.x) else panic("a letter has points")
    left += widest.x + 16.0
  }

  text
}

// A curve gives the middle of each pair of inner points, from which the later one follows.
fn pen_points(stroke: Str) -> List<Point> {
  var points = pairs(stroke)
  if stroke.contains("Q") {
    for at in 2..points.size - 1 { points[at] = points[at - 1].mixed(points[at], 2.0) }
  }

  points
}

fn starts_with(strokes: [List<Point>], letter: Letter, left: F64) -> Bool {
  if strokes.size < letter.strokes.size { return false }
  for at, ideal in letter.strokes {
    if strokes[at].size != ideal.size { return false }
    for index, drawn in strokes[at] {
      aim = ideal[index].moved(left, 0.0)
      if (drawn.x - aim.x).abs() > 2.0 or (drawn.y - aim.y).abs() > 4.0 { return false }
    }
  }

  true
}
