// Handwriting. No two letters come out alike, but the same words in the same place always do.
import markup
import random { Rng }
import ./alphabet
import ./pen { Ink, Point, point }

// `size` is the height of a capital, and `slant` is how far it leans for each pixel of that.
pub data Hand { ink: Ink = :pencil, size: F64 = 11.0, slant: F64 = 0.14 }

// A word's path is in whole units, and these many make one of the alphabet's steps. They're even,
// as is every tremor, so that the middle of two points is whole too.
const unit_x = 6
const unit_y = 8
const capital_units = F64(9 * unit_y)
const letter_gap = 16
const space_units = 30
const typed_letter_units = 44

pub fn Hand.width(self, text: Str) -> F64 {
  F64(text.char_list().sum(letter => advance(letter))) * @size / capital_units
}

// Writes one line from the left end of its baseline, smaller if it has to be to fit in `room`.
pub fn Hand.write(self, text: Str, at: Point, room: F64 = F64.infinity()) -> Html {
  words = @fitting(text, room).words(text, at)
  "<g aria-label='{text}'>{words}</g>"
}

pub fn Hand.write_centered(self, text: Str, at: Point, room: F64 = F64.infinity()) -> Html {
  @write(text, at.moved(-min(@width(text), room) / 2.0, 0.0), room)
}

// Fills a box from its top left corner. The words come back one by one, to appear in turn.
pub fn Hand.paragraph(self, text: Str, corner: Point, width: F64, height: F64) -> List<Html> {
  var hand = self
  while F64(hand.wrap(text, width).size) * hand.line_height() > height { hand.size *= 0.92 }

  var words = List<Html>()
  for row, line in hand.wrap(text, width) {
    at = corner.moved(0.0, F64(row + 1) * hand.line_height())
    words.append(hand.fitting(line, width).words(line, at))
  }

  words
}

fn Hand.line_height(self) -> F64 { @size * 20.0 / 11.0 }

fn Hand.fitting(self, text: Str, room: F64) -> Hand {
  width = @width(text)
  if width > room { Hand { ..self, size: @size * room / width } } else { self }
}

fn Hand.wrap(self, text: Str, width: F64) -> List<Text> {
  var lines = List<Text>(), used = 0.0
  for phrase in phrases(text) {
    used += @width(" {phrase}")
    if not lines.is_empty() and used <= width {
      lines[lines.size - 1].add(" {phrase}")
    } else {
      lines.push(phrase)
      used = @width(phrase)
    }
  }

  lines
}

// The runs of words that a line mustn't break inside.
fn phrases(text: Str) -> List<Text> {
  joined_where(text, (last, word) => is_one_reading(last, word))
}

const units: List<Text> = ["kg", "L", "MJ", "m", "mm", "min"]
const stops = ascii_set(".,!")

// Whether two words are like "155 kg" or "Air +3.7°C".
fn is_one_reading(first: Str, second: Str) -> Bool {
  bare = second.trim_chars(stops)
  (first.to_int() is not none and units.any(unit => unit == bare))
    or (first == "Air" and bare.ends_with("°C"))
}

fn Hand.words(self, text: Str, at: Point) -> List<Html> {
  var rng = random.new((at.x * 977.0 + at.y).bits())
  var marks = List<Html>(), x = at.x
  for piece in pieces(text) {
    start = point(x, at.y + pen.tremor(edit rng, @size * 0.05))
    marks.push(
      if can_write(piece) { @written(edit rng, piece, start) } else { @typed(piece, start) }
    )
    x += @width("{piece} ")
  }

  marks
}

// The words, except that those we can't write stay together, since they may read right to left.
fn pieces(text: Str) -> List<Text> {
  joined_where(text, (last, word) => not can_write(last) and not can_write(word))
}

// The words, with each added to the run before it if they belong together.
fn joined_where(text: Str, belong_together: fn(Str, Str) -> Bool) -> List<Text> {
  var found = List<Text>()
  for word in text.words() {
    if found.last() is some(last) and belong_together(last, word) {
      found[found.size - 1].add(" {word}")
    } else {
      found.push(word)
    }
  }

  found
}

fn can_write(text: Str) -> Bool {
  text.char_list().all(letter => alphabet.strokes(letter) is not none)
}

// A name in another script is left to the viewer's fonts.
fn Hand.typed(self, text: Str, at: Point) -> Html {
  "<text x='{at.x}' y='{at.y}' fill='{@ink.color}' font-family='cursive' font-style='italic' font-size='{@size * 1.35}' textLength='{@width(text)}' lengthAdjust='spacingAndGlyphs'>{text}</text>"
}

fn Hand.written(self, edit rng: Rng, word: Str, at: Point) -> Html {
  var path = "", left = 0
  for letter in word.chars {
    top = 2 * rng.between(-1, 1) - 9 * unit_y
    for stroke in (alphabet.strokes(letter) else panic("only known letters are written")).words() {
      var points = points_of(stroke)
      for edit each in points {
        each = (left + each.0 + 2 * rng.between(-1, 1), top + each.1 + 2 * rng.between(-1, 1))
      }

      path.add(if stroke.starts_with("~") { curved(points) } else { straight(points) })
    }

    left += advance(letter)
  }

  scale = @size / capital_units
  place = "matrix({scale.to_fixed(4)} 0 {(-@slant * scale).to_fixed(4)} {scale.to_fixed(4)} {at.x.to_fixed(1)} {at.y.to_fixed(1)})"
  weight = ((0.75 + @size * 0.055) / scale).to_fixed(1)
  "<path transform='{place}' stroke='{@ink.color}' stroke-width='{weight}' d='{path}'/>"
}

fn points_of(stroke: Str) -> List<(Int, Int)> {
  digits =
    stroke.trim_prefix("~").bytes.map(digit => digit.to_digit(16) else panic("not a hex digit"))
  List.filled_by(
    digits.size / 2,
    at => (Int(digits[2 * at]) * unit_x, Int(digits[2 * at + 1]) * unit_y),
  )
}

fn advance(letter: Char) -> Int {
  strokes = alphabet.strokes(letter) else return typed_letter_units
  points = strokes.words().list().flat_map(stroke => points_of(stroke))
  widest = points.map(each => each.0).max() else return space_units
  widest + letter_gap
}

fn straight(points: [(Int, Int)]) -> Text { "M" + points.map(((x, y)) => "{x} {y}").join(" ") }

// Passes through the ends, and through the middle of each pair of inner points. SVG's T reflects
// the last control point about that middle, which lands on the next inner point.
fn curved(points: [(Int, Int)]) -> Text {
  var path = "M{points[0].0} {points[0].1}Q{points[1].0} {points[1].1} "
  for at in 1..points.size - 2 {
    path.add("{(points[at].0 + points[at + 1].0) / 2} {(points[at].1 + points[at + 1].1) / 2}T")
  }

  last = points[points.size - 1]
  "{path}{last.0} {last.1}"
}
