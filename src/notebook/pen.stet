// Lines as a hand draws them, in SVG. The page sets round caps and no fill for all of them.
import markup
import math { tau }
import random { Rng }

pub data Point { x: F64, y: F64 }

pub fn point(x: F64, y: F64) -> Point { Point { x, y } }

pub fn Point.moved(self, x: F64, y: F64) -> Point { point(@x + x, @y + y) }

pub fn Point.toward(self, angle: F64, length: F64) -> Point {
  @moved(angle.cos() * length, angle.sin() * length)
}

pub fn Point.mixed(self, other: Point, share: F64) -> Point {
  @moved((other.x - @x) * share, (other.y - @y) * share)
}

pub table Ink | color: Str {
  pencil      | "#45434a"
  paper       | "#faf5e6"
  grid        | "#6fae9c"
  blue        | "#143fa8"
  water       | "#3aa9c4"
  sheen       | "#e6fbff"
  night       | "#1c3496"
  red         | "#cf2f2a"
  sun         | "#f5ae1f"
  mud         | "#c08a52"
  rust        | "#a8481c"
  plum        | "#8a2c72"
  moss        | "#2f6b35"
  teal        | "#0d6672"
}

// A tenth of a pixel is fine enough, and keeps the film small.
fn short(number: F64) -> F64 { (number * 10.0).round() / 10.0 + 0.0 }

// The functions that return Text return path data, which can be joined and then inked.
pub fn through(points: [Point]) -> Text {
  "M" + points.map(each => "{short(each.x)} {short(each.y)}").join(" ")
}

pub fn dash(from: Point, x: F64, y: F64) -> Text {
  "M{short(from.x)} {short(from.y)}l{short(x)} {short(y)}"
}

pub fn box(corner: Point, width: F64, height: F64) -> Text {
  "M{short(corner.x)} {short(corner.y)}h{short(width)}v{short(height)}h{short(-width)}z"
}

pub fn disc(center: Point, radius: F64) -> Text {
  arc = "a{short(radius)} {short(radius)} 0 1 0"
  across = short(2.0 * radius)
  "M{short(center.x - radius)} {short(center.y)}{arc} {across} 0{arc} {-across} 0"
}

pub fn curve(from: Point, pull: Point, to: Point) -> Text {
  "M{short(from.x)} {short(from.y)}Q{short(pull.x)} {short(pull.y)} {short(to.x)} {short(to.y)}"
}

// A random number between `-size` and `size`.
pub fn tremor(edit rng: Rng, size: F64) -> F64 { (rng.float() * 2.0 - 1.0) * size }

pub fn near(edit rng: Rng, aim: Point, miss: F64) -> Point {
  aim.moved(tremor(edit rng, miss), tremor(edit rng, miss))
}

// A line drawn without a ruler.
pub fn freehand(edit rng: Rng, from: Point, to: Point) -> Text {
  bow = min((to.x - from.x).hypot(to.y - from.y) / 14.0, 2.6)
  start = near(edit rng, from, bow / 2.5)
  pull = near(edit rng, from.mixed(to, 0.5), bow)
  curve(start, pull, near(edit rng, to, bow / 2.5))
}

pub fn freehand_box(edit rng: Rng, corner: Point, width: F64, height: F64) -> Text {
  corners = [
    corner,
    corner.moved(width, 0.0),
    corner.moved(width, height),
    corner.moved(0.0, height),
  ]
  var path = ""
  for at, from in corners { path.add(freehand(edit rng, from, corners[(at + 1) % 4])) }
  path
}

// The first `turns` of a loop that, like any drawn by hand, doesn't meet itself.
pub fn lasso(center: Point, width: F64, height: F64, turns: F64) -> Text {
  count = (turns * 40.0).to_int() else panic("a lasso has a few turns")
  through(List.filled_by(count + 1, at => {
    turn = F64(at) / 40.0
    angle = tau * turn - 2.2
    spread = 0.93 + 0.07 * turn + 0.025 * (turn * 8.3).sin()
    center.moved(angle.cos() * width * spread, angle.sin() * height * spread - angle.cos() * 5.0)
  }))
}

pub fn stroke(path: Str, ink: Ink, width: F64, opacity: F64 = 1.0) -> Html {
  if path.is_empty() { return "" }
  "<path stroke='{ink.color}' stroke-width='{width}' stroke-opacity='{opacity}' d='{path}'/>"
}

pub fn wash(path: Str, ink: Ink, opacity: F64 = 1.0) -> Html {
  if path.is_empty() { return "" }
  "<path fill='{ink.color}' fill-opacity='{opacity}' d='{path}'/>"
}

// A winner is circled nearly twice in red. `done` is the share of that which has been drawn.
pub fn red_circle(center: Point, width: F64, height: F64, done: F64 = 1.0) -> Html {
  stroke(lasso(center, width, height, 1.85 * done), :red, 2.6, 0.9)
}

expect through([point(1.04, 2.0), point(3.26, -0.01)]) == "M1 2 3.3 0"

expect wash(box(point(0.0, 1.0), 2.0, 3.0), :sun).text()
  == "<path fill='#f5ae1f' fill-opacity='1' d='M0 1h2v3h-2z'/>"

expect stroke("", :red, 1.0).text() == ""
