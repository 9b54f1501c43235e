// What goes around the art in every file that's saved.
import markup
import ./layout { margin_left, page_height, page_width, square }
import ./pen { point }
import ./reel { Reel }

const letterhead: Text = """
  <svg xmlns='http://www.w3.org/2000/svg' viewBox='0 0 {page_width} {page_height}' fill='none' stroke-linecap='round' stroke-linejoin='round'>
  <title>Ice Before Sunrise</title>

  """

// What every file starts with: blank graph paper.
pub fn opening() -> Text { "{letterhead}{graph_paper().xml()}\n" }

pub const end_tag = "</svg>\n"

pub fn still(reel: Reel, frame: Int) -> Text { "{opening()}{reel.still(frame).xml()}{end_tag}" }

fn graph_paper() -> Html {
  var thin = "", thick = ""
  for line in 1..72 {
    at = F64(line) * square
    edit ruling = if line % 5 == 0 { thick } else { thin }
    ruling.add(pen.dash(point(at, 0.0), 0.0, page_height))
    if at < page_height { ruling.add(pen.dash(point(0.0, at), page_width, 0.0)) }
  }

  margin = pen.dash(point(margin_left, 0.0), 0.0, page_height)
    + pen.dash(point(margin_left + 4.0, 0.0), 0.0, page_height)
  Html.join([
    pen.wash(pen.box(point(0.0, 0.0), page_width, page_height), :paper),
    pen.stroke(thin, :grid, 0.6, 0.36),
    pen.stroke(thick, :grid, 1.0, 0.42),
    pen.stroke(margin, :red, 1.0, 0.5),
  ])
}
