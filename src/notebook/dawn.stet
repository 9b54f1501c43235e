// The weighing: the scales fill, the winner is circled, and the notes are written in the margin.
import markup
import random
import /src/habits { Habit }
import /src/margin_note
import /src/page { Page }
import ./cards { habit_hand, habit_line, habit_words }
import ./figures
import ./hand { Hand }
import ./layout { hand_of, ink_of, margin_left, pool_corner, pool_size, sky_top }
import ./pen { Ink, Point, point }
import ./reel { Reel }
import ./timeline { night_frames, settled, weighing }

const loading_frames = settled - weighing
const circling = settled + 2
const circling_frames = 7
const writing = circling + circling_frames
const frames_per_note = 14
const first_note_y = 402.0
const note_pitch = 126.0
const note_height = 96.0  // The rest of the pitch is for descenders, clear paper and the next name.
const kilos_per_block = 50
const blocks_per_row = 6

pub fn draw(edit reel: Reel, page: Page) {
  heaviest = page.night.runs.map(run => run.kilos).max() else panic("a night has keepers")
  for lane, run in page.night.runs {
    // Every scale is loaded at the same pace, so the lightest harvest stops first.
    reel.animate(weighing + 1, night_frames, frame => {
      scale(lane, min(run.kilos, heaviest * (frame - weighing) / loading_frames))
    })

    if page.night.has_won(lane) { draw_circle(edit reel, lane) }
    draw_reaction(edit reel, page, lane)
    draw_note(edit reel, page, lane)
  }
}

fn tag_middle(lane: Int) -> Point { point(pool_corner(lane).x + pool_size / 2.0, sky_top + 40.0) }

// A hanging scale, whose pan sinks as it's loaded with blocks.
fn scale(lane: Int, kilos: Int) -> Html {
  var rng = random.new(lane)
  tag = tag_middle(lane)
  corner = tag.moved(-58.0, -19.0)
  hook = tag.moved(0.0, 27.0 + F64(kilos) / 90.0)
  pan = hook.moved(0.0, 78.0)
  ropes = pen.dash(tag.moved(0.0, -40.0), 0.0, 21.0)
    + pen.through([tag.moved(0.0, 19.0), hook])
    + pen.through([pan.moved(-72.0, 0.0), hook, pan.moved(72.0, 0.0)])
  dish = "{pen.through([pan.moved(-72.0, 0.0)])}q72 20 144 0z"

  var blocks = ""
  for block in 0..kilos.ceil_div(kilos_per_block) {
    share = F64(min(kilos - block * kilos_per_block, kilos_per_block)) / F64(kilos_per_block)
    (row, along) = (block / blocks_per_row, block % blocks_per_row)
    foot = pan.moved(F64(along) * 17.0 - 52.0 + F64(row % 2) * 3.0, F64(row) * -12.0 - 1.0)
    blocks.add(pen.box(foot, 16.0 * share, -11.0))
  }

  Html.join([
    pen.stroke(ropes, :pencil, 1.0),
    pen.wash(pen.box(corner, 116.0, 38.0) + dish + blocks, :paper),
    pen.wash(dish, :mud, 0.6),
    pen.wash(blocks, :water, 0.3),
    pen.stroke(blocks, :blue, 1.0),
    pen.stroke(pen.freehand_box(edit rng, corner, 116.0, 38.0) + dish, :pencil, 1.3),
    Hand { ink: :blue, size: 20.0 }.write_centered("{kilos} kg", tag.moved(0.0, 7.0), 104.0),
  ])
}

fn draw_circle(edit reel: Reel, lane: Int) {
  reel.animate(circling, night_frames, frame => {
    done = F64(min(frame - circling + 1, circling_frames)) / F64(circling_frames)
    circle = pen.red_circle(tag_middle(lane), 84.0, 38.0, done)
    "<g aria-label='winner of pool {lane + 1}'>{circle}</g>"
  })
}

fn draw_reaction(edit reel: Reel, page: Page, lane: Int) {
  reel.show(figures.posed(lane, :standing, lane), weighing + 1, writing)
  reaction = match page.verdicts[lane] {
    :won(_) => figures.posed(lane, :cheering, lane)
    :tied => figures.posed(lane, :standing, lane)
    :no_ice => figures.posed(lane, :sitting, lane)
    :lost(theft) => figures.posed(lane, :spying, theft.victim)
  }

  reel.show(reaction, writing)
}

fn draw_note(edit reel: Reel, page: Page, lane: Int) {
  start = writing + lane * frames_per_note
  finish = start + frames_per_note
  corner = point(margin_left + 20.0, first_note_y + note_pitch * F64(lane))
  hand = hand_of(lane, 13.5)
  name = page.night.runs[lane].keeper.name
  underline = pen.dash(corner.moved(0.0, 5.0), min(hand.width(name), 270.0), -1.0)
  reel.show(hand.write(name, corner, 270.0), start)
  reel.show(pen.stroke(underline, hand.ink, 1.0), start)

  note = margin_note.words(page, lane)
  words = hand.paragraph(note, corner.moved(8.0, 2.0), 272.0, note_height)
  for at, word in words {
    reel.show(word, start + 1 + at * (frames_per_note - 1) / words.size)
  }

  reel.show("<g aria-label='{note}'/>", finish)

  if page.verdicts[lane] is :lost(theft) {
    stolen = page.night.runs[theft.victim].keeper.habits.describe(theft.habit)
    reel.show(correction(page, lane, theft.habit, stolen, ink_of(theft.victim)), finish)
  }

  if page.experiments[lane] is some(made) {
    reel.show(correction(page, lane, made.idea.habit, made.words(), hand.ink), finish)
  }
}

// The old habit is struck out on the card, and the new one goes beside it in its owner's ink.
fn correction(page: Page, lane: Int, habit: Habit, words: Str, ink: Ink) -> Html {
  at = habit_line(lane, habit)
  width = habit_hand.width(habit_words(page.night.runs[lane].keeper.habits, habit))
  Html.join([
    pen.stroke(
      pen.curve(at.moved(-3.0, -2.0), at.moved(width / 2.0, -6.0), at.moved(width, -4.0)),
      :red,
      1.6,
    ),
    Hand { ..habit_hand, ink }.write(words, at.moved(width + 10.0, 0.0)),
  ])
}
