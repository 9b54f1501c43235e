import ./reading

test "every stroke has whole points, and enough of them" {
  for code in 0..256 {
    strokes = alphabet.strokes(Char(u8(code))) else continue
    for stroke in strokes.words() {
      expect stroke.trim_prefix("~").size % 2 == 0
      expect points_of(stroke).size >= if stroke.starts_with("~") { 3 } else { 2 }
    }
  }
}

expect can_write("The quick brown fox jumps over the lazy dog: 0123456789, +0.9°C, 21%!")
expect can_write("THE QUICK BROWN FOX JUMPS OVER THE LAZY DOG'S")

test "wrapping keeps every word, and stays in the box" {
  note = "144 kg short. Morning melted 155 kg. Stealing Shirin's 4 m wall."
  lines = Hand {}.wrap(note, 150.0)
  expect lines.size > 2 and lines.join(" ") == note
  expect lines.all(line => Hand {}.width(line) <= 150.0)
  expect Hand {}.paragraph(note, point(0.0, 0.0), 150.0, 20.0).size == 12
}

test "at any width, no line breaks inside a figure with its unit, or a reading of the air" {
  kept = ["155 kg.", "49 MJ.", "938 L", "4 m", "15 mm", "240 min", "Air +3.7°C.", "Air -0.4°C."]
  lines = Hand {}.wrap(kept.join(" and then "), F64(each(0..60)) * 5.0)
  expect kept.all(piece => lines.any(line => line.contains(piece)))
}

expect Hand {}.wrap("Won by 29 kg. Air raid", 0.0) == ["Won", "by", "29 kg.", "Air", "raid"]

test "a name in another script is typed in one piece, and markup in it is only text" {
  expect pieces("Taking بی بی's wall") == ["Taking", "بی بی's", "wall"]
  expect not Hand {}.write("<script>", point(0.0, 0.0)).text().contains("<script")
}

fn read_back(art: Html) -> Text { reading.words(art.xml()).map(word => word.text).join(" ") }

test "every letter can be read back from its ink, however the hand shakes" (x: u8, y: u8) {
  letters = List.filled_by(223, at => "{Char(u8(33 + at))}").filter(letter => can_write(letter))
  text = "{letters.join("")} {letters.reversed().join("")}"
  expect read_back(Hand {}.write(text, point(F64(x), F64(y)))) == text
}

test "a paragraph reads as it was given, from inside its box" {
  note = "88 kg short. Beaten with MY 4 m wall! Warm ground leaked in 49 MJ."
  height = each(40.0, 99.0)
  art = Html.join(Hand { size: 13.5 }.paragraph(note, point(10.0, 20.0), 150.0, height))
  expect reading.text_in(reading.words(art.xml()), point(10.0, 20.0), 150.0, height + 1.0) == note
}
