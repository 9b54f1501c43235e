import system { FakeDisk }

with Fs, Disk, FileInfo, FileControl = FakeDisk.new()

fn names_like_stills(night: u32, frame: u8) -> List<Text> {
  [
    "out/dawn-{night}.svg",
    "out/dawn-00{night}.svg",
    "out/frames/frame-{night}-{frame}.svg",
    "out/frames/frame-0{night}-00{frame}.svg",
  ]
}

test "making room keeps every file that the notebook didn't draw" (
  night: u32,
  frame: u8,
  words: Text,
) {
  svg =
    "<svg xmlns='http://www.w3.org/2000/svg' viewBox='0 0 1440 900'><title>{words}</title></svg>"
  theirs = each(words, svg, svg.repeat(200), "<!-- Touched up. -->{svg_file.still(Reel.new(), 0)}")
  names = names_like_stills(night, frame)
  for name in names { Fs.files[name] = copy theirs.bytes }

  _ = make_room("out")
  for name in names { expect Fs.files.get(name) == theirs.bytes }
}

test "a file whose name isn't a still's is kept, though the list has its checksum" {
  (folder, name, is_cleared) = each(
    ("out", "dawn-1.svg", true),
    ("out", "film.svg", false),
    ("out", "dawn-1-2.svg", false),
    ("out/frames", "frame-01-000.svg", true),
    ("out/frames", "frame-01.svg", false),
    ("out/frames", "season.svg", false),
  )
  Fs.files["{folder}/{name}"] = copy "art".bytes
  Fs.files["out/.ice-before-sunrise-stills"] = copy "{name} {xxh.xxh64("art")}\n".bytes

  _ = make_room("out")
  expect Fs.files.has("{folder}/{name}") != is_cleared
}

// Saves a season's stills, which all show these words.
fn save_season(folder: Path, nights: Int, words: Str) {
  var reel = Reel.new()
  reel.show("<text>{words}</text>")
  album = make_room(folder)
  for night in 1..=nights { album.save_night(night, reel, 270) }
  album.save_closing_page(nights, reel, 270)
}

const places: List<Text> = [
  "dawn-1.svg",
  "dawn-2.svg",
  "dawn-02.svg",
  "dawn-3.svg",
  "frames/frame-01-000.svg",
  "frames/frame-01-001.svg",
  "frames/frame-03-000.svg",
  "frames/dawn-1.svg",
  "season.svg",
  "frames/season.svg",
]

type Pick = Int where 0 <= it < 10  // One of the places.

type Meddling =
  | copy_to(Pick, Pick)
  | rename(Pick, Pick)
  | bring_from_other_notebook(Pick)
  | add_to_end(Pick, u8)
  | change_byte(Pick, Size)
  | cut_short(Pick, Size)

fn meddle(step: Meddling) {
  match step {
    :copy_to(from, to) | :rename(from, to) => {
      bytes = copy (Fs.files.get("out/{places[from]}") else return)
      if step is :rename(_, _) { _ = Fs.files.swap_remove("out/{places[from]}") }
      Fs.files["out/{places[to]}"] = bytes
    }
    :bring_from_other_notebook(pick) => {
      bytes = copy (Fs.files.get("other/{places[pick]}") else return)
      Fs.files["out/{places[pick]}"] = bytes
    }
    :add_to_end(pick, byte) => rewrite(pick, had => concat([had, [byte]]))
    :change_byte(pick, at) => rewrite(pick, had => {
      List.filled_by(had.size, each => if each == at % had.size { ~had[each] } else { had[each] })
    })
    :cut_short(pick, size) => rewrite(pick, had => copy had.first_items(size))
  }
}

fn rewrite(pick: Pick, change: fn([u8]) -> List<u8>) {
  had = copy (Fs.files.get("out/{places[pick]}") else return)
  Fs.files["out/{places[pick]}"] = change(had)
}

test "whatever the user has done, making room removes just the stills that are as they were saved" (
  steps: List<Meddling>,
) {
  save_season("other", 3, "Another season")
  save_season("out", 2, "This season")
  saved = copy Fs.files
  for step in steps { meddle(step) }
  found = copy Fs.files

  _ = make_room("out")
  for name, bytes in found {
    if name.starts_with("out/") and name.ends_with(".svg") {
      is_untouched = saved.get(name) == bytes
      expect if is_untouched { not Fs.files.has(name) } else { Fs.files.get(name) == bytes }
    }
  }
}

fn is_on_disk(words: Str) -> Bool { Fs.files.any((_, bytes) => bytes.contains(words)) }

test "wherever a run stops, it leaves one season's stills, and the next run clears them" {
  save_season("out", 2, "Old season")
  changes = each(0..=80)
  Fs.failing_changes = [Fs.changes_tried + changes]
  var has_finished = true
  save_season("out", 1, "New season") catch _ { has_finished = false }
  expect has_finished or changes < 80  // Or there are more places to stop.
  expect not (is_on_disk("Old season") and is_on_disk("New season"))

  Fs.failing_changes = []
  _ = make_room("out")
  expect not Fs.files.any((name, _) => name.ends_with(".svg"))
}
