// Single frames, saved as pictures of their own.
import io
import ./notebook/film
import ./notebook/reel { Reel }

pub type Stride = Int where it >= 1

// Saves every `stride`th frame of a night, and its finished page.
pub fn save(folder: Path, night: Int, shots: Reel, stride: Stride) {
  for frame in 0..reel.frames {
    if frame % stride == 0 {
      name = "frame-{night.zero_pad(2)}-{frame.zero_pad(3)}.svg"
      io.save("{folder}/frames/{name}", film.still(shots, frame), durable: false)
    }
  }

  io.save("{folder}/dawn-{night}.svg", film.still(shots, reel.frames - 1), durable: false)
}

pub fn save_closing_page(folder: Path, shots: Reel) {
  io.save("{folder}/season.svg", film.still(shots, 0), durable: false)
}

// An earlier run's stills would otherwise pass for part of this season.
pub fn make_room(folder: Path) {
  frames: Path = "{folder}/frames"
  io.make_folders(frames)
  remove_numbered(folder, "dawn-", 1)
  remove_numbered(frames, "frame-", 2)
}

fn remove_numbered(folder: Path, prefix: Str, count: Int) {
  proved require prefix == "dawn-" or prefix == "frame-"

  for entry in io.list(folder) {
    if entry.stat.kind == :file and is_numbered(entry.name, prefix, count) {
      remove_still(folder, entry.name)
    }
  }
}

// A picture of the user's own may have such a name too, and is left alone.
fn remove_still(folder: Path, name: Str) {
  proved require is_still(name, "dawn-") or is_still(name, "frame-")

  claim before io.remove(removed, _) { is_from_notebook(removed) returned true }

  file: Path = "{folder}/{name}"
  if is_from_notebook(file) { io.remove(file, durable: false) }
}

fn is_from_notebook(file: Path) -> Bool {
  io.open(file).read_exact(0, film.letterhead.size) == film.letterhead.bytes
}

// There's nothing but digits and dashes between the prefix and .svg.
spec fn is_still(name: [u8], prefix: [u8]) -> Bool {
  name.size > prefix.size + 4
    and name.starts_with(prefix)
    and name.ends_with(".svg")
    and every byte in name[prefix.size..name.size - 4] { byte.is_digit() or byte == '-' }
}

// Whether the name is the prefix, then `count` numbers with dashes between, and then .svg.
fn is_numbered(name: Str, prefix: Str, count: Int) -> Bool {
  claim if result { is_still(name, prefix) }

  numbers = name.strip_prefix(prefix)?.strip_suffix(".svg") else return false
  proof digits_and_dashes(numbers)
  numbers.split('-').count() == count and numbers.split('-').all(each => each.to_u64() is not none)
}

proof fn digits_and_dashes(text: [u8]) {
  claim if every part in text.parts('-') {
    every byte in part { byte.is_digit() }
  } {
    every byte in text { byte.is_digit() or byte == '-' }
  }

  if text.find('-') is some(at) { digits_and_dashes(text[at + 1..]) }
}

expect is_numbered("frame-01-250.svg", "frame-", 2)

expect not is_numbered(
  each("dawn-.svg", "dawn-1-2.svg", "dawn-1 copy.svg", "dawn-1.png"),
  "dawn-",
  1,
)
