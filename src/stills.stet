// Single frames, saved as pictures of their own.
import io
import xxh
import ./notebook/reel { Reel }
import ./notebook/svg_file

pub type Stride = Int where it >= 1

const closing_name = "season.svg"

// This file has a line for each still that the last run saved, with its name and its checksum.
// That's how the next run tells them from whatever the user has made, renamed or changed.
const receipts_name = ".ice-before-sunrise-stills"

// A folder that has been cleared for a new season's stills.
pub type Album { folder: Path, receipts: io.File }

// Saves every `stride`th frame of a night, and its finished page.
pub fn Album.save_night(self, night: Int, reel: Reel, stride: Stride) {
  @save_frames(night, reel, stride)
  @save(@folder, "dawn-{night}.svg", svg_file.still(reel, reel.last_frame()))
}

// Its frames are numbered as the night after the last.
pub fn Album.save_closing_page(self, nights: Int, reel: Reel, stride: Stride) {
  @save_frames(nights + 1, reel, stride)
  @save(@folder, closing_name, svg_file.still(reel, reel.last_frame()))
}

fn Album.save_frames(self, page: Int, reel: Reel, stride: Stride) {
  for frame in 0..reel.length() {
    if frame % stride == 0 {
      name = "frame-{page.zero_pad(2)}-{frame.zero_pad(3)}.svg"
      @save("{@folder}/frames", name, svg_file.still(reel, frame))
    }
  }
}

// The receipt comes first, so that a run that's stopped leaves no still without one.
fn Album.save(self, folder: Path, name: Str, svg: Str) {
  @receipts.add("{name} {xxh.xxh64(svg)}\n")
  io.save("{folder}/{name}", svg, durable: false)
}

// An earlier run's stills would otherwise pass for part of this season.
pub fn make_room(folder: Path) -> Album {
  frames: Path = "{folder}/frames"
  receipts: Path = "{folder}/{receipts_name}"
  io.make_folders(frames)
  checksums = read_receipts(receipts)
  for entry in io.list(folder) {
    if entry.name == closing_name or is_numbered(entry.name, "dawn-", 1) {
      remove_still(folder, entry, checksums)
    }
  }

  for entry in io.list(frames) {
    if is_numbered(entry.name, "frame-", 2) { remove_still(frames, entry, checksums) }
  }

  io.save(receipts, "", durable: false)
  Album { folder, receipts: io.open_to_write(receipts, create: false) }
}

// A damaged line vouches for nothing, so its still stays.
fn read_receipts(file: Path) -> Map<Text, u64> {
  saved = io.read(file) catch io.Error { reason: :missing, .. } { return Map() }
  var checksums = Map<Text, u64>()
  for line in saved.utf8_lossy().lines() {
    (name, digits) = line.cut(' ')
    if digits?.to_u64() is some(checksum) { checksums[name] = checksum }
  }

  checksums
}

// A file that isn't just as it was saved, under this name, is the user's and is left alone.
fn remove_still(folder: Path, entry: io.Entry, checksums: Map<Text, u64>) {
  proved require entry.name == "season.svg"
    or is_still(entry.name, "dawn-")
    or is_still(entry.name, "frame-")

  claim before io.remove(removed, _) {
    any checksum_of(checked) returned found {
      checked == removed and checksums.get(entry.name) == found
    }
  }

  as_saved = checksums.get(entry.name) else return
  file: Path = "{folder}/{entry.name}"
  if entry.stat.kind == :file and checksum_of(file) == as_saved { io.remove(file, durable: false) }
}

fn checksum_of(file: Path) -> u64 {
  var hash = xxh.Xxh64.new()
  io.open(file).read_with(chunk => hash.add(chunk))
  hash.digest()
}

// There's nothing but digits and dashes between the prefix and .svg.
spec fn is_still(name: [u8], prefix: [u8]) -> Bool {
  name.size > prefix.size + 4
    and name.starts_with(prefix)
    and name.ends_with(".svg")
    and every byte in name[prefix.size..name.size - 4] { byte.is_digit() or byte == '-' }
}

// Whether the name is the prefix, then `count` numbers with dashes between, and then .svg.
fn is_numbered(name: Str, prefix: Str, count: Int) -> Bool {
  claim if result { is_still(name, prefix) }

  numbers = name.strip_prefix(prefix)?.strip_suffix(".svg") else return false
  proof digits_and_dashes(numbers)
  numbers.split('-').count() == count and numbers.split('-').all(each => each.to_u64() is not none)
}

proof fn digits_and_dashes(text: [u8]) {
  claim if every part in text.parts('-') {
    every byte in part { byte.is_digit() }
  } {
    every byte in text { byte.is_digit() or byte == '-' }
  }

  if text.find('-') is some(at) { digits_and_dashes(text[at + 1..]) }
}

expect is_numbered("frame-01-250.svg", "frame-", 2)

expect not is_numbered(
  each("dawn-.svg", "dawn-1-2.svg", "dawn-1 copy.svg", "dawn-1.png"),
  "dawn-",
  1,
)
