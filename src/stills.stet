// Single frames, saved as pictures of their own, and cleared away by the next run.
//
// A file is cleared only if it passes two tests. Its checksum has to be the one that's listed for
// it, which tells a still from whatever the user has made, renamed or changed. And its name has to
// have a still's form, because the list is a plain file that anyone could edit. So whatever the
// list says, no other kind of file is ever removed.
import io
import xxh
import ./notebook/reel { Reel }
import ./notebook/svg_file
import ./still_names { is_still }

pub type Stride = Int where it >= 1

// This file has a line for each still that the last run saved, with its name and its checksum.
const checksums_name = ".ice-before-sunrise-stills"

// A folder that has been cleared for a new season's stills.
pub type Album { folder: Path, checksums_file: io.File }

// Saves every `stride`th frame of a night, and its finished page.
pub fn Album.save_night(self, night: Int, reel: Reel, stride: Stride) {
  @save_frames(night, reel, stride)
  @save(@folder, still_names.of_dawn(night), svg_file.still(reel, reel.last_frame()))
}

// Its frames are numbered as the night after the last.
pub fn Album.save_closing_page(self, nights: Int, reel: Reel, stride: Stride) {
  @save_frames(nights + 1, reel, stride)
  @save(@folder, still_names.of_closing_page, svg_file.still(reel, reel.last_frame()))
}

fn Album.save_frames(self, page: Int, reel: Reel, stride: Stride) {
  for frame in 0..reel.length() {
    if frame % stride == 0 {
      name = still_names.of_frame(page, frame)
      @save("{@folder}/frames", name, svg_file.still(reel, frame))
    }
  }
}

// The checksum comes first, so that a run that's stopped leaves no still without one.
fn Album.save(self, folder: Path, name: Str, svg: Str) {
  @checksums_file.add("{name} {xxh.xxh64(svg)}\n")
  io.save("{folder}/{name}", svg, durable: false)
}

// An earlier run's stills would otherwise pass for part of this season.
pub fn make_room(folder: Path) -> Album {
  frames: Path = "{folder}/frames"
  checksums_path: Path = "{folder}/{checksums_name}"
  io.make_folders(frames)
  checksums = read_checksums(checksums_path)
  for entry in io.list(folder) {
    if still_names.is_finished_page(entry.name) { remove_still(folder, entry, checksums) }
  }

  for entry in io.list(frames) {
    if still_names.is_frame(entry.name) { remove_still(frames, entry, checksums) }
  }

  io.save(checksums_path, "", durable: false)
  Album { folder, checksums_file: io.open_to_write(checksums_path, create: false) }
}

// A damaged line vouches for nothing, so its still stays.
fn read_checksums(file: Path) -> Map<Text, u64> {
  saved = io.read(file) catch io.Error { reason: :missing, .. } { return Map() }
  var checksums = Map<Text, u64>()
  for line in saved.utf8_lossy().lines() {
    (name, digits) = line.cut(' ')
    if digits?.to_u64() is some(checksum) { checksums[name] = checksum }
  }

  checksums
}

// A file that isn't just as it was saved, under this name, is the user's and is left alone.
fn remove_still(folder: Path, entry: io.Entry, checksums: Map<Text, u64>) {
  proved require entry.name == "season.svg"
    or is_still(entry.name, "dawn-")
    or is_still(entry.name, "frame-")

  claim before io.remove(removed, _) {
    any checksum_of(checked) returned found {
      checked == removed and checksums.get(entry.name) == found
    }
  }

  as_saved = checksums.get(entry.name) else return
  file: Path = "{folder}/{entry.name}"
  if entry.stat.kind == :file and checksum_of(file) == as_saved { io.remove(file, durable: false) }
}

fn checksum_of(file: Path) -> u64 {
  var hash = xxh.Xxh64.new()
  io.open(file).read_with(chunk => hash.add(chunk))
  hash.digest()
}
