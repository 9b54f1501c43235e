import system { FakeDisk }

with Fs, Disk, FileInfo, FileControl = FakeDisk.new()

fn names_like_stills(night: u32, frame: u8) -> List<Text> {
  [
    "out/dawn-{night}.svg",
    "out/dawn-00{night}.svg",
    "out/frames/frame-{night}-{frame}.svg",
    "out/frames/frame-0{night}-00{frame}.svg",
  ]
}

test "making room keeps every file that the notebook didn't draw" (
  night: u32,
  frame: u8,
  words: Text,
) {
  svg =
    "<svg xmlns='http://www.w3.org/2000/svg' viewBox='0 0 1440 900'><title>{words}</title></svg>"
  theirs = each(words, svg, svg.repeat(200), "<!-- Touched up. -->{film.still(Reel.new(), 0)}")
  names = names_like_stills(night, frame)
  for name in names { Fs.files[name] = copy theirs.bytes }

  make_room("out")
  for name in names { expect Fs.files.get(name) == theirs.bytes }
}
