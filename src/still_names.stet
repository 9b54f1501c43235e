// What stills are called: season.svg, and names like dawn-3.svg and frame-03-015.svg.

pub const of_closing_page = "season.svg"

// A numbered name is its prefix, then this many numbers with dashes between, and then .svg.
table Form | prefix: Str | numbers: Int {
  dawn     | "dawn-"     | 1
  frame    | "frame-"    | 2
}

pub fn of_dawn(night: Int) -> Text { "{Form.dawn.prefix}{night}.svg" }

pub fn of_frame(page: Int, frame: Int) -> Text {
  "{Form.frame.prefix}{page.zero_pad(2)}-{frame.zero_pad(3)}.svg"
}

pub fn is_finished_page(name: Str) -> Bool { name == of_closing_page or Form.dawn.fits(name) }

pub fn is_frame(name: Str) -> Bool { Form.frame.fits(name) }

fn Form.fits(self, name: Str) -> Bool {
  claim if result { is_still(name, @prefix) }

  middle = name.strip_prefix(@prefix)?.strip_suffix(".svg") else return false
  proof digits_and_dashes(middle)
  middle.split('-').count() == @numbers and middle.split('-').all(each => each.to_u64() is not none)
}

// There's nothing but digits and dashes between the prefix and .svg.
pub spec fn is_still(name: [u8], prefix: [u8]) -> Bool {
  name.size > prefix.size + 4
    and name.starts_with(prefix)
    and name.ends_with(".svg")
    and every byte in name[prefix.size..name.size - 4] { byte.is_digit() or byte == '-' }
}

proof fn digits_and_dashes(text: [u8]) {
  claim if every part in text.parts('-') {
    every byte in part { byte.is_digit() }
  } {
    every byte in text { byte.is_digit() or byte == '-' }
  }

  if text.find('-') is some(at) { digits_and_dashes(text[at + 1..]) }
}

expect is_frame("frame-01-250.svg")
expect not is_finished_page(each("dawn-.svg", "dawn-1-2.svg", "dawn-1 copy.svg", "dawn-1.png"))
