// The notebook's own letters, so that no font is needed.
//
// A letter is a list of strokes with spaces between. A stroke is a run of points, each of which is
// two hexadecimal digits: how far right, and how far down. Capitals start at 0 and small letters at
// 4, and both stand on 9. A stroke that starts with ~ is a curve, which its inner points only pull.
pub table strokes(letter: Char) -> Str? {
  ' '  => ""
  'a'  => "~553404093956 ~54585979"
  'b'  => "0009 ~063464692908"
  'c'  => "~554404093958"
  'd'  => "~553404093956 ~50585979"
  'e'  => "~07575414060959"
  'f'  => "~5140202429 0454"
  'g'  => "~553404093956 ~545a5d1d0b"
  'h'  => "0009 ~0734545659"
  'i'  => "~04080929 0102"
  'j'  => "~343a3d1d0b 3132"
  'k'  => "0009 440659"
  'l'  => "~00070929"
  'm'  => "0409 ~06244446 4649 ~46648486 8689"
  'n'  => "0409 ~0734545659"
  'o'  => "~34040929595424"
  'p'  => "040d ~063464692908"
  'q'  => "~553404093956 545d7b"
  'r'  => "0409 ~07143445"
  's'  => "~44140516474908"
  't'  => "~2127294958 0454"
  'u'  => "~0407093956 ~54585969"
  'v'  => "043954"
  'w'  => "0429456984"
  'x'  => "0459 5409"
  'y'  => "~0407093956 ~545a5d1d0b"
  'z'  => "04540959"
  'A'  => "094079 1666"
  'B'  => "0009 ~00606424 ~24747909"
  'C'  => "~71501005195978"
  'D'  => "0009 ~0050755909"
  'E'  => "60000969 0454"
  'F'  => "600009 0454"
  'G'  => "~71501005197975 4585"
  'H'  => "0009 7079 0574"
  'I'  => "2029 0040 0949"
  'J'  => "~5056591907 2070"
  'K'  => "0009 600569"
  'L'  => "000969"
  'M'  => "0910468099"
  'N'  => "09007970"
  'O'  => "~40000949898030"
  'P'  => "0009 ~00707505"
  'Q'  => "~40000949898030 568a"
  'R'  => "0009 ~00606505 2569"
  'S'  => "~614000034566692908"
  'T'  => "0080 4049"
  'U'  => "~000609697670"
  'V'  => "004980"
  'W'  => "00295389a0"
  'X'  => "0079 7009"
  'Y'  => "004570 4549"
  'Z'  => "00700979"
  '0'  => "~30000939696020"
  '1'  => "023039"
  '2'  => "~0210606409 0969"
  '3'  => "~0130606424 ~2464693908"
  '4'  => "300666 5259"
  '5'  => "601004 ~044365692908"
  '6'  => "~5010050969641406"
  '7'  => "006029"
  '8'  => "~51300003666909066350"
  '9'  => "~614000054562 ~606549"
  '.'  => "0919"
  ','  => "180b"
  ':'  => "0515 0818"
  ';'  => "0515 180b"
  '!'  => "1006 0919"
  '?'  => "~012060633536 3949"
  '\'' => "1003"
  '"'  => "1003 3023"
  '-'  => "0545"
  '_'  => "0a6a"
  '+'  => "0565 3238"
  '='  => "0464 0767"
  '/'  => "500a"
  '('  => "~30050a3b"
  ')'  => "~00353a0b"
  '%'  => "7019 ~100003333010 ~665659898666"
  '°'  => "~100003333010"
  else => none
}
