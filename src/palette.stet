// The paint that stands for each letter in a picture.

pub data Paint { red: u8, green: u8, blue: u8 }

fn paint_of(rgb: Int) -> Paint {
  Paint { red: u8.wrap(rgb >> 16), green: u8.wrap(rgb >> 8), blue: u8.wrap(rgb) }
}

// Reads the form #rrggbb.
pub fn parse_paint(text: Str) -> Paint? {
  digits = try text.strip_prefix("#")
  if digits.size != 6 { return none }
  paint_of(try digits.parse_digits(16))
}

pub fn Paint.hex(self) -> Text { "#{@red.hex(2)}{@green.hex(2)}{@blue.hex(2)}" }

// Whether marks on this paint are easier to see in white than in black.
pub fn Paint.is_dark(self) -> Bool { 3 * Int(@red) + 6 * Int(@green) + Int(@blue) < 1400 }

// One for each letter from a to z. Where a letter begins the name of a color, it gets that color.
const stones: [Int; 26] = [
  0xe6d3ab, 0x2d5a8a, 0xb9563a, 0x3b3a42, 0x2f8a68, 0xb04a86, 0x5b8447, 0xd9a441, 0x40407f,
  0x74b39a, 0x26242a, 0xb5c45c, 0x7a2c38, 0x1f3150, 0xe0853a, 0x74508f, 0xdcc3c0, 0xb23a30,
  0x97a0a8, 0x2a8088, 0x77553a, 0xa48ac4, 0xf5f0e3, 0x6e6a60, 0xecc450, 0x86b7dc,
]

fn toward(level: u8, target: u8) -> u8 { u8((2 * Int(level) + target) / 3) }

// Moves a paint a third of the way to white if it's dark, and to black if it isn't.
fn Paint.second_shade(self) -> Paint {
  target: u8 = if @is_dark() { 255 } else { 0 }
  Paint { red: toward(@red, target), green: toward(@green, target), blue: toward(@blue, target) }
}

// A capital looks like its small letter, unless the chart uses both.
pub fn default_paint(letter: u8, used: Set<u8>) -> Paint {
  small = letter.lower_ascii()
  paint = paint_of(stones[small - 'a'])
  if letter != small and used.has(small) { paint.second_shade() } else { paint }
}

test "a paint reads back as it's written" (paint: Paint) {
  expect parse_paint(paint.hex()) == paint
}

test "only #rrggbb is a paint" {
  expect parse_paint("#B23A30") == Paint { red: 178, green: 58, blue: 48 }
  expect parse_paint(each("b23a30", "#fff", "#+23a30", "#b23a3g", "red", "")) is none
}

test "no two letters of one chart look the same" {
  letters = List.filled_by(26, at => u8(65 + at)) + List.filled_by(26, at => u8(97 + at))
  used = Set.of(letters)
  expect Set.of(letters.map(letter => default_paint(letter, used))).size == 52
  expect default_paint('R', Set()) == default_paint('r', Set())
}
