// A picture whose pixels are positions in a palette, with rectangles and lettering.

pub type Color = u8 where it < 16

pub type Canvas { pub readonly width: Size, pub readonly height: Size, pixels: List<Color> }
  claim @pixels.size == @width * @height

// This is none outside the canvas.
pub spec fn Canvas.pixel(self, x: Int, y: Int) -> Color? {
  if 0 <= x < @width and 0 <= y < @height { @pixels.get(y * @width + x) } else { none }
}

// Whether any pixel that has changed now has this color.
pub spec fn Canvas.only_gains(self, color: Color, earlier: Canvas) -> Bool {
  @width == earlier.width and @height == earlier.height and every x: Int, y: Int {
    @pixel(x, y) == earlier.pixel(x, y) or @pixel(x, y) == some(color)
  }
}

const dot = 2  // pixels across one dot of a letter
pub const letter_width = 6 * dot
pub const letter_height = 7 * dot

pub fn Canvas.new(width: Size, height: Size, background: Color) -> Canvas {
  Canvas { width, height, pixels: List.filled(width * height, background) }
}

pub fn Canvas.row(self, y: Int) -> [Color] { @pixels[y * @width..(y + 1) * @width] }

// Whatever falls outside the canvas is cut off.
pub fn Canvas.fill(edit self, left: Int, top: Int, width: Int, height: Int, color: Color) {
  claim @only_gains(color, old self)
  claim every x: Int, y: Int {
    if not (left <= x < left + width and top <= y < top + height) {
      @pixel(x, y) == (old self).pixel(x, y)
    }
  }

  for y in max(top, 0)..min(top + height, @height) {
    for x in max(left, 0)..min(left + width, @width) { @pixels[y * @width + x] = color }
  }
}

// Draws a row of squares, which have to be inside the canvas.
pub fn Canvas.fill_squares(edit self, left: Int, top: Int, size: Int, colors: [Color]) {
  require 0 <= left, left + colors.size * size <= @width, 0 <= top, top + size <= @height, size >= 1

  claim @width == old @width and @height == old @height
  claim every x: Int, y: Int {
    if y < top { @pixel(x, y) == (old self).pixel(x, y) }
  }

  claim every y in top..top + size {
    every x in 0..colors.size * size { @pixel(left + x, y) == colors.get(x / size) }
  }

  edit first = @pixels[top * @width + left..][..colors.size * size]
  for at, color in colors { first.chunk(at, size).fill(color) }
  for y in top + 1..top + size {
    @pixels.copy_items(top * @width + left, y * @width + left, colors.size * size)
  }
}

// Letters are drawn as capitals.
pub fn Canvas.write(edit self, left: Int, top: Int, text: Str, color: Color) {
  claim @only_gains(color, old self)

  for at, letter in text.bytes {
    dots = glyph(letter)
    for x in 0..5 {
      for y in 0..7 {
        if ((dots >> (8 * (4 - x) + y)) & 1) == 1 {
          @fill(left + at * letter_width + x * dot, top + y * dot, dot, dot, color)
        }
      }
    }
  }
}

// Each byte is one of five columns, from the left, and its lowest bit is the top dot.
table glyph(letter: u8) -> u64 {
  ' '  => 0
  '-'  => 0x08_08_08_08_08
  '.'  => 0x00_60_60_00_00
  '/'  => 0x20_10_08_04_02
  '0'  => 0x3e_41_41_41_3e
  '1'  => 0x00_42_7f_40_00
  '2'  => 0x42_61_51_49_46
  '3'  => 0x22_41_49_49_36
  '4'  => 0x18_14_12_7f_10
  '5'  => 0x27_45_45_45_39
  '6'  => 0x3e_49_49_49_30
  '7'  => 0x01_71_09_05_03
  '8'  => 0x36_49_49_49_36
  '9'  => 0x06_49_49_49_3e
  'a'  => 0x7e_09_09_09_7e
  'b'  => 0x7f_49_49_49_36
  'c'  => 0x3e_41_41_41_22
  'd'  => 0x7f_41_41_22_1c
  'e'  => 0x7f_49_49_49_41
  'f'  => 0x7f_09_09_09_01
  'g'  => 0x3e_41_49_49_7a
  'h'  => 0x7f_08_08_08_7f
  'i'  => 0x00_41_7f_41_00
  'j'  => 0x20_40_41_3f_01
  'k'  => 0x7f_08_14_22_41
  'l'  => 0x7f_40_40_40_40
  'm'  => 0x7f_02_0c_02_7f
  'n'  => 0x7f_04_08_10_7f
  'o'  => 0x3e_41_41_41_3e
  'p'  => 0x7f_09_09_09_06
  'q'  => 0x3e_41_51_21_5e
  'r'  => 0x7f_09_19_29_46
  's'  => 0x26_49_49_49_32
  't'  => 0x01_01_7f_01_01
  'u'  => 0x3f_40_40_40_3f
  'v'  => 0x1f_20_40_20_1f
  'w'  => 0x3f_40_38_40_3f
  'x'  => 0x63_14_08_14_63
  'y'  => 0x03_04_78_04_03
  'z'  => 0x61_51_49_45_43
  else => panic("there's no glyph for this character")
}

test "letters are the right way up, and are cut off at the edge" {
  var drawn = Canvas(10, 13, 0)
  drawn.write(0, 0, "l7", 1)
  expect drawn.row(0) == [1, 1, 0, 0, 0, 0, 0, 0, 0, 0]
  expect drawn.row(12) == [1, 1, 1, 1, 1, 1, 1, 1, 1, 1]
}
