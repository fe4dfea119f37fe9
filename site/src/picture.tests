// Reads the pixels of a saved PNG. It knows only the kinds that a canvas writes.
import gzip
import test_tabs { TestColor }
import ./classic
import ./plane { Point }

// Each row is a byte that says how it was packed, and then its pixels.
pub type Picture { pub width: Int, pub height: Int, channels: Int, rows: List<u8> }

pub fn Picture.new(png: [u8]) -> Picture {
  expect png[1..4] == "PNG".bytes

  // It has eight bits to a channel, is in color with or without opacity, and isn't interlaced.
  expect png[24] == 8 and png[25] is 2 | 6 and png[28] == 0
  packed = chunks(png, "IDAT")
  (width, height) = (number_at(png, 16), number_at(png, 20))
  channels = if png[25] == 6 { 4 } else { 3 }
  stride = 1 + width * channels
  var rows = gzip.decompress(packed, max_output: stride * height, format: :zlib)
  for y in 0..height { unpack_row(edit rows, y * stride, stride, channels) }
  Picture { width, height, channels, rows }
}

// All that the chunks of one kind hold.
pub fn chunks(png: [u8], kind: Str) -> List<u8> {
  var found = List<u8>(), at = 8
  while at < png.size {
    size = number_at(png, at)
    if png[at + 4..at + 8] == kind.bytes { found.extend(png[at + 8..at + 8 + size]) }
    at += size + 12
  }

  found
}

fn number_at(png: [u8], at: Int) -> Int { Int(png.be32(at) else panic("the PNG is cut short")) }

// A byte is packed as its difference from a guess, which is made from the pixels before it.
fn unpack_row(edit rows: [u8], start: Int, stride: Int, channels: Int) {
  for at in start + 1..start + stride {
    has_left = at > start + channels
    left = if has_left { Int(rows[at - channels]) } else { 0 }
    above = if start > 0 { Int(rows[at - stride]) } else { 0 }
    corner = if has_left and start > 0 { Int(rows[at - stride - channels]) } else { 0 }
    guess = match rows[start] {
      0 => 0
      1 => left
      2 => above
      3 => (left + above) / 2
      else => nearest(left + above - corner, left, above, corner)
    }

    rows[at] = u8.wrap(guess + rows[at])
  }
}

fn nearest(aim: Int, first: Int, second: Int, third: Int) -> Int {
  better = if (aim - first).abs() <= (aim - second).abs() { first } else { second }
  if (aim - better).abs() <= (aim - third).abs() { better } else { third }
}

// The colors at these points of a wide Classic.
pub fn Picture.colors_at(self, points: [Point]) -> List<TestColor> {
  points.map(spot => {
    pixel = spot * (F64(@width) / classic.width)
    (x, y) = (pixel.x.to_int_clamped(0, @width - 1), pixel.y.to_int_clamped(0, @height - 1))
    @pixel(x, y)
  })
}

pub fn Picture.pixel(self, x: Int, y: Int) -> TestColor {
  at = y * (1 + @width * @channels) + 1 + x * @channels
  opacity = if @channels == 4 { @rows[at + 3] } else { 255 }
  TestColor { r: @rows[at], g: @rows[at + 1], b: @rows[at + 2], a: opacity }
}
