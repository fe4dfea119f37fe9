// A canvas's PNG doesn't say how large it is on paper, so this adds that.
import crc
import ./sheet { pixels_per_inch }

// A PNG always begins with this many bytes, which are its signature and its header.
pub const header_size = 33

const pixels_per_meter = u32(pixels_per_inch * 10_000 / 254)

// This goes straight after the header.
pub fn chunk() -> List<u8> {
  var body = concat(["pHYs"])
  body.put_be32(pixels_per_meter)
  body.put_be32(pixels_per_meter)
  body.push(1)  // That stands for the meter.

  var bytes = List<u8>()
  bytes.put_be32(u32(body.size - "pHYs".size))
  bytes.extend(body)
  bytes.put_be32(crc.crc32(0, body))
  bytes
}
