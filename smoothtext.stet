// A lossless coder for screenshots that are full of smoothed text.

pub module

import crc
import system
import ./codec/canvas { Canvas }
import ./codec/packet { Header }

pub type Side = canvas.Side

// `rgb` has three bytes for each pixel, row by row from the top, with no padding.
pub data Screen { width: Side, height: Side, rgb: List<u8> } where rgb.size == 3 * width * height

pub type UnpackError =
  | unknown_format
  | damaged
  | too_many_pixels(Size)  // How many the screen has.

UnpackError is Shown {
  fn text(self) -> Text {
    match self {
      :unknown_format => "this isn't a packed screen"
      :damaged => "the packed screen is damaged"
      :too_many_pixels(count) => "the screen has {count} pixels, which is more than max_pixels"
    }
  }
}

pub fn pack(screen: Screen) -> List<u8> {
  var picture = Canvas.of_rgb(screen.width, screen.height, screen.rgb)
  pixel_checksum = crc.crc32c(0, screen.rgb)
  header = Header { width: screen.width, height: screen.height, pixel_checksum }
  packet.write(header, picture.write_strips())
}

// A few bytes can stand for a huge screen, so pass `max_pixels` if they come from a stranger.
pub fn unpack(packed: [u8], max_pixels: Size = system.default_decode_limit) -> Screen
    fails UnpackError {
  if not packet.has_magic(packed) { fail :unknown_format }
  parts = packet.read(packed) else fail :damaged
  Header { width, height, pixel_checksum } = parts.header
  if width * height > max_pixels { fail :too_many_pixels(width * height) }

  picture = canvas.read_strips(width, height, parts.strips) else fail :damaged
  rgb = picture.to_rgb()
  if crc.crc32c(0, rgb) != pixel_checksum { fail :damaged }
  Screen { width, height, rgb }
}
