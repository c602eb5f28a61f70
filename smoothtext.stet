// A lossless coder for screenshots that are full of smoothed text.

pub module

import crc
import system
import ./codec/canvas { Canvas }
import ./codec/cells
import ./codec/chooser
import ./codec/dictionary { Dictionary }
import ./codec/finder
import ./codec/packet { Header }
import ./codec/sift

pub type Side = canvas.Side

// The most bytes that the dictionary may take.
pub type MemoryLimit = dictionary.MemoryLimit

pub const default_memory_limit = 8 << 20

// `rgb` has three bytes for each pixel, row by row from the top, with no padding.
pub data Screen { width: Side, height: Side, rgb: List<u8> } where rgb.size == 3 * width * height

pub type UnpackError =
  | unknown_format
  | damaged
  | too_many_pixels(Size)  // How many the screen has.
  | needs_memory(Size)     // The limit that it was packed with.

UnpackError is Shown {
  fn text(self) -> Text {
    match self {
      :unknown_format => "this isn't a packed screen"
      :damaged => "the packed screen is damaged"
      :too_many_pixels(count) => "the screen has {count} pixels, which is more than max_pixels"
      :needs_memory(limit) => "the screen needs a memory_limit of {limit} bytes"
    }
  }
}

pub fn pack(screen: Screen, memory_limit: MemoryLimit = default_memory_limit) -> List<u8> {
  var picture = Canvas.of_rgb(screen.width, screen.height, screen.rgb)
  var dictionary = Dictionary.new(memory_limit)
  var found = finder.lift_cells(edit picture)
  sift.sift(edit found, dictionary, edit picture, sift.allowance_for(picture))
  strips = picture.write_strips()
  (cell_bytes, _) = chooser.write_cells(found, edit dictionary, edit picture)

  pixel_checksum = crc.crc32c(0, screen.rgb)
  header = Header { width: screen.width, height: screen.height, memory_limit, pixel_checksum }
  packet.write(header, strips, cell_bytes)
}

// A few bytes can stand for a huge screen, so pass `max_pixels` if they come from a stranger.
pub fn unpack(
  packed: [u8],
  memory_limit: MemoryLimit = default_memory_limit,
  max_pixels: Size = system.default_decode_limit,
) -> Screen fails UnpackError {
  if not packet.has_magic(packed) { fail :unknown_format }
  parts = packet.read(packed) else fail :damaged
  Header { width, height, pixel_checksum, .. } = parts.header
  if width * height > max_pixels { fail :too_many_pixels(width * height) }
  if parts.header.memory_limit > memory_limit { fail :needs_memory(parts.header.memory_limit) }

  var dictionary = Dictionary.new(parts.header.memory_limit)
  var picture = canvas.read_strips(width, height, parts.strips) else fail :damaged
  if not cells.read_cells(parts.cells, edit dictionary, edit picture) { fail :damaged }
  rgb = picture.to_rgb()
  if crc.crc32c(0, rgb) != pixel_checksum { fail :damaged }
  Screen { width, height, rgb }
}
