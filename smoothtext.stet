// A lossless coder for screenshots that are full of smoothed text.

pub module

import system
import ./codec/geometry
import ./stc1/chooser
import ./stc1/dictionary { Dictionary }
import ./stc1/packet { Header }
import ./stc1/series

pub type Side = geometry.Side

// The most bytes that the dictionary may take.
pub type MemoryLimit = dictionary.MemoryLimit

pub const default_memory_limit = 8 << 20

// `rgb` has three bytes for each pixel, row by row from the top, with no padding.
pub data Screen { width: Side, height: Side, rgb: List<u8> } where rgb.size == 3 * width * height

pub type UnpackError =
  | unknown_format
  | damaged
  | out_of_order           // It follows a screen other than the one that was last unpacked.
  | too_many_pixels(Size)  // How many the screen has.
  | needs_memory(Size)     // The limit that it was packed with.

UnpackError is Shown {
  fn text(self) -> Text {
    match self {
      :unknown_format => "this isn't a packed screen"
      :damaged => "the packed screen is damaged"
      :out_of_order =>
        "the screen is part of a series, and the one before it has to be unpacked first"
      :too_many_pixels(count) => "the screen has {count} pixels, which is more than max_pixels"
      :needs_memory(limit) => "the screen needs a memory_limit of {limit} bytes"
    }
  }
}

// Packs a screen so that it can be unpacked by itself.
pub fn pack(screen: Screen, memory_limit: MemoryLimit = default_memory_limit) -> List<u8> {
  var packer = Packer.new(memory_limit)
  packer.pack(screen)
}

// A few bytes can stand for a huge screen, so pass `max_pixels` if they come from a stranger.
pub fn unpack(
  packed: [u8],
  memory_limit: MemoryLimit = default_memory_limit,
  max_pixels: Size = system.default_decode_limit,
) -> Screen fails UnpackError {
  var unpacker = Unpacker.new(memory_limit, max_pixels)
  unpacker.unpack(packed)
}

// How many of a screen's characters reused a mask, taught a new one, or were cheaper as plain
// pixels.
pub type Counts = chooser.Counts

// Packs a series of screens with one dictionary. They have to be unpacked in the same order.
pub type Packer {
  pub readonly memory_limit: MemoryLimit,
  pub readonly counts: Counts = Counts {},  // For the last screen.
  dictionary: Dictionary,
  last_id: u32? = none,
}
  claim @dictionary.limit == @memory_limit and @dictionary.memory() <= @memory_limit

pub fn Packer.new(memory_limit: MemoryLimit = default_memory_limit) -> Packer {
  claim result.memory_limit == memory_limit

  Packer { memory_limit, dictionary: Dictionary.new(memory_limit) }
}

pub fn Packer.pack(edit self, screen: Screen) -> List<u8> {
  claim @memory_limit == old @memory_limit

  (packed, counts) =
    series.pack(screen.width, screen.height, screen.rgb, @last_id, edit @dictionary)
  (@last_id, @counts) = (packet.id(packed), counts)
  packed
}

// Starts a new series, so that the next screen can be unpacked without the earlier ones.
pub fn Packer.restart(edit self) {
  claim @memory_limit == old @memory_limit

  @dictionary.forget_all()
  @last_id = none
}

pub type Unpacker {
  pub readonly memory_limit: MemoryLimit,
  max_pixels: Size,
  dictionary: Dictionary,
  last_id: u32? = none,
}
  claim @dictionary.limit <= @memory_limit and @dictionary.memory() <= @memory_limit

// It refuses screens that were packed with a larger `memory_limit`.
pub fn Unpacker.new(
  memory_limit: MemoryLimit = default_memory_limit,
  max_pixels: Size = system.default_decode_limit,
) -> Unpacker {
  claim result.memory_limit == memory_limit

  Unpacker { memory_limit, max_pixels, dictionary: Dictionary.new(0) }
}

// Takes the next screen of the series, or the first of any series. A screen that's refused doesn't
// lose the place in the series, unless its damage was disguised with a matching checksum.
pub fn Unpacker.unpack(edit self, packed: [u8]) -> Screen fails UnpackError {
  claim @memory_limit == old @memory_limit

  if not packet.has_magic(packed) { fail :unknown_format }
  parts = packet.read(packed) else fail :damaged
  Header { width, height, memory_limit, follows, .. } = parts.header
  if width * height > @max_pixels { fail :too_many_pixels(width * height) }
  if memory_limit > @memory_limit { fail :needs_memory(memory_limit) }
  if follows is not none and follows != @last_id { fail :out_of_order }

  // From here on, a failure leaves the dictionary half taught, so no screen may follow on from it.
  @last_id = none
  if follows is none {
    @dictionary = Dictionary.new(0)  // This frees the old one first, so there are never two.
    @dictionary = Dictionary.new(memory_limit)
  }

  rgb = series.unpack(parts, edit @dictionary) else fail :damaged
  @last_id = packet.id(packed)
  Screen { width, height, rgb }
}
