// A lossless coder for screenshots that are full of smoothed text.

pub module

import system
import ./codec/chooser
import ./codec/dictionary { Dictionary }
import ./codec/forgetting { Forgetting }
import ./codec/geometry
import ./codec/kept { Kept }
import ./codec/packet { Header }
import ./codec/picture { Picture }
import ./codec/series { Packed }
import ./stc1/dictionary as stc1_dictionary
import ./stc1/packet as stc1_packet
import ./stc1/series as stc1_series

pub type Side = geometry.Side

// The most bytes that the dictionary may take.
pub type MemoryLimit = dictionary.MemoryLimit

pub const default_memory_limit = 8 << 20

// The most bytes that may be kept of the last screen, apart from the dictionary. A screen is kept
// if it fits at three bytes a pixel, and then the next one pays only for what has changed.
pub type ScreenAllowance = kept.ScreenAllowance

// How many screens a series has before the packer starts another. With 0, it never does.
pub type SeriesLength = Int where 0 <= it <= 0xffff_ffff

// An unchanged screen may take only this many bytes, if it has no more pixels than a 4K one.
const max_unchanged_bytes = 256
const max_unchanged_pixels = 3840 * 2160

// `rgb` has three bytes for each pixel, row by row from the top, with no padding.
pub data Screen { width: Side, height: Side, rgb: List<u8> } where rgb.size == 3 * width * height

pub type UnpackError =
  | unknown_format
  | damaged
  | out_of_order           // It follows a screen other than the one that was last unpacked.
  | too_many_pixels(Size)  // How many the screen has.
  | needs_memory(Size)     // The limit that it was packed with.
  | needs_allowance(Size)  // The bytes of the last screen, which it takes pixels from.

UnpackError is Shown {
  fn text(self) -> Text {
    match self {
      :unknown_format => "this isn't a packed screen"
      :damaged => "the packed screen is damaged"
      :out_of_order =>
        "the screen is part of a series, and the one before it has to be unpacked first"
      :too_many_pixels(count) => "the screen has {count} pixels, which is more than max_pixels"
      :needs_memory(limit) => "the screen needs a memory_limit of {limit} bytes"
      :needs_allowance(size) => "the screen needs a screen_allowance of {size} bytes"
    }
  }
}

// Packs a screen so that it can be unpacked by itself.
pub fn pack(screen: Screen, memory_limit: MemoryLimit = default_memory_limit) -> List<u8> {
  var packer = Packer.new(memory_limit)
  packer.pack(screen)
}

// A few bytes can stand for a huge screen, so pass `max_pixels` if they come from a stranger.
pub fn unpack(
  packed: [u8],
  memory_limit: MemoryLimit = default_memory_limit,
  max_pixels: Size = system.default_decode_limit,
) -> Screen fails UnpackError {
  claim never panics
  claim terminates

  var unpacker = Unpacker.new(memory_limit, max_pixels)
  unpacker.unpack(packed)
}

// How many of a screen's characters reused a mask, taught a new one, or were cheaper as plain
// pixels.
pub type Counts = chooser.Counts

// Packs a series of screens with one dictionary. They have to be unpacked in the same order.
pub type Packer {
  pub readonly memory_limit: MemoryLimit,
  pub readonly counts: Counts = Counts {},    // For the last screen.
  pub readonly pixels_taken: Size = 0,        // How many of its pixels came from the one before.
  pub readonly started_series: Bool = false,  // Whether it can be unpacked alone.
  dictionary: Dictionary,
  kept: Kept,
  series_length: SeriesLength,
  series_size: Int = 0,  // How many screens this series has so far.
  last_id: u32? = none,
  overdue: Forgetting = :nothing,
}
  claim @dictionary.limit == @memory_limit and @dictionary.memory() <= @memory_limit
  claim @series_size >= 0 and (@series_size == 0) == (@last_id is none)

pub fn Packer.new(
  memory_limit: MemoryLimit = default_memory_limit,
  screen_allowance: ScreenAllowance = 0,
  series_length: SeriesLength = 0,
) -> Packer {
  claim result.memory_limit == memory_limit and result.kept.allowance == screen_allowance
  claim result.series_length == series_length and result.series_size == 0
  claim not result.started_series

  Packer {
    memory_limit,
    dictionary: Dictionary.new(memory_limit),
    kept: Kept.new(screen_allowance),
    series_length,
  }
}

// If the series is full, this screen starts another. But an unchanged one has to stay small. If it
// wouldn't be, the series goes on until a screen differs.
pub fn Packer.pack(edit self, screen: Screen) -> List<u8> {
  claim @memory_limit == old @memory_limit and @kept.allowance == old @kept.allowance
  claim @series_length == old @series_length
  claim @series_size == if @started_series { 1 } else { old @series_size + 1 }
  claim series.try_to_pack.calls.size <= 3

  // A series starts when it's first, restarted or full, and never early.
  claim if old @series_size == 0 { @started_series }
  claim if @started_series {
    old @series_size == 0 or 0 < @series_length <= old @series_size
  }

  // All that a series has beyond its length is copies of its last screen.
  claim if 0 < @series_length < @series_size {
    (old @kept).source_for(screen.width, screen.height) is some(last) and last.rgb == screen.rgb
  }

  picture = Picture { width: screen.width, height: screen.height, rgb: screen.rgb }
  var alone: Packed? = none
  if 0 < @series_length <= @series_size {
    if not @must_stay_small(picture) {
      @restart()
    } else if @series_size == @series_length {
      // Once is enough, since the same screen would be as large again.
      alone = @pack_alone_if_small(picture)
    }
  }

  @started_series = @last_id is none or alone is not none
  @series_size = if @started_series { 1 } else { @series_size + 1 }
  last = @kept.source_for(screen.width, screen.height)
  packed = take alone else series.pack(picture, @last_id, @overdue, edit @dictionary, last)
  @kept.keep(picture)
  @pixels_taken = packed.pixels_taken
  (@last_id, @counts, @overdue) = (packet.id(packed.bytes), packed.counts, packed.overdue)
  take packed.bytes
}

fn Packer.must_stay_small(self, picture: Picture) -> Bool {
  picture.width * picture.height <= max_unchanged_pixels
    and @kept.source_for(picture.width, picture.height) is some(last)
    and last.rgb == picture.rgb
}

// This loses the series' dictionary even if it returns none. All that's left of a full series is
// repeats, which don't use it.
fn Packer.pack_alone_if_small(edit self, picture: Picture) -> Packed? {
  @dictionary.forget(0)
  packed = series.pack(picture, none, :nothing, edit @dictionary)
  if packed.bytes.size <= max_unchanged_bytes { packed } else { none }
}

// Starts a new series, so that the next screen can be unpacked without the earlier ones.
pub fn Packer.restart(edit self) {
  claim @memory_limit == old @memory_limit and @kept.allowance == old @kept.allowance
  claim @series_length == old @series_length and @series_size == 0
  claim @started_series == old @started_series

  @dictionary.forget(0)
  @kept.forget()
  (@series_size, @last_id, @overdue) = (0, none, :nothing)
}

// It holds a dictionary for one format at a time, and the other's limit is zero.
pub type Unpacker {
  pub readonly memory_limit: MemoryLimit,
  max_pixels: Size,
  kept: Kept,
  dictionary: Dictionary = Dictionary.new(0),
  stc1_dictionary: stc1_dictionary.Dictionary = stc1_dictionary.Dictionary.new(0),
  last: (Format, u32)? = none,
}
  claim @dictionary.limit + @stc1_dictionary.limit <= @memory_limit
  claim @dictionary.memory() + @stc1_dictionary.memory() <= @memory_limit
  claim @dictionary.is_sound()

type Format = stc1 | stc2

// It refuses screens that were packed with a larger `memory_limit`, and those that take pixels from
// a screen that its `screen_allowance` can't hold. The rest of that series is then out of order.
pub fn Unpacker.new(
  memory_limit: MemoryLimit = default_memory_limit,
  max_pixels: Size = system.default_decode_limit,
  screen_allowance: ScreenAllowance = 0,
) -> Unpacker {
  claim result.memory_limit == memory_limit and result.kept.allowance == screen_allowance

  Unpacker { memory_limit, max_pixels, kept: Kept.new(screen_allowance) }
}

// Takes the next screen of the series, or the first of any series. A screen that's refused doesn't
// lose the place in the series or the kept screen, unless its damage was disguised with a matching
// checksum.
pub fn Unpacker.unpack(edit self, packed: [u8]) -> Screen fails UnpackError {
  claim never panics
  claim terminates
  claim @memory_limit == old @memory_limit and @kept.allowance == old @kept.allowance
  claim if fails :needs_allowance(_) or fails :out_of_order { identical(self, old self) }

  if stc1_packet.has_magic(packed) { return @unpack_stc1(packed) }
  if not packet.has_magic(packed) { fail :unknown_format }
  parts = packet.read(packed) else fail :damaged
  Header { kind, width, height, memory_limit, follows, .. } = parts.header
  @begin(:stc2, width * height, memory_limit, follows, kind.takes_pixels)
  last: [u8] = @kept.source_for(width, height)?.rgb else []
  rgb = series.unpack(parts, edit @dictionary, last) else fail :damaged
  @kept.keep(Picture { width, height, rgb })
  @last = (:stc2, packet.id(packed))
  Screen { width, height, rgb }
}

// Unpacks what earlier versions packed.
fn Unpacker.unpack_stc1(edit self, packed: [u8]) -> Screen fails UnpackError {
  claim @memory_limit == old @memory_limit and @kept.allowance == old @kept.allowance

  parts = stc1_packet.read(packed) else fail :damaged
  stc1_packet.Header { width, height, memory_limit, follows, .. } = parts.header
  @begin(:stc1, width * height, memory_limit, follows, takes_pixels: false)
  rgb = stc1_series.unpack(parts, edit @stc1_dictionary) else fail :damaged
  @last = (:stc1, stc1_packet.id(packed))
  Screen { width, height, rgb }
}

// Checks a screen's header, and starts a new dictionary if the screen starts a series.
fn Unpacker.begin(
  edit self,
  format: Format,
  pixels: Size,
  memory_limit: MemoryLimit,
  follows: u32?,
  takes_pixels: Bool,
) fails UnpackError {
  claim @memory_limit == old @memory_limit and @kept.allowance == old @kept.allowance

  if pixels > @max_pixels { fail :too_many_pixels(pixels) }
  if memory_limit > @memory_limit { fail :needs_memory(memory_limit) }
  if takes_pixels and 3 * pixels > @kept.allowance { fail :needs_allowance(3 * pixels) }
  if follows is some(id) and @last != (format, id) { fail :out_of_order }

  // From here on, a failure leaves the dictionary half taught, so no screen may follow on from it.
  @last = none
  if follows is none {
    @kept.forget()

    // This frees the old one first, so there are never two.
    @dictionary = Dictionary.new(0)
    @stc1_dictionary = stc1_dictionary.Dictionary.new(0)
    match format {
      :stc1 => @stc1_dictionary = stc1_dictionary.Dictionary.new(memory_limit)
      :stc2 => @dictionary = Dictionary.new(memory_limit)
    }
  }
}
