// The layout of a packed screen. Numbers are little-endian.
//
//   4 bytes    "STC1"
//   2 + 2      the width and the height
//   4          the dictionary's memory limit
//   1 or 5     0 if the dictionary starts empty, or else 1 and the last 4 bytes of the screen before
//   4          the CRC-32C of the screen's RGB bytes
//   sections   each strip of the canvas, and then the cells, each as its size in LEB128 and then its bytes
//   4          the CRC-32C of everything above
import crc
import cursor
import ../codec/geometry { Side }
import ./canvas { strip_count }
import ./dictionary { MemoryLimit }

const magic = "STC1"

pub data Header {
  width: Side,
  height: Side,
  memory_limit: MemoryLimit,
  follows: u32?,
  pixel_checksum: u32,
}

pub data Packet { header: Header, strips: List<[u8]>, cells: [u8] }

pub spec fn Packet.has_every_strip(self) -> Bool {
  @strips.size == strip_count(@header.width, @header.height)
}

pub fn write(header: Header, strips: [List<u8>], cells: [u8]) -> List<u8> {
  var bytes = copy magic.bytes
  bytes.put_le16(u16(header.width))
  bytes.put_le16(u16(header.height))
  bytes.put_le32(u32(header.memory_limit))
  bytes.push(u8(Int(header.follows is not none)))
  if header.follows is some(earlier) { bytes.put_le32(earlier) }
  bytes.put_le32(header.pixel_checksum)
  for strip in strips { cursor.put_length_prefixed(edit bytes, strip) }
  cursor.put_length_prefixed(edit bytes, cells)
  bytes.put_le32(crc.crc32c(0, bytes))
  bytes
}

// A packet is known by its checksum, which depends on all those before it in its series.
pub fn id(bytes: [u8]) -> u32 { bytes.load_le32(bytes.size - 4) }

pub fn has_magic(bytes: [u8]) -> Bool { bytes.starts_with(magic) }

// Returns none if the bytes are damaged.
pub fn read(bytes: [u8]) -> Packet? {
  claim if result is some(packet) { packet.has_every_strip() }
  claim never panics
  claim terminates

  checked = try bytes.slice(0, bytes.size - 4)
  if bytes.le32(checked.size) != crc.crc32c(0, checked) { return none }
  read_fields(try checked.strip_prefix(magic)) catch _ { none }
}

fn read_fields(bytes: [u8]) -> Packet? {
  var input = cursor.new(bytes), strips = List<[u8]>()
  header = Header {
    width: input.le16(),
    height: input.le16(),
    memory_limit: input.le32(),
    follows: match input.u8() {
      0 => none
      1 => input.le32()
      else => return none
    },
    pixel_checksum: input.le32(),
  }

  for _ in 0..strip_count(header.width, header.height) { strips.push(input.length_prefixed()) }
  cells = input.length_prefixed()
  if input.is_at_end() { Packet { header, strips, cells } } else { none }
}
