// The layout of a packed screen. Numbers are little-endian.
//
//   4 bytes    the Kind's magic. A series may have any of them.
//   2 + 2      the width and the height
//   4          the dictionary's memory limit
//   1 or 5     0 if a series starts here, or else 1 + a Forgetting and the last 4 bytes of the screen before
//   4          the CRC-32C of each strip's CRC-32C of its RGB bytes
//   sections   each strip, and then the lessons, each as its size in LEB128 and then its bytes.
//              A kind that takes pixels has the moves after those. A repeat's are all empty.
//   4          the CRC-32C of everything above
import crc
import cursor
import ./dictionary { MemoryLimit }
import ./forgetting { Forgetting }
import ./geometry { Side }
import ./strips { Strips }

// A page is one of subpixel text, and a repeat has just the pixels of the screen before.
pub table Kind     | magic: Str | is_page: Bool | takes_pixels: Bool {
  board            | "STC2"     | false         | false
  page             | "STCP"     | true          | false
  board_with_moves | "STCM"     | false         | true
  page_with_moves  | "STCQ"     | true          | true
  repeat           | "STCR"     | false         | true
}

pub table Kind.of(is_page: Bool, has_moves: Bool) -> Kind {
  false | false => :board
  true  | false => :page
  false | true  => :board_with_moves
  true  | true  => :page_with_moves
}

pub data Header {
  kind: Kind,
  width: Side,
  height: Side,
  memory_limit: MemoryLimit,
  follows: u32?,
  forgetting: Forgetting,
  pixel_checksum: u32,
}

pub data Packet { header: Header, strips: List<[u8]>, lessons: [u8], moves: [u8] = [] }

pub spec fn Packet.has_every_strip(self) -> Bool {
  @strips.size == (Strips { width: @header.width, height: @header.height }).count()
}

pub fn write(packet: Packet) -> List<u8> {
  Header { kind, width, height, memory_limit, follows, forgetting, pixel_checksum } = packet.header
  var bytes = List<u8>()
  bytes.reserve_exact(
    32 + packet.strips.sum(strip => 4 + strip.size) + packet.lessons.size + packet.moves.size
  )
  bytes.extend(kind.magic)
  bytes.put_le16(u16(width))
  bytes.put_le16(u16(height))
  bytes.put_le32(u32(memory_limit))
  bytes.push(if follows is none { 0 } else { u8(1 + Int(forgetting)) })
  if follows is some(earlier) { bytes.put_le32(earlier) }
  bytes.put_le32(pixel_checksum)
  for strip in packet.strips { cursor.put_length_prefixed(edit bytes, strip) }
  cursor.put_length_prefixed(edit bytes, packet.lessons)
  if kind.takes_pixels { cursor.put_length_prefixed(edit bytes, packet.moves) }
  bytes.put_le32(crc.crc32c(0, bytes))
  bytes
}

// A packet is known by its checksum, which depends on all those before it in its series.
pub fn id(bytes: [u8]) -> u32 { bytes.load_le32(bytes.size - 4) }

pub fn has_magic(bytes: [u8]) -> Bool { kind_of(bytes) is not none }

fn kind_of(bytes: [u8]) -> Kind? { Kind.all.first_where(kind => bytes.starts_with(kind.magic)) }

// Returns none if the bytes are damaged.
pub fn read(bytes: [u8]) -> Packet? {
  claim if result is some(packet) { packet.has_every_strip() }
  claim never panics
  claim terminates

  checked = try bytes.slice(0, bytes.size - 4)
  if bytes.le32(checked.size) != crc.crc32c(0, checked) { return none }
  read_fields(checked) catch _ { none }
}

fn read_fields(bytes: [u8]) -> Packet? {
  var input = cursor.new(bytes), strips = List<[u8]>()
  kind = try kind_of(input.bytes(4))
  (width, height, memory_limit, link) = (input.le16(), input.le16(), input.le32(), input.u8())
  header = Header {
    kind,
    width,
    height,
    memory_limit,
    follows: if link == 0 { none } else { input.le32() },
    forgetting: if link == 0 { :nothing } else { try Forgetting.all.get(link - 1) },
    pixel_checksum: input.le32(),
  }

  for _ in 0..(Strips { width, height }).count() { strips.push(input.length_prefixed()) }
  lessons = input.length_prefixed()
  moves: [u8] = if kind.takes_pixels { input.length_prefixed() } else { [] }
  if input.is_at_end() { Packet { header, strips, lessons, moves } } else { none }
}
