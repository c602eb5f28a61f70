// The first format, STC1. The package still reads it, but only the tests write it: they use this
// plain packer to make old data, and to judge the fast one's sizes.
import crc
import ../codec/geometry { Side }
import ./canvas { Canvas }
import ./cells
import ./chooser { Counts }
import ./dictionary { Dictionary }
import ./finder
import ./packet { Header, Packet }
import ./sift

pub fn pack(
  width: Side,
  height: Side,
  rgb: [u8],
  follows: u32?,
  edit dictionary: Dictionary,
) -> (List<u8>, Counts) {
  claim dictionary.limit == (old dictionary).limit

  var picture = Canvas.of_rgb(width, height, rgb)
  var found = finder.lift_cells(edit picture)
  sift.sift(edit found, dictionary, edit picture, sift.allowance_for(picture))
  strips = picture.write_strips()
  (cell_bytes, counts) = chooser.write_cells(found, edit dictionary, edit picture)

  pixel_checksum = crc.crc32c(0, rgb)
  header = Header { width, height, memory_limit: dictionary.limit, follows, pixel_checksum }
  (packet.write(header, strips, cell_bytes), counts)
}

// Returns the screen's RGB bytes, or none if the packet is damaged.
pub fn unpack(parts: Packet, edit dictionary: Dictionary) -> List<u8>? {
  proved require parts.has_every_strip()
  claim never panics
  claim terminates
  claim if result is some(rgb) { rgb.size == 3 * parts.header.width * parts.header.height }
  claim dictionary.limit == (old dictionary).limit

  var picture = try canvas.read_strips(parts.header.width, parts.header.height, parts.strips)
  if not cells.read_cells(parts.cells, edit dictionary, edit picture) { return none }
  rgb = picture.to_rgb()
  if crc.crc32c(0, rgb) == parts.header.pixel_checksum { rgb } else { none }
}
