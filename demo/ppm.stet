// Reads binary PPM files, which most image tools can write.
import ../smoothtext { Screen, Side }

const blanks = ascii_set(" \t\r\n")

// Returns none unless it's a P6 file with a byte for each channel.
pub fn read(bytes: [u8]) -> Screen? {
  (width, after_width) = try next_number(try bytes.strip_prefix("P6"))
  (height, after_height) = try next_number(after_width)
  (brightest, rgb) = try next_number(after_height)
  if brightest != 255 or rgb.size != 3 * width * height { return none }
  Screen { width, height, rgb }
}

// Passes over any comments, and returns the number and what follows the one blank after it.
fn next_number(bytes: [u8]) -> (Side, [u8])? {
  var rest = bytes.trim_start()
  while rest.starts_with("#") { rest = (try rest.cut('\n').1).trim_start() }
  (digits, after) = rest.cut_in(blanks)
  (try Side.of(try digits.parse_digits(10)), try after)
}
