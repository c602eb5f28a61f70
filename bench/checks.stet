// Small helpers that the programs here share with the package's tests.
import crc
import error
import ../smoothtext { UnpackError, Unpacker }

pub fn expect_that(is_true: Bool, statement: Str) {
  if not is_true { fail error.other("it isn't so that {statement}") }
}

// Returns the seeds of the series to draw. The program's arguments are the first and their number.
pub fn seeds_from_args() -> List<Int> {
  [first, count] =
    Env.args().filter_map(arg => arg.to_int()) else fail error.other("give two numbers")
  List.filled_by(count, i => first + i)
}

// Returns none if the screen opens.
pub fn refusal(edit unpacker: Unpacker, packed: [u8]) -> UnpackError? {
  _ = unpacker.unpack(packed) catch e { return e }
  none
}

// Changes a byte, and then mends the packet's checksum, as an attacker could.
pub fn forged(packed: [u8], at: Int, change: u8) -> List<u8> {
  var bytes = copy packed[..packed.size - 4]
  bytes[at] ^= change
  bytes.put_le32(crc.crc32c(0, bytes))
  bytes
}
