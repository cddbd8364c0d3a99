// The fingerprint by which a listing knows its original: a checksum, and the file's size.
import crc { Crc }

// A CRC can't see a change to data that's followed by its own CRC, if both have the same
// polynomial. So a dump doesn't use a standard one, but a primitive polynomial that was picked at
// random.
pub const own_polynomial: u32 = 0xedad_90fe

// Listings from earlier versions have the usual CRC-32.
pub const crc32_polynomial: u32 = 0xedb8_8320

// The CRC of some earlier bytes and then `data`. That of no bytes is 0.
pub spec fn crc_of(polynomial: u32, earlier: u32, data: [u8]) -> u32 {
  ~Crc.register_after(~earlier, polynomial, data, data.size)
}

// What a dump puts on a file's end line.
pub spec fn checksum_of(file: [u8]) -> u32 { crc_of(own_polynomial, 0, file) }

// What an end line says of the original. Those of earlier versions don't give its size.
pub spec data Fingerprint { polynomial: u32, checksum: Int, size: Int? }

pub spec fn Fingerprint.fits(self, original: [u8]) -> Bool {
  @checksum == crc_of(@polynomial, 0, original) and (@size is none or @size == original.size)
}

pub proof fn crcs_add_up(polynomial: u32, first: [u8], second: [u8]) {
  claim crc_of(polynomial, crc_of(polynomial, 0, first), second)
    == crc_of(polynomial, 0, first + second)

  both = first + second
  crc.register_after_split(~u32(0), polynomial, both, first.size, second.size)
  crc.register_after_prefix(~u32(0), polynomial, both, first.size, first.size)
}

// std only proves this of the standard polynomials.
pub proof fn a_changed_byte_changes_the_checksum(file: [u8], at: Int, byte: u8) {
  require 0 <= at < file.size, byte != file[at]
  claim checksum_of(file.with_item_at(at, byte)) != checksum_of(file)

  change_stays(file, at, byte, file.size)
}

spec fn register_at(file: [u8], size: Int) -> u32 {
  require size <= file.size

  Crc.register_after(~u32(0), own_polynomial, file, size)
}

proof fn change_stays(file: [u8], at: Int, byte: u8, size: Int) {
  require 0 <= at < file.size, byte != file[at], 0 <= size <= file.size
  decreases size

  spec other = file.with_item_at(at, byte)
  claim (register_at(other, size) == register_at(file, size)) == (size <= at)

  if size > 0 {
    last = size - 1
    change_stays(file, at, byte, last)
    shifts_lose_nothing(
      register_at(other, last) ^ u32(other[last]),
      register_at(file, last) ^ u32(file[last]),
      8,
    )
  }
}

proof fn shifts_lose_nothing(first: u32, second: u32, bits: Int) {
  decreases bits
  claim (Crc.shift_bits(first, own_polynomial, bits)
      == Crc.shift_bits(second, own_polynomial, bits))
    == (first == second)

  if bits > 0 {
    shifts_lose_nothing(first, second, bits - 1)
    one = Crc.shift_bits(first, own_polynomial, bits - 1)
    other = Crc.shift_bits(second, own_polynomial, bits - 1)
    prove (Crc.shift_one_bit(one, own_polynomial) == Crc.shift_one_bit(other, own_polynomial))
      == (one == other) by bits
  }
}
