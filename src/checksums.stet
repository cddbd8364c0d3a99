// The checksums that, with its size, tell a rebuild that it has the right original.
import crc { Crc }
import ./model/checking { checksum_of, crc32_polynomial, crc_of, own_polynomial }

const own_crc = Crc.of(own_polynomial)

// Goes on from the checksum of the earlier bytes, or from 0.
pub fn update(earlier: u32, bytes: [u8]) -> u32 {
  claim every start: List<u8> {
    if earlier == checksum_of(start) { result == checksum_of(start + bytes) }
  } by {
    checking.crcs_add_up(own_polynomial, start, bytes)
  }

  ~own_crc.update_raw(~earlier, bytes)
}

// What an end line says of the original. A dump gives its size, since a CRC can miss any number of
// zeros. The other two are from earlier versions.
pub type Fingerprint = sized(size: Size, own: u32) | own(u32) | crc32(u32)

pub spec fn Fingerprint.reading(self) -> checking.Fingerprint {
  match self {
    :sized(size, checksum) => checking.Fingerprint {
      polynomial: own_polynomial,
      checksum,
      size: Int(size),
    }
    :own(checksum) => checking.Fingerprint { polynomial: own_polynomial, checksum, size: none }
    :crc32(checksum) => checking.Fingerprint { polynomial: crc32_polynomial, checksum, size: none }
  }
}

// A rebuild keeps both, since only the listing's last line says which one it needs.
pub data Checksums { own: u32 = 0, crc32: u32 = 0 }

pub spec fn Checksums.are_of(self, bytes: [u8]) -> Bool {
  opaque

  claim if bytes.is_empty() { result == (@own == 0 and @crc32 == 0) }

  @own == checksum_of(bytes) and @crc32 == crc_of(crc32_polynomial, 0, bytes)
}

// Whether an end line fits a file that has these checksums and this size.
pub fn Fingerprint.fits(self, checksums: Checksums, file_size: Size) -> Bool {
  claim every file: List<u8> {
    if checksums.are_of(file) and file_size == file.size { result == @reading().fits(file) }
  }

  match self {
    :sized(size, checksum) => size == file_size and checksum == checksums.own
    :own(checksum) => checksum == checksums.own
    :crc32(checksum) => checksum == checksums.crc32
  }
}

pub fn Checksums.after(self, bytes: [u8]) -> Checksums {
  claim every earlier: List<u8> {
    if @are_of(earlier) { result.are_of(earlier + bytes) }
  } by {
    checking.crcs_add_up(own_polynomial, earlier, bytes)    // for `own`
    checking.crcs_add_up(crc32_polynomial, earlier, bytes)  // for `crc32`
  }

  Checksums { own: update(@own, bytes), crc32: crc.crc32(@crc32, bytes) }
}

pub fn Checksums.followed_by(self, next: Checksums, next_size: Size) -> Checksums {
  claim every first: List<u8> {
    every second: List<u8> {
      if @are_of(first) and next.are_of(second) and second.size == next_size {
        result.are_of(first + second)
      }
    }
  } by {
    combines(own_polynomial, first, second)    // for `own`
    combines(crc32_polynomial, first, second)  // for `crc32`
  }

  Checksums {
    own: combine(own_polynomial, @own, next.own, next_size),
    crc32: combine(crc32_polynomial, @crc32, next.crc32, next_size),
  }
}

// What each of the register's 32 bits turns into, after some number of zeros are fed in.
type Shift = [u32; 32]

spec fn shifted(polynomial: u32, register: u32, bits: Int) -> u32 {
  Crc.shift_bits(register, polynomial, bits)
}

spec fn is_shift_by(polynomial: u32, shift: Shift, bits: Int) -> Bool {
  every k in 0..32 { shift[k] == shifted(polynomial, u32(1) << k, bits) }
}

// Works out the CRC of two parts of a file from that of each. std can do this too, but has no claim
// for it.
fn combine(polynomial: u32, first: u32, second: u32, second_size: Size) -> u32 {
  claim result == shifted(polynomial, first, 8 * second_size) ^ second

  var shift = shift_by_a_byte(polynomial), register = first, left = second_size
  spec var bits = 8
  while left > 0 {
    // `shift` doubles at each step, and `left` more of them remain to be applied.
    invariant bits >= 0 and is_shift_by(polynomial, shift, bits)
    invariant shifted(polynomial, register, bits * left)
      == shifted(polynomial, first, 8 * second_size)

    if left % 2 == 1 {
      proof crc.shift_bits_add(register, polynomial, bits, bits * (left - 1))
      register = apply(shift, register, proof_only(Bits { polynomial, count: bits }))
    }

    shift = doubled(shift, proof_only(Bits { polynomial, count: bits }))
    left /= 2
    spec bits *= 2
  }

  register ^ second
}

// That's the checksum of the two parts together.
proof fn combines(polynomial: u32, first: [u8], second: [u8]) {
  claim shifted(polynomial, crc_of(polynomial, 0, first), 8 * second.size)
      ^ crc_of(polynomial, 0, second)
    == crc_of(polynomial, 0, first + second)

  checking.crcs_add_up(polynomial, first, second)
  start_is_shifted(polynomial, crc_of(polynomial, 0, first), second, second.size)
}

proof fn start_is_shifted(polynomial: u32, start: u32, data: [u8], size: Int) {
  require 0 <= size <= data.size
  decreases size
  claim Crc.register_after(~start, polynomial, data, size)
    == shifted(polynomial, start, 8 * size) ^ Crc.register_after(~u32(0), polynomial, data, size)

  if size > 0 {
    start_is_shifted(polynomial, start, data, size - 1)
    (mine, others) = (
      shifted(polynomial, start, 8 * (size - 1)),
      Crc.register_after(~u32(0), polynomial, data, size - 1),
    )
    prove (mine ^ others) ^ u32(data[size - 1]) == mine ^ (others ^ u32(data[size - 1])) by bits
    crc.shift_bits_xor(mine, others ^ u32(data[size - 1]), polynomial, 8)
    crc.shift_bits_add(start, polynomial, 8 * (size - 1), 8)
  }
}

spec data Bits { polynomial: u32, count: Int }

fn shift_by_a_byte(polynomial: u32) -> Shift {
  claim is_shift_by(polynomial, result, 8)

  var shift = [u32(0); 32]
  for k in 0..32 {
    var register = u32(1) << k
    for bit in 0..8 {
      invariant register == shifted(polynomial, u32(1) << k, bit)

      register = (register >> 1) ^ (polynomial *% (register & 1))
    }

    shift[k] = register
  }

  shift
}

fn doubled(shift: Shift, bits: ProofOnly<Bits>) -> Shift {
  proved require bits.count >= 0 and is_shift_by(bits.polynomial, shift, bits.count)
  claim is_shift_by(bits.polynomial, result, 2 * bits.count)

  var twice = [u32(0); 32]
  for k in 0..32 {
    proof crc.shift_bits_add(u32(1) << k, bits.polynomial, bits.count, bits.count)
    twice[k] = apply(shift, shift[k], bits)
  }

  twice
}

// A shift is linear, so it can be applied to each of the register's bits by itself.
fn apply(shift: Shift, register: u32, bits: ProofOnly<Bits>) -> u32 {
  proved require bits.count >= 0 and is_shift_by(bits.polynomial, shift, bits.count)
  claim result == shifted(bits.polynomial, register, bits.count)

  var sum: u32 = 0
  spec var seen: u32 = 0
  proof crc.shift_bits_xor(0, 0, bits.polynomial, bits.count)
  for k in 0..32 {
    invariant u64(seen) == u64(register) & ((u64(1) << k) - 1)
    invariant sum == shifted(bits.polynomial, seen, bits.count)

    if (register >> k) & 1 == 1 {
      proof crc.shift_bits_xor(seen, u32(1) << k, bits.polynomial, bits.count)
      sum ^= shift[k]
      spec seen ^= u32(1) << k
    }
  }

  sum
}

test "two checksums combine into that of the whole" (first: List<u8>, second: List<u8>) {
  empty = Checksums {}
  expect empty.after(first).followed_by(empty.after(second), second.size)
    == empty.after(first + second)
}

test "checksums combine as std's do, at any size" (first: u32, second: u32, size: Size) {
  polynomial = each(own_polynomial, crc32_polynomial)
  expect combine(polynomial, first, second, size)
    == u32(crc.Crc64.of(polynomial).combine(first, second, size))
}
