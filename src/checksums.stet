// Works out the CRC-32 of two parts of a file from that of each. std can do this too, but has no
// claim for it, and it's what tells a rebuild on several cores that it has the right original.
import crc { Crc }

const polynomial: u32 = 0xedb8_8320

// What each of the register's 32 bits turns into, after some number of zeros are fed in.
type Shift = [u32; 32]

pub spec fn shifted(register: u32, bits: Int) -> u32 { Crc.shift_bits(register, polynomial, bits) }

spec fn is_shift_by(shift: Shift, bits: Int) -> Bool {
  every k in 0..32 { shift[k] == shifted(u32(1) << k, bits) }
}

pub fn combine(first: u32, second: u32, second_size: Size) -> u32 {
  claim result == shifted(first, 8 * second_size) ^ second

  var shift = shift_by_a_byte(), register = first, left = second_size
  spec var bits = 8
  while left > 0 {
    // `shift` doubles at each step, and `left` more of them remain to be applied.
    invariant bits >= 0 and is_shift_by(shift, bits)
    invariant shifted(register, bits * left) == shifted(first, 8 * second_size)

    if left % 2 == 1 {
      proof crc.shift_bits_add(register, polynomial, bits, bits * (left - 1))
      register = apply(shift, register, proof_only(Bits { count: bits }))
    }

    shift = doubled(shift, proof_only(Bits { count: bits }))
    left /= 2
    spec bits *= 2
  }

  register ^ second
}

// That's the checksum of the two parts together.
pub proof fn combines(first: [u8], second: [u8]) {
  claim shifted(crc.crc32_of(0, first), 8 * second.size) ^ crc.crc32_of(0, second)
    == crc.crc32_of(0, first + second)

  start_is_shifted(crc.crc32_of(0, first), second, second.size)
}

proof fn start_is_shifted(start: u32, data: [u8], size: Int) {
  require 0 <= size <= data.size
  decreases size
  claim Crc.register_after(~start, polynomial, data, size)
    == shifted(start, 8 * size) ^ Crc.register_after(~u32(0), polynomial, data, size)

  if size > 0 {
    start_is_shifted(start, data, size - 1)
    (mine, others) =
      (shifted(start, 8 * (size - 1)), Crc.register_after(~u32(0), polynomial, data, size - 1))
    prove (mine ^ others) ^ u32(data[size - 1]) == mine ^ (others ^ u32(data[size - 1])) by bits
    crc.shift_bits_xor(mine, others ^ u32(data[size - 1]), polynomial, 8)
    crc.shift_bits_add(start, polynomial, 8 * (size - 1), 8)
  }
}

spec data Bits { count: Int }

fn shift_by_a_byte() -> Shift {
  claim is_shift_by(result, 8)

  var shift = [u32(0); 32]
  for k in 0..32 {
    var register = u32(1) << k
    for bit in 0..8 {
      invariant register == shifted(u32(1) << k, bit)

      register = (register >> 1) ^ (polynomial *% (register & 1))
    }

    shift[k] = register
  }

  shift
}

fn doubled(shift: Shift, bits: ProofOnly<Bits>) -> Shift {
  proved require bits.count >= 0 and is_shift_by(shift, bits.count)
  claim is_shift_by(result, 2 * bits.count)

  var twice = [u32(0); 32]
  for k in 0..32 {
    proof crc.shift_bits_add(u32(1) << k, polynomial, bits.count, bits.count)
    twice[k] = apply(shift, shift[k], bits)
  }

  twice
}

// A shift is linear, so it can be applied to each of the register's bits by itself.
fn apply(shift: Shift, register: u32, bits: ProofOnly<Bits>) -> u32 {
  proved require bits.count >= 0 and is_shift_by(shift, bits.count)
  claim result == shifted(register, bits.count)

  var sum: u32 = 0
  spec var seen: u32 = 0
  proof crc.shift_bits_xor(0, 0, polynomial, bits.count)
  for k in 0..32 {
    invariant u64(seen) == u64(register) & ((u64(1) << k) - 1)
    invariant sum == shifted(seen, bits.count)

    if (register >> k) & 1 == 1 {
      proof crc.shift_bits_xor(seen, u32(1) << k, polynomial, bits.count)
      sum ^= shift[k]
      spec seen ^= u32(1) << k
    }
  }

  sum
}

test "two checksums combine into that of the whole" (first: List<u8>, second: List<u8>) {
  expect combine(crc.crc32(0, first), crc.crc32(0, second), second.size)
    == crc.crc32(0, first + second)
}

test "it agrees with std at any size" (first: u32, second: u32, size: Size) {
  expect combine(first, second, size) == u32(crc.Crc64.of(polynomial).combine(first, second, size))
}
