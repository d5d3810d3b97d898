// Hashes text. Most names are short, so every size from 4 to 16 bytes takes the same branches.

// Any odd numbers with about half of their bits set would do.
const first_salt: u64 = 0x9e37_79b9_7f4a_7c15
const second_salt: u64 = 0xc2b2_ae3d_27d4_eb4f

internal inline fn of_bytes(bytes: [u8]) -> u32 {
  size = bytes.size
  if size < 4 or size > 16 { return of_unusual_size(bytes) }

  // These four words overlap as much as they need to, and cover every byte.
  inset = (size >> 3) * 4
  front = (u64(bytes.load_le32(0)) << 32) | bytes.load_le32(inset)
  back = (u64(bytes.load_le32(size - 4)) << 32) | bytes.load_le32(size - 4 - inset)
  finish(fold(front, back), size)
}

fn of_unusual_size(bytes: [u8]) -> u32 {
  size = bytes.size
  if size == 0 { return 0 }
  if size < 4 {
    return finish(fold((u64(bytes[0]) << 8) | bytes[size / 2], bytes[size - 1]), size)
  }

  var state = u64(0)
  for at in 0..size - 16 by 16 {
    state = fold(bytes.load_le64(at), bytes.load_le64(at + 8) ^ state)
  }

  finish(fold(bytes.load_le64(size - 16), bytes.load_le64(size - 8) ^ state), size)
}

// Multiplies two words, and lays the halves of the product over each other.
inline fn fold(first: u64, second: u64) -> u64 {
  (left, right) = (first ^ first_salt, second ^ second_salt)
  (left *% right) ^ left.mul_high(right)
}

inline fn finish(state: u64, size: Size) -> u32 { u32.wrap(fold(state, u64(size))) }
