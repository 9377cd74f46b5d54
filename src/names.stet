// Hashes customers' names, both to join their parts and to find those who come back.

// A poor hash would only make those jobs slower. The last 24 bytes are read as three words, which
// overlap in a shorter name.
pub inline fn hash_name(name: [u8]) -> u64 {
  var state = u64(name.size), rest = name
  if name.size < 8 { return mix(mix(name.load_le64_padded(), 0), state) }
  while rest.size > 24 {
    state = mix(rest.load_le64(0) ^ state.rotate_left(8), rest.load_le64(8)) +% state
    rest = rest[16..]
  }

  last = rest.size - 8
  mix(mix(rest.load_le64(0), rest.load_le64(last >> 1)) +% state, rest.load_le64(last))
}

inline fn mix(left: u64, right: u64) -> u64 {
  (a, b) = (left ^ 0x9e37_79b9_7f4a_7c15, right ^ 0xd6e8_feb8_6659_fd93)
  a.mul_high(b) ^ (a *% b)
}
