// Views a vector of up to 64 bytes as lanes of another width. Passing through `bytes` costs
// nothing.

pub inline fn quarters(words: [u64; 8]) -> [u16; 32] {
  claim are_quarters(result, words)

  var bytes = [u8(0); 64]
  for k in 0..8 {
    invariant every i in 0..k { bytes.load_le64(8 * i) == words[i] }

    bytes.store_le64(8 * k, words[k])
  }

  from_bytes<32>(bytes)
}

pub inline fn from_quarters(parts: [u16; 32]) -> [u64; 8] {
  claim are_quarters(parts, result)

  bytes = to_bytes(parts)
  var words = [u64(0); 8]
  for k in 0..8 { words[k] = bytes.load_le64(8 * k) }

  words
}

pub inline fn halves<n>(words: [u32; n]) -> [u16; 2 * n] {
  claim are_halves(result, words)

  var bytes = [u8(0); 64]
  for k in 0..n {
    invariant every i in 0..k { bytes.load_le32(4 * i) == words[i] }

    bytes.store_le32(4 * k, words[k])
  }

  from_bytes<2 * n>(bytes)
}

pub inline fn from_halves<n>(parts: [u16; 2 * n]) -> [u32; n] {
  claim are_halves(parts, result)

  bytes = to_bytes(parts)
  var words = [u32(0); n]
  for k in 0..n { words[k] = bytes.load_le32(4 * k) }

  words
}

pub spec fn are_quarters(parts: [u16; 32], words: [u64; 8]) -> Bool {
  every k in 0..8 {
    words[k]
      == parts[4 * k]
        + (parts[4 * k + 1] << 16)
        + (parts[4 * k + 2] << 32)
        + (parts[4 * k + 3] << 48)
  }
}

pub spec fn are_halves(parts: [u16], words: [u32]) -> Bool {
  parts.size == 2 * words.size
    and every k in 0..words.size { words[k] == parts[2 * k] + (parts[2 * k + 1] << 16) }
}

inline fn to_bytes<n>(parts: [u16; n]) -> [u8; 64] {
  claim every j in 0..n { result.load_le16(2 * j) == parts[j] }

  var bytes = [u8(0); 64]
  for j in 0..n { bytes.store_le16(2 * j, parts[j]) }

  bytes
}

inline fn from_bytes<n>(bytes: [u8; 64]) -> [u16; n] {
  claim every j in 0..n { bytes.load_le16(2 * j) == result[j] }

  var parts = [u16(0); n]
  for j in 0..n { parts[j] = bytes.load_le16(2 * j) }
  parts
}
