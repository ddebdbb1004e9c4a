// What's around a save's contents. Every version has to keep this layout, so that an earlier one
// can tell a later save from a damaged one. Numbers are big-endian.
//
//     "norepeat" | version: 4 bytes | the contents' size: 8 | contents | CRC-64 of all that: 8
import crc

const magic = "norepeat"
const version_at = 8
const size_at = 12
const contents_at = 20
const checksum_size = 8

pub data Envelope { version: u32, contents: [u8] }

pub fn seal(version: u32, contents: [u8]) -> List<u8> {
  claim is_intact(result) and version_in(result) == version and contents_in(result) == contents

  var sealed = copy magic.bytes
  sealed.put_be32(version)
  sealed.put_be64(u64(contents.size))
  sealed.extend(contents)
  sealed.put_be64(crc.crc64(0, sealed))
  sealed
}

// Returns none if the bytes were never sealed, or have changed since.
pub fn unseal(sealed: [u8]) -> Envelope? {
  claim (result is not none) == is_intact(sealed)
  claim if result is some(found) {
    found.version == version_in(sealed) and found.contents == contents_in(sealed)
  }

  end = sealed.size - checksum_size
  if end < contents_at or not sealed.starts_with(magic) { return none }
  if sealed.be64(size_at) != u64(end - contents_at) { return none }
  if sealed.be64(end) != crc.crc64(0, sealed[..end]) { return none }
  Envelope { version: try sealed.be32(version_at), contents: sealed[contents_at..end] }
}

pub spec fn is_intact(sealed: [u8]) -> Bool {
  end = sealed.size - checksum_size
  end >= contents_at
    and sealed[..version_at] == magic.bytes
    and big_endian(sealed[size_at..contents_at]) == end - contents_at
    and big_endian(sealed[end..]) == crc.crc64_of(0, sealed[..end])
}

pub spec fn version_in(sealed: [u8]) -> Int {
  if is_intact(sealed) { big_endian(sealed[version_at..size_at]) } else { 0 }
}

pub spec fn contents_in(sealed: [u8]) -> [u8] {
  if is_intact(sealed) { sealed[contents_at..sealed.size - checksum_size] } else { [] }
}

pub proof fn a_changed_byte_shows(sealed: [u8], at: Int, byte: u8) {
  require is_intact(sealed), 0 <= at < sealed.size, byte != sealed[at]
  claim not is_intact(sealed.with_item_at(at, byte))

  end = sealed.size - checksum_size
  if at < end { crc.crc64_shows_change(0, sealed[..end], at, byte) }
}

pub proof fn a_changed_size_shows(shorter: [u8], longer: [u8]) {
  require shorter.is_prefix_of(longer), shorter.size < longer.size
  claim not (is_intact(shorter) and is_intact(longer))
}
