// What's around a save's contents. Every version has to keep this layout, so that an earlier one
// can tell a later save from a damaged one. Numbers are big-endian.
//
//     "norepeat" | version: 4 bytes | the contents' size: 8 | contents | CRC-64 of all that: 8
import crc

const magic = "norepeat"
const version_at = 8
const size_at = 12
const contents_at = 20
const checksum_size = 8

pub data Envelope { version: u32, contents: [u8] }

pub fn seal(version: u32, contents: [u8]) -> List<u8> {
  var sealed = copy magic.bytes
  sealed.put_be32(version)
  sealed.put_be64(u64(contents.size))
  sealed.extend(contents)
  sealed.put_be64(crc.crc64(0, sealed))
  sealed
}

// Returns none if the bytes were never sealed, or have changed since.
pub fn unseal(sealed: [u8]) -> Envelope? {
  end = sealed.size - checksum_size
  if end < contents_at or not sealed.starts_with(magic) { return none }
  if sealed.be64(size_at) != u64(end - contents_at) { return none }
  if sealed.be64(end) != crc.crc64(0, sealed[..end]) { return none }
  Envelope { version: try sealed.be32(version_at), contents: sealed[contents_at..end] }
}
