test "an envelope gives back its version and its contents" (version: u32, contents: List<u8>) {
  expect unseal(seal(version, contents)) == Envelope { version, contents }
}

test "a right checksum doesn't make up for a wrong name or size" {
  var forged = seal(1, "tea")
  forged.truncate(forged.size - checksum_size)
  forged[each(0, version_at - 1, size_at, contents_at - 1)] += 1
  forged.put_be64(crc.crc64(0, forged))
  expect unseal(forged) is none
}

test "an envelope that's followed by its own checksum is refused" {
  var longer = seal(1, "tea")
  longer.put_be64(crc.crc64(0, longer))
  expect unseal(longer) is none
}
