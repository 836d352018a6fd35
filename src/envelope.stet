// The outside of a dictionary's file: a signature, a version, the contents, and the CRC-32 of the
// contents with its lowest byte first.
must not panic

import crc
import ./damage { Damaged }

// No text starts like this, since 0xf8 is never in UTF-8.
const signature: [u8; 3] = [0xf8, 'P', 'P']
const version: u8 = 1
const header_size = 4
const checksum_size = 4

pub fn seal(contents: [u8]) -> List<u8> {
  var file = copy signature[..]
  file.push(version)
  file.extend(contents)
  file.put_le32(crc.crc32(0, contents))
  file
}

pub fn has_signature(file: [u8]) -> Bool {
  file.size >= header_size and file.starts_with(signature)
}

pub fn unseal(file: [u8]) -> [u8] {
  claim succeeds == is_sealed(file)

  if not has_signature(file) { fail Damaged.foreign }
  if file[signature.size] != version { fail Damaged.other_version }

  end = file.size - checksum_size
  contents = file.slice(header_size, end) else fail Damaged.bad_checksum
  if file.le32(end) != crc.crc32(0, contents) { fail Damaged.bad_checksum }
  contents
}

pub spec fn is_sealed(file: [u8]) -> Bool {
  end = file.size - checksum_size
  end >= header_size
    and file[..header_size] == [0xf8, 'P', 'P', version]
    and file.le32(end) == crc.crc32_of(0, file[header_size..end])
}

// A good file with any one of its bytes changed is refused.
pub proof fn a_changed_byte_is_refused(good: [u8], at: Size, byte: u8) {
  require is_sealed(good), at < good.size, byte != good[at]
  claim not is_sealed(good.with_item_at(at, byte))

  end = good.size - checksum_size
  contents = good[header_size..end]
  if header_size <= at < end { crc.crc32_shows_change(0, contents, at - header_size, byte) }
}
