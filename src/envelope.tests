test "contents come back as they went in" (contents: List<u8>) {
  expect unseal(seal(contents)) == contents
}

test "each kind of bad file is named" {
  expect unseal("cat K AE T\n") fails Damaged.foreign
  expect unseal("") fails Damaged.foreign
  expect unseal([0xf8, 'P', 'P', 2, 0, 0, 0, 0]) fails Damaged.other_version
  expect unseal(seal("contents") + [0]) fails Damaged.bad_checksum
}

test "a file that's cut short anywhere is refused" {
  file = seal("some contents")
  for size in 0..file.size { expect unseal(file[..size]) fails :foreign | :bad_checksum }
}
