test "a pattern has the codes of any character's key, and lets any of them move that can" {
  for code in 0..=0x10ffff {
    char = Char.of(u32(code)) else continue
    key = typing.key_of("{char}")
    var codes = List<Int>()
    typing.add_key_codes(char, edit codes)
    expect codes == key.replace("ς", "σ").chars.map(each => Int(each))

    between = "\u{345}{char}\u{334}"
    if key == "{char}" and not is_accent(code) { expect unicode.nfd(between) == between }
  }
}
