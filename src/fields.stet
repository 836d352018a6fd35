// Numbers, text and lists in a stream of bits, as the front of a dictionary stores them.
import cursor/bits
import ./coder { Width }
import ./damage { Damaged }

// Returns the number of bits that it takes to tell this many things apart.
pub fn width_for(count: Size) -> Width { u32(max(count - 1, 0)).bit_width() }

// Returns how many bits have been written. It's for claims, since it copies them all.
pub fn written(take writer: bits.Writer) -> Int {
  padding = (8 - writer.pending % 8) % 8
  8 * writer.finish().size - padding
}

pub inline fn put_bits(edit writer: bits.Writer, value: Int, width: Width) {
  claim written(writer) == written(old writer) + width

  writer.put(value, width)
}

// Writes the Elias gamma code of the next number up, so that 0 takes one bit.
pub fn put_number(edit writer: bits.Writer, number: u32) {
  width = (u64(number) + 1).bit_width() - 1
  writer.unary(u32(width))
  writer.put(Int(number) + 1, width)
}

pub fn get_number(edit reader: bits.Reader) -> u32 {
  width = reader.unary() catch _ { fail Damaged.malformed }
  if width > 32 { fail Damaged.malformed }
  u32.of((1 << width) + Int(get_bits(edit reader, width)) - 1) else fail Damaged.malformed
}

pub fn get_bits(edit reader: bits.Reader, width: Width) -> u32 {
  u32(reader.unsigned(width) catch _ { fail Damaged.malformed })
}

pub fn put_flag(edit writer: bits.Writer, flag: Bool) { put_bits(edit writer, Int(flag), 1) }

pub fn get_flag(edit reader: bits.Reader) -> Bool { get_bits(edit reader, 1) == 1 }

pub fn put_char(edit writer: bits.Writer, char: Char) { put_number(edit writer, u32(Int(char))) }

fn get_char(edit reader: bits.Reader) -> Char {
  Char.of(get_number(edit reader)) else fail Damaged.malformed
}

// Letters and sounds are printed as they are, so a tab, a line break or an escape could forge a
// mark. No pack writes those.
pub fn get_printable_char(edit reader: bits.Reader) -> Char {
  char = get_char(edit reader)
  if char < ' ' or char == '\u{7f}' { fail Damaged.malformed }
  char
}

pub fn put_text(edit writer: bits.Writer, text: Text) {
  put_list(edit writer, text.char_list(), put_char)
}

pub fn get_text(edit reader: bits.Reader) -> Text {
  var text = ""
  for _ in 0..get_number(edit reader) { text.push_char(get_printable_char(edit reader)) }
  text
}

pub fn put_list<T>(edit writer: bits.Writer, items: [T], put_item: fn(edit bits.Writer, T)) {
  put_number(edit writer, u32(items.size))
  for item in items { put_item(edit writer, item) }
}

// Each item has to take at least one bit, so that a false count runs into the end of the input.
pub fn get_list<T>(
  edit reader: bits.Reader,
  get_item: fn(edit bits.Reader) -> T fails Damaged,
) -> List<T> {
  var items = List<T>()
  for _ in 0..get_number(edit reader) { items.push(get_item(edit reader)) }
  items
}
