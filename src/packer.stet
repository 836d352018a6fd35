// Packs a word list, and checks every word of the result before letting it go.
import parallel
import ./dictionary { Dictionary }
import ./model
import ./word_list { Entry }

// The entries have to be sorted by spelling, as `word_list.parse` returns them.
pub fn pack(entries: [Entry]) -> List<u8> {
  claim holds_exactly(result, entries)

  (learned, words) = model.learn(entries)
  file = dictionary.write(learned, words)
  if not holds_exactly(file, entries) { panic("the packed dictionary doesn't match its word list") }
  file
}

// Whether the file has these entries and no others, and a lookup finds each of them.
pub fn holds_exactly(file: [u8], entries: [Entry]) -> Bool {
  {
    var opened = dictionary.open(file)
    opened.add_shortcuts()
    opened.entries() == entries
      and parallel.map(entries, entry => is_found(opened, entry)).all(found => found)
  } catch _ {
    false
  }
}

fn is_found(opened: Dictionary, entry: Entry) -> Bool {
  opened.find(entry.spelling) is some(word) and opened.model.entry_of(word) == entry
}
