// Finds a spelling to borrow from with the index, which can only be asked for exact spellings.
import ../index { Index }
import ../phonics { Word }
import ./typing

// For each key, the first of an index's spellings that isn't typed in a usual way.
pub type Unusual { by_key: Map<Text, Text> }

pub fn Unusual.new(decoded: Index) -> Unusual {
  found = decoded.filter_map_spellings(spelling => {
    key = typing.key_of(spelling)
    if key == spelling or typing.usual_spellings(key).has(spelling) {
      none
    } else {
      some((key, copy spelling))
    }
  })

  var by_key = Map<Text, Text>()
  for (key, spelling) in take found {
    if not (by_key.get(key) is some(other) and other < spelling) { by_key[key] = spelling }
  }

  Unusual { by_key }
}

// Returns the first of the index's spellings that has this key.
pub fn Unusual.first_with(self, decoded: Index, key: Str) -> Text? {
  var word = Word {}
  var found = typing.usual_spellings(key)
    .filter(usual => decoded.find(usual, edit word) and typing.key_of(usual) == key)
  if @by_key.get(key) is some(spelling) { found.push(spelling) }
  found.min()
}
