// The plain way to cut a line into pieces, which asks of each character if it joins the one before.
import unicode

pub data Piece { text: Text, is_word: Bool, follows_blank: Bool }

pub fn pieces_of(line: Str) -> List<Piece> {
  chars = " {line} ".char_list()
  var pieces = List<Piece>()
  for at, char in chars {
    if is_blank(char) { continue }

    follows_blank = is_blank(chars[at - 1])
    can_join = starts_word(char)
      or unicode.category(char).label.starts_with("M")
      or (char is '\'' | '’' and starts_word(chars[at + 1]))
    if can_join and not follows_blank and pieces[pieces.size - 1].is_word {
      pieces[pieces.size - 1].text.push_char(char)
    } else {
      pieces.push(Piece { text: "{char}", is_word: starts_word(char), follows_blank })
    }
  }

  pieces
}

pub fn text_of(pieces: [Piece]) -> Text {
  spaced = pieces.map(piece => "{if piece.follows_blank { " " } else { "" }}{piece.text}").join("")
  spaced.trim_prefix(" ")
}

fn is_blank(char: Char) -> Bool { unicode.category(char).label is "Cc" | "Zs" | "Zl" | "Zp" }

fn starts_word(char: Char) -> Bool {
  label = unicode.category(char).label
  label.starts_with("L") or label == "Nd"
}
