// Why a packed dictionary can't be read.
pub table Damaged | message: Str {
  foreign         | "the file isn't a packed dictionary"
  other_version   | "the dictionary was packed in another version of the format"
  bad_checksum    | "the dictionary is damaged: its checksum doesn't match"
  malformed       | "the dictionary is damaged: its contents don't follow the format"
}

Damaged is Shown {
  fn text(self) -> Text { @message }
}
