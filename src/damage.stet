// Why a packed dictionary can't be read.
pub table Damaged | message: Str {
  foreign         | "it isn't a packed dictionary"
  other_version   | "it was packed in another version of the format"
  bad_checksum    | "it's damaged: its checksum doesn't match"
  malformed       | "it's damaged: its contents don't follow the format"
}

Damaged is Shown {
  fn text(self) -> Text { @message }
}
