// What has to be said for a scanned line, as the claims put it.
part of prose

data Said { first: Size, end: Size, source: Source?, word: Word }

// The stretches take up the first `count` pieces, with no gap or overlap, and each answer is right.
spec fn are_answers(opened: Dictionary, line: Scanned, said: [Said], count: Int) -> Bool {
  (said.last()?.end else 0) == count and every at, each in said {
    each.first == (if at == 0 { 0 } else { said[at - 1].end })
      and stretch.is_answer(opened, line, each.first, each.end, each.source, each.word)
  }
}

spec fn prose_text(known: Model, line: Scanned, said: [Said]) -> [u8] {
  said.flat_map(each => if each.source is some(source) {
    report.answer_lines(
      known,
      line.text_of(each.first, each.end),
      source,
      each.word,
      each.word.variant_count,
    )
  } else {
    []
  })
}
