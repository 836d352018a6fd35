// Shows the answer for one scanned line, as `read` prints it: a lookup's lines for each stretch,
// and then an empty one.
part proofs/prose

import ./answer { Source }
import ./broken { Held, Mended }
import ./dictionary { Dictionary }
import ./model { Model }
import ./phonics { Word }
import ./report
import ./scanned { Scanned }
import ./stretch

// Adds all of a line's answer, or none of it if the dictionary turns out to be damaged. `held`
// carries a broken word from one line to the next, and `word` is scratch space.
pub fn add_line(
  opened: Dictionary,
  line: [u8],
  edit held: Held,
  edit word: Word,
  edit out: List<u8>,
) {
  claim if fails { out == old out }

  // The answer is for this line, once it's mended.
  claim if succeeds {
    any Held.mend(_, _, next) returned mended {
      next == Scanned(line) and add_mended(mended: mended) returned _
    }
  }

  size = out.size
  add_mended(opened, held.mend(opened, Scanned(line)), edit word, edit out) catch damage {
    out.truncate(size)
    fail damage
  }
}

fn add_mended(opened: Dictionary, mended: Mended, edit word: Word, edit out: List<u8>) {
  claim (old out).is_prefix_of(out)

  // No stretch spans the unjoined pieces and the line, and one empty line follows.
  claim if succeeds {
    any unjoined: List<Said>, said: List<Said> {
      are_answers(opened, mended.unjoined, unjoined, mended.unjoined.pieces.size)
        and are_answers(opened, mended.line, said, mended.line.pieces.size)
        and out
          == old out
            + prose_text(opened.model, mended.unjoined, unjoined)
            + prose_text(opened.model, mended.line, said)
            + ['\n']
    }
  }

  add_stretches(opened, mended.unjoined, edit word, edit out)
  add_stretches(opened, mended.line, edit word, edit out)
  out.push('\n')
}

fn add_stretches(opened: Dictionary, line: Scanned, edit word: Word, edit out: List<u8>) {
  claim (old out).is_prefix_of(out)

  // Each piece is in just one stretch, and all that's printed is their answers, in order.
  claim if succeeds {
    any said: List<Said> {
      are_answers(opened, line, said, line.pieces.size)
        and out == old out + prose_text(opened.model, line, said)
    }
  }

  var first: Size = 0
  spec var done = List<Said>()
  while first < line.pieces.size {
    invariant first <= line.pieces.size and are_answers(opened, line, done, first)
    invariant out == old out + prose_text(opened.model, line, done)

    (end, source) = stretch.answer_from(opened, line, first, edit word)
    if source is some(said) {
      report.add_lines(opened.model, line.stretch(first, end), said, word, edit out)
    }

    spec done = done + [Said { first, end, source, word }]
    first = end
  }
}
