// The command line. This is the only module that reads or writes anything.
import cli
import file_changes { Snapshot }
import io
import system
import ./damage { Damaged }
import ./dictionary
import ./envelope
import ./forest
import ./packer
import ./phonics { Word }
import ./prose_session { ProseSession }
import ./report { Style }
import ./shortcut
import ./word_list { BadLine }
import ./word_session { WordSession }

// Packs a pronouncing dictionary into a small file, and looks words up in it.
type Command =
  | pack(list: cli.FileOrDash, PackOptions)           // learn rules from a word list, and pack it
  | lookup(dictionary: cli.File, words: List<Text>)   // pronounce words, or each line of the input
  | explain(dictionary: cli.File, words: List<Text>)  // show which sounds are exceptions
  | read(dictionary: cli.File, text: List<Text>)      // read lines of text, or each line of input
  | unpack(dictionary: cli.File)                      // print the whole word list

data PackOptions {
  out: cli.File,  // where to save the dictionary
}

Command is cli.Cli
PackOptions is cli.Cli { out as "-o --out DICTIONARY" }

table Refusal    | message: Str {
  no_words       | "the word list is empty"
  foreign_output | "the output file exists, and isn't a packed dictionary"
}

// Whatever is saved has been checked against the word list that was read.
claim before io.save_new(_, file, _) {
  last word_list.parse(text) returned list
    and io.Reader.read_all returned text
    and packer.holds_exactly(file, list, _) returned true
}

claim before Snapshot.replace_if_unchanged(_, _, file, _) {
  last word_list.parse(text) returned list
    and io.Reader.read_all returned text
    and packer.holds_exactly(file, list, _) returned true
}

// A file is only replaced while it's still empty, or starts with a byte that's never in UTF-8.
claim before Snapshot.replace_if_unchanged(replaced, _, _, _) {
  if replaced.bytes is some(bytes) { bytes.size == 0 or bytes[0] == 0xf8 }
}

claim never uses files except [files.read, io.save_new, Snapshot.replace_if_unchanged]

// A guess or an explanation may be made with shortcuts or without, and no pack is checked for
// those. So only a prediction may follow them, since that's what is proved to come out the same.
claim never uses shortcut.Shortcuts.follow except [forest.Forest.predict]

fn pack(list: Path?, out: Path) {
  // Refuse a wrong output before doing any work.
  _ = replaceable_output(out)

  text = io.reader_or_stdin(list).read_all()
  parsed = word_list.parse(text)
  if parsed.word_count == 0 { fail Refusal.no_words }

  file = packer.pack(parsed)
  save(out, file)

  words = parsed.word_count.with_noun("word", "words")
  Console.print(
    "packed {words} from {text.size.with_commas()} bytes into {file.size.with_commas()}"
  )
}

// The list may reach the output at any time, as in `tee list | pronounce pack - -o list`.
fn save(out: Path, file: [u8]) {
  io.save_new(out, file) catch io.Error { reason: :exists, .. } { save_over(out, file) }
}

fn save_over(out: Path, file: [u8]) {
  loop {
    found = replaceable_output(out)
    found.replace_if_unchanged(out, file) catch io.Error { reason: :changed, .. } { continue }
    return
  }
}

// This protects the word list however it's named, even if it comes through standard input.
fn replaceable_output(path: Path) -> Snapshot {
  // Reading a pipe or a device might never end.
  if io.stat(path) is some(stat) and stat.kind is not :file { fail Refusal.foreign_output }

  found = file_changes.snapshot(path)
  if found.bytes is some(bytes) and not bytes.is_empty() and not envelope.has_signature(bytes) {
    fail Refusal.foreign_output
  }

  found
}

// With no words, it answers each line of standard input as that arrives.
fn look_up(path: Path, spellings: [Text], style: Style) {
  file = io.read(path)
  opened = dictionary.open(file)
  if spellings.is_empty() { return look_up_input(WordSession(opened, style)) }

  var word = Word {}, answer = List<u8>()
  for spelling in spellings {
    answer.clear()
    report.add_word(style, opened, system.raw_name_bytes(spelling), edit word, edit answer)
    Stdout.write(answer)
  }
}

fn look_up_input(take session: WordSession) {
  each_input_batch((lines, is_awaited) => {
    session.answer(lines, text => Stdout.write(text))
    if is_awaited { session.flush(text => Stdout.write(text)) }
  })

  session.flush(text => Stdout.write(text))
}

// With no arguments, it reads each line of standard input as that arrives.
fn read_prose(path: Path, arguments: [Text]) {
  file = io.read(path)
  var session = ProseSession(dictionary.open(file))
  if arguments.is_empty() {
    each_input_batch((lines, is_awaited) => {
      session.answer(lines, text => Stdout.write(text))
      if is_awaited { session.flush(text => Stdout.write(text)) }
    })
  } else {
    // An argument can hold enough text to need an index. Each is one line, whatever blanks it has.
    lines = arguments.flat_map(line => system.raw_name_bytes(line.replace("\n", " ") + "\n"))
    session.answer(lines, text => Stdout.write(text))
  }

  session.finish(text => Stdout.write(text))
}

// Passes on standard input as whole lines, and says whether their answers are awaited. A file is
// read ahead, but a stream's lines have to be answered before it's waited for again.
fn each_input_batch<E>(handle: fn([u8], Bool) fails E) {
  var input = io.stdin(), unfinished = 0
  read_ahead = if input.size() is none { 1 } else { 1 << 17 }
  loop {
    has_ended = input.fill(unfinished + read_ahead) == unfinished
    if has_ended { return handle(input.buffered(), false) }

    last_break = input.buffered()[unfinished..].find_last('\n')
    size = if last_break is some(at) { unfinished + at + 1 } else { 0 }
    handle(input.buffered()[..size], input.size() is none)
    flush_output()

    input.skip(size)
    unfinished = input.buffered().size
  }
}

fn unpack(path: Path) {
  file = io.read(path)
  text = word_list.format(dictionary.open(file).entries())
  io.with_stdout(add => add(text))
}

fn run(command: Command) {
  match command {
    :pack(list, options) => pack(list.path(), options.out.path())
    :lookup(file, words) => look_up(file.path(), words, :lookup)
    :explain(file, words) => look_up(file.path(), words, :explanation)
    :read(file, text) => read_prose(file.path(), text)
    :unpack(file) => unpack(file.path())
  }

  flush_output()
}

// Fails if anything that has been printed was lost.
fn flush_output() {
  if Stdout.flush() is :failed(reason) { fail io.Error { path: "standard output", reason } }
}

const bad_data: u8 = 1
const cannot_run: u8 = 2

fn complain(exit_code: u8, message: Str) -> u8 {
  io.report(exit_code, "pronounce: {system.unquoted_line(message)}")
}

fn main() -> u8 {
  command = cli.read<Command>("pronounce") catch e { return cli.report(e) }
  run(command) catch e {
    return match e {
      BadLine(line) => complain(bad_data, "{line}")
      Damaged(damage) => complain(bad_data, "{damage}")
      Refusal(refusal) => complain(cannot_run, refusal.message)
      io.Error(failure) => complain(cannot_run, "{failure}")
    }
  }

  0
}
