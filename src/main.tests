// These tests run the real main on a simulated machine.
import codec
import sim
import server/scenarios {
  CommandResult, check_all_or_nothing, check_concurrent, main_host, read_file, read_file_bytes,
  run_command, write_file,
}
import ./helpers

const small_list = "read R IY D\nat AE T\nread(2) R EH D\n"

// A word list, and what `pack` prints for it.
data SampleList { text: Str, summary: Str }

// It has spellings that `unpack` has to protect, and words that `read` can't always say whole.
const awkward_list = SampleList {
  text: "at AE T\ncat K AE T\nsat S AE T\nmat M AE T\nas AE Z\nsass S AE S\ncart K AA R T\n"
    + "ton T AH N\nnot N AA T\non AA N\non(2) AO N\nis IH Z\nland L AE N D\nisland AY L AH N D\n"
    + "in IH N\nlaw L AO\nmother M AH DH ER\nmother-in-law M AH DH ER IH N L AO\nnew N UW\n"
    + "york Y AO R K\nNew York\tN UW Y AO R K\n1 W AH N\n2 T UW\n5 F AY V\nt(2)(1) T IY T UW\n"
    + "\u{feff}\u{feff}at AH T\n",
  summary: "packed 25 words from 330 bytes into 320",
}

// Runs commands on a machine that has the small list, and its dictionary in small.ppp.
fn with_tool(scene: fn()) {
  scenarios.run(main, autostart: false, () => {
    write_file("small.txt", small_list)
    write_file("other.txt", "ox AA K S\n")
    write_file("small.ppp", helpers.packed(small_list))
    scene()
  })
}

// Runs commands on a machine that also has this list, in list.txt, and has packed it into d.ppp.
fn with_list(list: SampleList, scene: fn()) {
  with_tool(() => {
    write_file("list.txt", list.text)
    expect run_command("pack list.txt -o d.ppp") == printed("{list.summary}\n")
    scene()
  })
}

fn saved(name: Str) -> List<u8> { read_file_bytes(name) else panic("the file is missing") }

fn printed(stdout: Str) -> CommandResult { CommandResult { stdout } }

fn refused(exit_code: u8, message: Str) -> CommandResult {
  CommandResult { exit_code, stderr: "pronounce: {message}\n" }
}

// Packing and unpacking

test "a list is packed from a file or standard input, and unpacked" with scenarios {
  with_tool(() => {
    packing = run_command("pack {each("small.txt", "-")} -o new.ppp", input: small_list)
    size = saved("new.ppp").size
    expect packing == printed("packed 2 words from 35 bytes into {size}\n")
    expect run_command("unpack new.ppp") == printed("at\tAE T\nread\tR IY D\nread\tR EH D\n")
  })
}

test "tabs may line up the sounds, follow them or be in a comment" with scenarios {
  list = ";;; word\tsounds\tcount\nread\t\tR IY D\t\ncat \t \tK AE T\t \r\nread(2)\tR EH D\n"
    + "ice cream\tAY S # K R IY M\n uh \t# AH #\na lot\t#1 AH L AA T\ndog D AO G # pet\n"
  unpacked = "a lot\t#1 AH L AA T\ncat\tK AE T\ndog\tD AO G\nice cream\tAY S # K R IY M\n"
    + "read\tR IY D\nread\tR EH D\nuh\t# AH #\n"
  answers = "read\tlisted\tR IY D\nread\tlisted\tR EH D\ncat\tlisted\tK AE T\n"
    + "ice cream\tlisted\tAY S # K R IY M\nuh\tlisted\t# AH #\n"
  with_tool(() => {
    expect run_command("pack - -o new.ppp", input: list)
      == printed("packed 6 words from 142 bytes into 176\n")
    expect run_command("unpack new.ppp") == printed(unpacked)
    expect run_command("lookup new.ppp read cat 'ice cream' uh") == printed(answers)
  })
}

test "joined lists may each start with a byte-order mark" with scenarios {
  with_tool(() => {
    _ = run_command("pack - -o new.ppp", input: "\u{feff}read R IY D\n\u{feff}read R EH D\n")
    expect run_command("lookup new.ppp read")
      == printed("read\tlisted\tR IY D\nread\tlisted\tR EH D\n")
  })
}

test "a list that's refused leaves the files as they were" with scenarios {
  with_tool(() => {
    before = saved("small.ppp")
    expect run_command("pack - -o small.ppp", input: "a AH\nb\n")
      == refused(1, "line 2: there are no sounds after the spelling")
    expect run_command("pack - -o small.ppp") == refused(2, "the word list is empty")
    expect run_command("pack gone -o small.ppp") == refused(2, "\"gone\": no such file or folder")
    expect saved("small.ppp") == before
  })
}

test "a stray tab stops the pack, and nothing is saved" with scenarios {
  between = "there's a tab between sounds: remove any extra column or comment, "
    + "and separate sounds with spaces"
  comment = "there's a tab before a # comment: remove the comment and its tab"
  (list, message) = each(
    ("dog\tD AO G\ncat\tK AE T\t512\n", "line 2: {between}"),
    ("cat\t0.99\t0.12\tK AE T\n", "line 1: {between}"),
    ("cat\tK AE T \t # pet\r\n", "line 1: {between}"),
    ("dog D AO G\ncat K AE T\t# pet\n", "line 2: {comment}"),
    ("cat  K AE T \t\t #", "line 1: {comment}"),
  )

  with_tool(() => {
    before = saved("small.ppp")
    out = each("small.ppp", "new.ppp")
    expect run_command("pack - -o {out}", input: list) == refused(1, message)
    expect saved("small.ppp") == before and read_file_bytes("new.ppp") is none
  })
}

test "a refused pack changes no file, and unpack sorts and protects the spellings" with scenarios {
  unpacked = "1\tW AH N\n2\tT UW\n5\tF AY V\nNew York\tN UW Y AO R K\nas\tAE Z\nat\tAE T\n"
    + "cart\tK AA R T\ncat\tK AE T\nin\tIH N\nis\tIH Z\nisland\tAY L AH N D\nland\tL AE N D\n"
    + "law\tL AO\nmat\tM AE T\nmother\tM AH DH ER\nmother-in-law\tM AH DH ER IH N L AO\nnew\tN UW\n"
    + "not\tN AA T\non\tAA N\non\tAO N\nsass\tS AE S\nsat\tS AE T\nt(2)(1)\tT IY T UW\nton\tT AH N\n"
    + "york\tY AO R K\n\u{feff}\u{feff}at\tAH T\n"
  with_list(awkward_list, () => {
    expect run_command("pack - -o list.txt", input: "at AE T\n")
      == refused(2, "the output file exists, and isn't a packed dictionary")
    expect read_file("list.txt") == awkward_list.text
    expect run_command("pack - -o d.ppp", input: ";;; no words\n\n")
      == refused(2, "the word list is empty")
    expect run_command("unpack d.ppp") == printed(unpacked)
  })
}

// Saving a dictionary

test "only a dictionary is ever overwritten" with scenarios {
  with_tool(() => {
    expect run_command(
      "pack {each("./small.txt", "-", "other.txt")} -o small.txt",
      input: small_list,
    ) == refused(2, "the output file exists, and isn't a packed dictionary")
    expect read_file("small.txt") == small_list
  })
}

// Writes a list to the output before each of a pack's file operations in turn.
fn expect_late_list_is_kept(out: Str, is_too_late: fn() -> Bool) {
  operation = each(1..=30)
  (_, was_too_late) = sim.pause_at_file_operation(
    operation,
    1m,
    () => run_command("pack other.txt -o {out}"),
    _ => {
      write_file(out, small_list)
      is_too_late()
    },
  )

  if operation == 30 { expect was_too_late is none }  // So no operation was left out.
  if was_too_late == false { expect saved(out) == small_list.bytes }
}

test "a list that's written to a new output during a pack is kept" with scenarios {
  with_tool(() => expect_late_list_is_kept("new.ppp", () => false))
}

// No system call both compares a file and replaces it, so there's a gap just before the rename.
test "a list that replaces the old dictionary is kept, until the new one is on the disk"
    with scenarios {
  file = helpers.packed("ox AA K S")
  with_tool(() => expect_late_list_is_kept("small.ppp", () => {
    main_host().edit_disk(disk => disk.files.any((_, bytes) => bytes == file))
  }))
}

test "whatever fails, the dictionary is the old one or the new one" with scenarios {
  with_tool(() => check_all_or_nothing("pack other.txt -o small.ppp", reads: ["unpack small.ppp"]))
}

table Concurrent | arguments: Str {
  pack_small     | "pack small.txt -o small.ppp"
  pack_other     | "pack other.txt -o small.ppp"
  unpack         | "unpack small.ppp"
}

test "two commands at once act as if one ran after the other" (
  first: Concurrent,
  second: Concurrent,
) with scenarios {
  with_tool(() => check_concurrent(first.arguments, second.arguments))
}

// Opening a dictionary

test "a damaged dictionary is refused" with scenarios {
  with_tool(() => {
    expect run_command(each("unpack small.txt", "read small.txt 'the cat'"))
      == refused(1, "the file isn't a packed dictionary")
    write_file("small.ppp", saved("small.ppp") + [0])
    expect run_command(each("unpack small.ppp", "lookup small.ppp at", "read small.ppp at"))
      == refused(1, "the dictionary is damaged: its checksum doesn't match")
  })
}

test "a dictionary that was packed from lines with stray tabs still answers" with scenarios {
  // Its list was "cat\tK AE T\t512\ndog D AO G\t# pet\n".
  base64 = """
    +FBQARgIQMgGIDqBlA4AaAIoEICgBIgEJUAqEJ835PiJ5Pr0AjegEf0BPoCfQCq9AT6BeOgJjAhARkBVIDYGQM0CQgHE
    DMB1VIJlJNKKqqqVvXr169evXr169AvNwE6qRPXdRQ==
    """

  file = try codec.from_base64(base64)
  with_tool(() => {
    write_file("old.ppp", file)
    expect run_command("unpack old.ppp") == printed("cat\tK AE T 512\ndog D AO G\t# pet\n")
    expect run_command("lookup old.ppp cat 'dog D AO G'")
      == printed("cat\tlisted\tK AE T 512\ndog D AO G\tlisted\t# pet\n")
  })
}

// Looking words up, and explaining them

test "words are looked up from the arguments or standard input" with scenarios {
  with_tool(() => {
    expected = printed("read\tlisted\tR IY D\nread\tlisted\tR EH D\nAt\tGUESS\tAE T\tlike at\n")
    expect run_command("lookup small.ppp read At") == expected
    expect run_command("lookup small.ppp", input: "read\r\n\n At") == expected
  })
}

test "a line that's looked up loses its blanks, but keeps its signs" with scenarios {
  expected = """
    on|listed|AA N
    on|listed|AO N
    Cat|GUESS|K AE T|like cat
    cat,|GUESS|K AE T|by the rules, skipping ","
    語|GUESS||by the rules, skipping "語"
    t(2)|listed|T IY T UW
    """

  with_list(awkward_list, () => {
    expect run_command("lookup d.ppp", input: "\u{feff}  on \r\n\nCat\ncat,\n語\nt(2)")
      == printed(expected.replace("|", "\t") + "\n")
  })
}

test "lines that are cut across reads are answered whole, and in order" with scenarios {
  with_tool(() => {
    input = "at\n{" ".repeat(3000)}read\n".repeat(30)
    expect run_command("lookup small.ppp", input: input)
      == printed("at\tlisted\tAE T\nread\tlisted\tR IY D\nread\tlisted\tR EH D\n".repeat(30))
  })
}

test "a byte-order mark is only dropped from the start of the input" with scenarios {
  with_tool(() => {
    lines = run_command("lookup small.ppp", input: "\u{feff}at\n\u{feff}at").stdout
    expect lines.starts_with("at\tlisted\tAE T\n\u{feff}at\tGUESS\t")
  })
}

test "only read joins a broken word" with scenarios {
  with_tool(() => {
    expect run_command("lookup small.ppp", input: "a-\nat").stdout.ends_with("\nat\tlisted\tAE T\n")
  })
}

test "input that isn't UTF-8 is a guess" with scenarios {
  with_tool(() => {
    _ = run_command("pack - -o new.ppp", input: "a\u{fffd} AH")
    said = run_command("lookup new.ppp", input: ['a', 0xff]).stdout
    expect said.contains("\tGUESS\t") and said.contains("\tby the rules")
  })
}

test "a word isn't confused with the bytes that it escapes" with scenarios {
  with_tool(() => {
    word = "a\u{10feff}"
    _ = run_command("pack - -o new.ppp", input: "{word} AH")
    expect run_command("lookup new.ppp", input: ['a', 0xff]).stdout.contains("\tGUESS\t")
    expect run_command("lookup new.ppp {system.decode_file_name(word)}").stdout
      .contains("\tlisted\t")
  })
}

// These are bytes that aren't UTF-8, and the characters that a decoder might put in their place.
const lookalikes: [List<u8>] = [
  [0xff],
  [0x80],
  [0xc3],
  concat(["ÿ"]),
  concat(["\u{fffd}"]),
  concat(["\u{10feff}"]),
  concat(["\u{10fe80}"]),
  concat(["\u{10fec3}\u{10febf}"]),
  [],
]

test "a word is listed exactly when the list has its bytes" (picks: List<u8>) with scenarios {
  words = lookalikes.map(ending => concat(["a", ending]))
  listed = picks.map(pick => copy words[pick % words.size]).filter(word => word.utf8() is not none)
  with_tool(() => {
    list = concat([small_list, listed.flat_map(word => concat([word, " AH\n"]))])
    write_file("new.ppp", helpers.packed(list))
    expected = words.flat_map(word => match listed.count(other => other == word) {
      0 => List.filled(1, "GUESS")
      count => List.filled(count, "listed")
    })

    arguments = words.map(word => system.decode_file_name(word)).join(" ")
    for answers in [
      run_command("lookup new.ppp {arguments}"),
      run_command("lookup new.ppp", input: words.join("\n".bytes)),
    ] {
      expect answers.stdout.lines().filter_map(line => line.split('\t').get(1)) == expected
    }
  })
}

test "a word is explained" with scenarios {
  with_tool(() => {
    expect run_command("explain small.ppp at").stdout.starts_with("at (listed, ")
  })
}

test "listed, borrowed and guessed words each get a heading and a table" with scenarios {
  expected = """
    on (listed, 1 exception): AA N
      o  AA  <- the rules say AO
      n  N
    on (listed, 0 exceptions): AO N
      o  AO
      n  N
    As (GUESS like as, 1 exception): AE Z
      a  AE
      s  Z   <- the rules say S
    tam (GUESS by the rules, 0 exceptions): T AE M
      t  T
      a  AE
      m  M
    """

  with_list(awkward_list, () => {
    expect run_command("explain d.ppp on As tam") == printed("{expected}\n")
  })
}

// Reading a line

const prose_list = SampleList {
  text: "the DH AH\nthe(2) DH IY\nsaid S EH D\ntwo T UW\nat AE T\na AH\ncat K AE T\n"
    + "cats K AE T S\nsat S AE T\nfriend F R EH N D\nit IH T\nit's IH T S\ncat's K AE T S\n"
    + "let's L EH T S\nread R IY D\nread(2) R EH D\nwell W EH L\nknown N OW N\n"
    + "well-known W EH L N OW N\nice AY S\nIce AY S\ncream K R IY M\nice cream\tAY S K R IY M\n"
    + "a.m. EY EH M\n'em AH M\n& AE N D\ncafé K AE F EY\nt.t.t.t. T IY T IY T IY T IY\n"
    + "a-a-a-a-a AA\n0 Z IH R OW\n0(2) OW\n2 T UW\n4 F AO R\n20 T W EH N T IY\n",
  summary: "packed 31 words from 437 bytes into 367",
}

// Packs a list, and reads the lines from the arguments, and from standard input with each kind of
// ending. The answers have bars for tabs, and leave out the last empty line.
fn expect_read(list: SampleList, lines: [Str], answers: Str) {
  expected = printed(answers.replace("|", "\t") + "\n\n")
  with_list(list, () => {
    expect run_command("read d.ppp -- {lines.map(line => "\"{line}\"").join(" ")}") == expected
    for input in [lines.join("\n"), lines.join("\n") + "\n", lines.join("\r\n")] {
      expect run_command("read d.ppp", input: input) == expected
    }
  })
}

test "signs around a word are silent, and each line ends with an empty one" with scenarios {
  expect_read(prose_list, ["“The cat,” said two.", "", "... $ !", "'friend'—(tat)"], """
    The|GUESS|DH AH|like the
    The|GUESS|DH IY|like the
    cat|listed|K AE T
    said|listed|S EH D
    two|listed|T UW



    friend|listed|F R EH N D
    tat|GUESS|T AE T|by the rules
    """)
}

test "the longest known stretch of a line is read, even if it borrows" with scenarios {
  lines = ["ice \t\u{a0}cream & Ice cream; ice, cream", "ice creams at ice", "cream"]
  expect_read(prose_list, lines, """
    ice cream|listed|AY S K R IY M
    &|listed|AE N D
    Ice cream|GUESS|AY S K R IY M|like ice cream
    ice|listed|AY S
    cream|listed|K R IY M

    ice|listed|AY S
    creams|GUESS|K R M S|by the rules
    at|listed|AE T
    ice|listed|AY S

    cream|listed|K R IY M
    """)
}

test "a stretch may start or end with a sign" with scenarios {
  lines = ["-well-known, well-read", "", "read ’em at 2 A.M., Cafe\u{301}!"]
  expect_read(prose_list, lines, """
    well-known|listed|W EH L N OW N
    well|listed|W EH L
    read|listed|R IY D
    read|listed|R EH D


    read|listed|R IY D
    read|listed|R EH D
    ’em|GUESS|AH M|like 'em
    at|listed|AE T
    2|listed|T UW
    A.M.|GUESS|EY EH M|like a.m.
    Cafe\u{301}|GUESS|K AE F EY|like café
    """)
}

test "a stretch has at most eight pieces" with scenarios {
  answers = "t.t.t.t.|listed|T IY T IY T IY T IY" + "\na|listed|AH".repeat(5)
  expect_read(prose_list, ["t.t.t.t. a-a-a-a-a"], answers)
}

test "a known word keeps its sounds before an apostrophe and an s" with scenarios {
  expect_read(prose_list, ["it's the friend's, Friend’s READ'S tat's cats'"], """
    it's|listed|IH T S
    the|listed|DH AH
    the|listed|DH IY
    friend's|GUESS|F R EH N D S|like friend, then by the rules
    Friend’s|GUESS|F R EH N D S|like friend, then by the rules
    READ'S|GUESS|R IY D S|like read, then by the rules
    READ'S|GUESS|R EH D S|like read, then by the rules
    tat's|GUESS|T AE T S|by the rules
    cats|listed|K AE T S
    """)
}

test "an unlisted number is read digit by digit, if those are listed" with scenarios {
  expect_read(prose_list, ["20 204 4.02 47 2a"], """
    20|listed|T W EH N T IY
    204|GUESS|T UW Z IH R OW F AO R|digit by digit
    4|listed|F AO R
    02|GUESS|Z IH R OW T UW|digit by digit
    47|GUESS|F AO R|by the rules, skipping "7"
    2a|GUESS|T UW|by the rules
    """)
}

test "a number's unlisted signs are silent" with scenarios {
  expect_read(awkward_list, ["-5 1.5 2½"], """
    5|listed|F AY V
    1|listed|W AH N
    5|listed|F AY V
    2|listed|T UW
    """)
}

test "an argument is one line, even with a line feed or a bad byte in it" with scenarios {
  with_list(prose_list, () => {
    line = system.decode_file_name(concat(["ice", [each(u8(0x0a), 0xff)], "cream"]))
    expect run_command("read d.ppp '{line}'") == printed("ice cream\tlisted\tAY S K R IY M\n\n")
  })
}

test "no input has no lines to read, and an empty line is one" with scenarios {
  input = each("", "\n", "\n\n")
  with_tool(() => {
    expect run_command("read small.ppp", input: input) == printed(input)
  })
}

test "a byte-order mark is read the same in the first line as in any other" with scenarios {
  with_tool(() => {
    _ = run_command("pack - -o d.ppp", input: "at AE T\n\u{feff}\u{feff}at B")
    expect run_command("read d.ppp", input: "\u{feff}at\n\u{feff}at")
      == printed("\u{feff}at\tlisted\tB\n\n".repeat(2))
  })
}

// Holding a word that's broken across lines

const broken_list = SampleList {
  text: "the DH AH\nsaid S EH D\nat AE T\ncat K AE T\nsat S AE T\ncats K AE T S\n"
    + "cat's K AE T S\nis IH Z\nland L AE N D\nisland AY L AH N D\ncolonel K ER N AH L\n"
    + "record R EH K ER D\nrecord(2) R IH K AO R D\nwell W EH L\nknown N OW N\n"
    + "well-known W EH L N OW N\nresign R IH Z AY N\nre-sign R IY S AY N\n"
    + "international IH N T ER N AE SH AH N AH L\npost P OW S T\npost office\tP OW S T AO F IH S\n"
    + "pre- P R IY\n2 T UW\n4 F AO R\n",
  summary: "packed 23 words from 389 bytes into 326",
}

test "a broken word is said whole, with the next line" with scenarios {
  expect_read(broken_list, ["the is-", "land, the rec- \r", "  ord"], """
    the|listed|DH AH

    island|listed|AY L AH N D
    the|listed|DH AH

    record|listed|R EH K ER D
    record|listed|R IH K AO R D
    """)
}

test "any of the three hyphens breaks a word" with scenarios {
  expect_read(broken_list, ["said Colo\u{2010}", "nel, “is\u{ad}", "land’s”"], """
    said|listed|S EH D

    Colonel|GUESS|K ER N AH L|like colonel

    island’s|GUESS|AY L AH N D S|like island, then by the rules
    """)
}

test "a dash, or a hyphen after a blank or a digit, breaks no word" with scenarios {
  expect_read(broken_list, ["is -", "land is--", "land is—", "land 2-", "4"], """
    is|listed|IH Z

    land|listed|L AE N D
    is|listed|IH Z

    land|listed|L AE N D
    is|listed|IH Z

    land|listed|L AE N D
    2|listed|T UW

    4|listed|F AO R
    """)
}

test "a non-breaking hyphen or a lone carriage return joins no word" with scenarios {
  expect_read(awkward_list, ["is\u{2011}", "land is-\rland"], """
    is|listed|IH Z

    land|listed|L AE N D
    is|listed|IH Z
    land|listed|L AE N D
    """)
}

test "a joined line is read as usual, and may be broken in turn" with scenarios {
  expect_read(broken_list, ["in-", "ter-", "national po-", "st office ta-", "t"], """


    international|listed|IH N T ER N AE SH AH N AH L

    post office|listed|P OW S T AO F IH S

    tat|GUESS|T AE T|by the rules
    """)
}

test "held pieces are read by themselves if the next line can't take them" with scenarios {
  expect_read(broken_list, ["the is-", "", "land pre-", "(land) cat-", "2"], """
    the|listed|DH AH

    is|listed|IH Z

    land|listed|L AE N D

    pre-|listed|P R IY
    land|listed|L AE N D

    cat|listed|K AE T
    2|listed|T UW
    """)
}

test "held pieces are read as one more line if there's no next one" with scenarios {
  expect_read(broken_list, ["the cat sat-"], """
    the|listed|DH AH
    cat|listed|K AE T

    sat|listed|S AE T
    """)
}

test "only a line's last word is held, and the first word to claim a part gets it" with scenarios {
  expect_read(awkward_list, ["mother-in-", "law New Yo-", "rk car-", "t-", "on"], """
    mother|listed|M AH DH ER

    in|listed|IH N
    law|listed|L AO
    New|GUESS|N UW|like new

    York|GUESS|Y AO R K|like york


    cart|listed|K AA R T
    on|listed|AA N
    on|listed|AO N
    """)
}

// Deciding which of a broken word's hyphens to drop

// Its words are known with hyphens, without them, or in other capitals. It's joined from four
// lists, each of which starts with a byte-order mark.
const hyphen_list = SampleList {
  text: "\u{feff}read R IY D\nat AE T\ncat K AE T\nsat S AE T\ncat's K AE T S\n"
    + "colonel K ER N AH L\nfriend F R EH N D\none W AH N\nto T UW\nis IH Z\nland L AE N D\n"
    + "island AY L AH N D\nwell W EH L\nknown N OW N\nwell-known W EH L N OW N\n"
    + "mother-in-law M AH DH ER IH N L AO\nre-sign R IY S AY N\n"
    + "resignation R EH Z IH G N EY SH AH N\n\u{feff}read R EH D\n\u{feff};;; names\n"
    + "Puerto Rico\tP W EH R T OW R IY K OW\nNew York\tN UW Y AO R K\nO'Brien OW B R AY AH N\n"
    + "İstanbul IH S T AA N B UW L\nMacKay M AH K AY\nMackay M AE K IY\nmEq M EH K\nMeQ M IY K\n"
    + "\u{feff}\r\n\u{95b}रा z a r aa\n",
  summary: "packed 27 words from 519 bytes into 514",
}

test "a hyphen is kept if the words are only known with it" with scenarios {
  expect_read(broken_list, ["well-", "known re-", "sign Well-", "Known"], """

    well-known|listed|W EH L N OW N

    resign|listed|R IH Z AY N

    Well-Known|GUESS|W EH L N OW N|like well-known
    """)
}

test "a line break doesn't join a known word to its neighbor" with scenarios {
  expect_read(
    hyphen_list,
    ["colonel-", "friend mother-", "in-law one-", "tat tat-", "one well\u{2010}", "known"],
    """

      colonel|listed|K ER N AH L
      friend|listed|F R EH N D

      mother-in-law|listed|M AH DH ER IH N L AO

      one|listed|W AH N
      tat|GUESS|T T|by the rules

      tat|GUESS|T T|by the rules
      one|listed|W AH N

      well|listed|W EH L
      known|listed|N OW N
      """,
  )
}

test "a word's parts are all held until it ends" with scenarios {
  expect_read(
    hyphen_list,
    ["Re-", "sign-", "ation is-", "land-", "cat we-", "ll-", "known re-", "sign-"],
    """


      Resignation|GUESS|R EH Z IH G N EY SH AH N|like resignation


      island|listed|AY L AH N D
      cat|listed|K AE T


      well-known|listed|W EH L N OW N


      re-sign|listed|R IY S AY N
      """,
  )
}

test "parts are joined for an 's or a stretch, or if neither is known" with scenarios {
  expect_read(hyphen_list, ["is-", "land's Puer-", "to Rico ta-", "t tat-", "friend's"], """

    island's|GUESS|AY L AH N D S|like island, then by the rules

    Puerto Rico|listed|P W EH R T OW R IY K OW

    tat|GUESS|T T|by the rules

    tat|GUESS|T T|by the rules
    friend's|GUESS|F R EH N D S|like friend, then by the rules
    """)
}

test "a stretch or a broken word borrows as any other does" with scenarios {
  expect_read(hyphen_list, ["O’BRIEN IS AT NEW YORK, İSTAN-", "BUL (\u{91c}\u{93c}रा)"], """
    O’BRIEN|GUESS|OW B R AY AH N|like O'Brien
    IS|GUESS|IH Z|like is
    AT|GUESS|AE T|like at
    NEW YORK|GUESS|N UW Y AO R K|like New York

    İSTANBUL|GUESS|IH S T AA N B UW L|like İstanbul
    \u{91c}\u{93c}रा|GUESS|z a r aa|like \u{95b}रा
    """)
}
