// How files are read, and which are refused as missing, bad or empty.
import server/scenarios { CommandResult, run_command, write_file }
import /src/main { refusal, with_tool }

fn break_message(line: Str) -> Text {
  "{line}: the comment has a character that can look like a line break"
}

fn empty_message(file: Str) -> Text {
  "{file}: the file is empty; if that's intended, put a comment in it"
}

test "a file may have a byte-order mark, masks, a spaced dash and lone CRs" with scenarios {
  expected = """
    10.0.0.0/23         # 0 extra addresses
    10.0.2.0/24         # 2 extra addresses
    #   10.0.2.0
    #   10.0.2.255
    # 2 entries (limit 2), 2 extra addresses in all.
    # One more entry would save 0 extra addresses.

    """
  with_tool(() => {
    write_file(
      "wanted",
      "\u{feff}10.0.0.0/255.255.255.0\r10.0.1.0/0.0.0.255 # host mask\r10.0.2.1 - 10.0.2.254\r",
    )
    expect run_command("wanted --limit 2 --show-extra") == CommandResult { stdout: expected }
  })
}

test "bad lines are refused, whether they're wanted or forbidden" with scenarios {
  arguments = each(
    "typos -n 9",
    "hosts -n 9 -f typos",
    "hosts offices lab typos nowhere -n 9",
    "hosts -n 9 -f guests -f printer -f lab -f typos",
  )
  messages = [
    "typos:1: 10.0.0.1/24 has stray host bits (its network is 10.0.0.0/24)",
    "typos:3: ten isn't an address, a prefix or a range",
  ]
  with_tool(() => { expect run_command(arguments) == refusal(2, messages) })
}

test "a comment can't hide a forbidden range behind what looks like a line break" with scenarios {
  character = each("\u{2028}", "\u{c}")
  with_tool(() => {
    write_file("wanted", "10.0.0.0/22\n")
    write_file("banned", "# ban{character}10.0.0.1\n")
    expect run_command("wanted --forbid banned --limit 1")
      == refusal(2, [break_message("banned:1")])
  })
}

test "such a comment is a bad line in a wanted file too, in order among the others" with scenarios {
  stray = "wanted:1: 10.0.0.1/24 has stray host bits (its network is 10.0.0.0/24)"
  with_tool(() => {
    write_file("wanted", "10.0.0.0/24\n\u{c}\n10.0.2.0/24 # old\u{c}10.0.4.0/24\n")
    expect run_command("wanted --limit 5") == refusal(2, [break_message("wanted:3")])

    write_file("wanted", "10.0.0.1/24\r\n10.0.2.0/24\r\n# offices\u{85}\r\n")
    expect run_command("wanted --limit 5") == refusal(2, [stray, break_message("wanted:3")])
  })
}

test "a line with a bad comment and a bad range is reported for its comment alone" with scenarios {
  with_tool(() => {
    write_file("wanted", "10.0.0.0/24\n10.0.2.1/24 # old\u{b}\n")
    expect run_command("wanted --limit 5") == refusal(2, [break_message("wanted:2")])
  })
}

test "other comments are accepted, and so is a form feed outside one" with scenarios {
  expected = """
    10.0.0.0/22         # 512 extra addresses
    # 1 entry (limit 1), 512 extra addresses in all.
    # One more entry would save 512 extra addresses.

    """
  with_tool(() => {
    write_file(
      "wanted",
      "\u{c}# Åre office…\n10.0.0.0/24\t#\tfirst floor\n\u{c}\n10.0.2.0/24\u{c}# second floor\n",
    )
    write_file("banned", "# was 10.0.1.0/24\n")
    expect run_command("wanted --forbid banned --limit 1") == CommandResult { stdout: expected }
  })
}

test "a range that's joined to the end of a comment is part of that comment" with scenarios {
  (first, second) = ("203.0.113.0/24 # old", "10.0.1.0/24\n")
  with_tool(() => {
    write_file("first", first)
    write_file("second", second)
    write_file("joined", first + second)
    expect run_command("offices -n 1 -f joined").stdout.starts_with("10.0.0.0/22 ")
    expect run_command("offices -n 1 -f first -f second")
      == refusal(1, ["a limit of 1 can't be met; the smallest limit that works is 2"])
  })
}

test "a missing file isn't taken for an empty one" with scenarios {
  arguments = each(
    "nowhere -n 9",
    "hosts -n 9 -f nowhere",
    "hosts offices lab nowhere typos -n 9",
    "hosts -n 9 -f guests -f printer -f lab -f nowhere",
  )
  with_tool(() => {
    expect run_command(arguments) == refusal(2, ["nowhere: no such file or folder"])
  })
}

test "an empty forbidden file is refused" with scenarios {
  with_tool(() => {
    write_file("banned", "")
    expect run_command("offices -n 1 --forbid banned") == refusal(2, [empty_message("banned")])
  })
}

test "a wanted file of blank lines is refused, even with a byte-order mark" with scenarios {
  with_tool(() => {
    write_file("partner", "\u{feff} \t\r\n\n")
    expect run_command("offices partner -n 5") == refusal(2, [empty_message("partner")])
  })
}

test "an empty file is reported ahead of later files, a conflict and the limit" with scenarios {
  with_tool(() => {
    write_file("clash", "10.0.2.7\n")
    write_file("feed", "\n")
    expect run_command("offices -n 0 -f clash -f feed -f typos")
      == refusal(2, [empty_message("feed")])
  })
}

test "an empty wanted file is reported ahead of a forbidden one, in any order" with scenarios {
  with_tool(() => {
    expect run_command("-f typos -n 9 empty") == refusal(2, [empty_message("empty")])
  })
}

test "a file with a comment and no ranges is accepted" with scenarios {
  expected = """
    10.0.0.0/22         # 512 extra addresses
    # 1 entry (limit 1), 512 extra addresses in all.
    # One more entry would save 512 extra addresses.

    """
  with_tool(() => {
    write_file("later", "\n  # No partners yet.\n")
    write_file("banned", "#")
    expect run_command("offices later -n 1 --forbid banned") == CommandResult { stdout: expected }
  })
}

table LineKind | written: Str {
  blank        | ""
  spaces       | " \t\u{c}"
  bare_comment | "#"
  comment      | " # 10.0.1.0/24"
  range        | "10.0.1.7"
  typo         | "ten"
}

type LineKinds = List<LineKind> where it.size <= 3
data Draft { has_mark: Bool, lines: LineKinds }

// A file that's none is missing.
type Drafts = List<Draft?> where it.size <= 2

// Writes the file, and returns the messages that it should be refused with, if any.
fn write_draft(name: Str, file: Draft?, line_end: Str) -> List<Text> {
  draft = file else return ["{name}: no such file or folder"]
  mark = if draft.has_mark { "\u{feff}" } else { "" }
  write_file(name, mark + draft.lines.map(line => line.written).join(line_end))
  if draft.lines.all(line => line is :blank | :spaces) { return [empty_message(name)] }

  var messages = List<Text>()
  for at, line in draft.lines {
    if line == :typo {
      messages.push("{name}:{at + 1}: ten isn't an address, a prefix or a range")
    }
  }

  messages
}

test "the first missing, bad or empty file is reported, and comments alone change nothing" (
  wanted: Drafts,
  forbidden: Drafts,
) with scenarios {
  (line_end, limit) = each(("\n", 1), ("\r\n", 0), ("\r", 9))
  with_tool(() => {
    var messages = List<Text>(), all_files = "", files_with_ranges = ""
    for at, file in wanted + forbidden {
      problems = write_draft("d{at}", file, line_end)
      if messages.is_empty() { messages = problems }

      named = if at < wanted.size { " d{at}" } else { " -f d{at}" }
      all_files.add(named)
      if file is some(draft) and draft.lines.has(:range) { files_with_ranges.add(named) }
    }

    result = run_command("offices{all_files} -n {limit}")
    if messages.is_empty() {
      expect result.exit_code != 2
        and result == run_command("offices{files_with_ranges} -n {limit}")
    } else {
      expect result == refusal(2, messages.map(message => message[..]))
    }
  })
}
