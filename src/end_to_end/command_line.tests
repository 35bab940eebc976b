// Wrong and repeated options, and which files count as wanted.
import server/scenarios { CommandResult, run_command, write_file }
import /src/main { entries_in, refusal, with_tool }

fn repeat_message(option: Str) -> Text { "{option} was given twice (see --help)" }

fn unclear_message(file: Str) -> Text {
  "can't tell if {file} is wanted or forbidden. Give each forbidden file its own"
    + " --forbid, and name the wanted files first or after -- (see --help)"
}

test "a wrong command line exits with 2" with scenarios {
  arguments = each(
    "hosts",
    "-n 3",
    "hosts -n -1",
    "hosts -n many",
    "hosts --v4-limit 3",
    "hosts -n 3 --v4-limit -1",
    "hosts -n 3 --v6-limit many",
    "hosts -n 3 --keep",
  )
  with_tool(() => {
    result = run_command(arguments)
    expect result.exit_code == 2 and result.stdout == ""
  })
}

test "a bad list of lengths is refused, and its option is named" with scenarios {
  not_a_list = " must be a list of prefix lengths, such as 8,16-32"
  (option, list, problem) = each(
    ("--v4-lengths", "8,16-33", ": can't have a length above 32"),
    ("--v4-lengths", "", not_a_list),
    ("--v4-lengths", "24-16", not_a_list),
    ("--v6-lengths", "64,", not_a_list),
    ("--v6-lengths", "129", not_a_list),
  )
  with_tool(() => {
    expect run_command("offices -n 5 {option}={list}")
      == refusal(2, ["{option}{problem} (see --help)"])
  })
}

test "a second limit or list of lengths doesn't replace the first" with scenarios {
  (wanted, arguments, option) = each(
    ("10.0.0.0/22\n", "wanted --limit 4 --v4-lengths 24 --v4-lengths 8", "--v4-lengths"),
    ("10.0.0.0/24\n10.0.2.0/24\n10.0.4.0/24\n10.0.6.0/24\n", "-n1 wanted --limit=4", "--limit"),
  )
  with_tool(() => {
    write_file("wanted", wanted)
    expect run_command(arguments) == refusal(2, [repeat_message(option)])
  })
}

test "a repeat is refused in any spelling and with any value, ahead of any file" with scenarios {
  option = each("--limit", "--v4-limit", "--v6-limit", "--v4-lengths", "--v6-lengths")
  var spellings: List<Text> = ["{option} ", "{option}="]
  if option == "--limit" { spellings += ["-n ", "-n"] }
  (first, second) = (each(spellings), each(spellings))
  value = each("24", "8", "bad")
  limit = if option == "--limit" { "" } else { " -n 9" }
  with_tool(() => {
    expect run_command("{first}{value} nowhere{limit} {second}24")
      == refusal(2, [repeat_message(option)])
  })
}

test "the other options may be repeated" with scenarios {
  options = "-f guests --keep ::1 --show-extra"
  with_tool(() => {
    result = run_command("offices hosts -n 4 {options} {options}")
    expect result.exit_code == 0 and result == run_command("offices hosts -n 4 {options}")
  })
}

test "each limit and list may be given once, and a file after -- is no repeat" with scenarios {
  expected = """
    10.0.0.0/24         # 0 extra addresses
    10.0.1.0/24         # 0 extra addresses
    2001:db8::/64       # 0 extra addresses
    # IPv4: 2 entries (limit 2), 0 extra addresses.
    # IPv6: 1 entry (limit 2), 0 extra addresses.
    # 3 entries (limit 4), 0 extra addresses in all.
    # One more entry would save 0 extra addresses.

    """
  options = "-n 4 --v4-limit 2 --v6-limit 2 --v4-lengths 24 --v6-lengths 64"
  with_tool(() => {
    write_file("--limit=9", "10.0.0.0/23\n2001:db8::/64\n")
    expect run_command("{options} -- --limit=9") == CommandResult { stdout: expected }
  })
}

// The shell turns `--forbid banned/*` into words like these.
test "a second file after one --forbid isn't taken for a wanted one" with scenarios {
  with_tool(() => {
    expect run_command("offices -n 9 --forbid guests printer")
      == refusal(2, [unclear_message("printer")])
  })
}

test "a file straight after a forbidden one is refused, even if no other is wanted" with scenarios {
  with_tool(() => {
    write_file("banned/a", "10.0.1.0/24\n")
    write_file("banned/b", "10.0.9.0/24\n")
    expect run_command("-n 3 --forbid banned/a banned/b")
      == refusal(2, [unclear_message("banned/b")])
    expect run_command("--forbid=banned/a offices -n 3") == refusal(2, [unclear_message("offices")])
  })
}

test "a wanted file may follow a forbidden one after --" with scenarios {
  expected = """
    10.0.0.0/24         # 0 extra addresses
    10.0.2.0/23         # 128 extra addresses
    # 2 entries (limit 2), 128 extra addresses in all.
    # One more entry would save 128 extra addresses.

    """
  with_tool(() => {
    write_file("wanted", "10.0.0.0/24\n10.0.2.0/24\n10.0.3.0/25\n")
    write_file("banned", "10.0.1.0/24\n")
    expect run_command("-n 2 --forbid banned -- wanted") == CommandResult { stdout: expected }
  })
}

test "after --, every file is wanted, whatever its name" with scenarios {
  with_tool(() => {
    write_file("-f", "#")
    result = run_command("-n 9 -f guests -- -f offices hosts")
    expect result.exit_code == 0 and result == run_command("offices hosts -n 9 -f guests")
  })
}

// A part of a command line, by what its author means. `forbidden` is one option, and the files that
// a pattern or a variable gave it.
type FileCount = Int where 1 <= it <= 3
type Part = wanted | forbidden(Spelling, FileCount) | limit | show_extra
type Parts = List<Part> where it.size <= 5

table Spelling | option: Str {
  short        | "-f "
  long         | "--forbid "
  joined_short | "-f"
  joined_long  | "--forbid="
}

// Writes a file for each of a part's names. Each has an address that no other file has.
fn write_part(at: Int, part: Part) -> Text {
  (option, count) = match part {
    :wanted => ("", 1)
    :forbidden(spelling, files) => (spelling.option, files)
    :limit => ("-n 99", 0)
    :show_extra => ("--show-extra", 0)
  }

  for file in 0..count { write_file("p{at}.{file}", "10.0.{at}.{file}") }
  option + List.filled_by(count, file => "p{at}.{file}").join(" ")
}

// Returns the first file whose name comes straight after a forbidden file's.
fn first_unclear(parts: [Part]) -> Text? {
  for at, part in parts {
    :forbidden(_, count) = part else continue
    if count > 1 { return "p{at}.1" }
    if parts.get(at + 1) is some(:wanted) { return "p{at + 1}.0" }
  }

  none
}

test "however the files are named, the list has the wanted ones and no other" (
  before: Parts,
  after: Parts,
) with scenarios {
  // The wanted file may come between the others, or after --, or be left out.
  place = each("between", "after --", "left out")
  var parts = if place == "between" { before + [Part.wanted] + after } else { before + after }
  if not parts.has(:limit) { parts.insert(each(0, before.size, parts.size), :limit) }
  unclear = first_unclear(parts)
  if place == "after --" { parts.push(:wanted) }
  wanted = List.filled_by(parts.size, at => at).filter(at => parts[at] == :wanted)

  with_tool(() => {
    var words = List.filled_by(parts.size, at => write_part(at, parts[at]))
    if place == "after --" { words.insert(words.size - 1, "--") }
    result = run_command(words.join(" "))
    if parts.count(part => part == :limit) > 1 {
      expect result == refusal(2, [repeat_message("--limit")])
    } else if unclear is some(name) {
      expect result == refusal(2, [unclear_message(name)])
    } else {
      listed = entries_in(result.stdout).map(entry => "{entry}")
      expect listed == wanted.map(at => "10.0.{at}.0/32")
      expect result.exit_code == if wanted.is_empty() { 2 } else { 0 }
    }
  })
}
