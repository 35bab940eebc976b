// Reads the wanted or the forbidden files. ranges.stet parses what each one holds.
import cli
import io
import ./ranges { BadLines, Range }
import ./refusals { Failure }
import ./spans { Address, AddressSet }

// The files were read, and `set` has just the addresses of their ranges.
pub spec fn is_read_from(set: AddressSet, files: [cli.File]) -> Bool {
  any read_ranges(named) returned listed {
    named == files and every address: Address {
      set.has(address.number) == any range in listed { range.span.has(address.number) }
    }
  }
}

fn read_file(file: cli.File) -> List<Range> {
  // The file is read once, and its ranges are those of all that it held.
  claim io.read.calls.size == 1
  claim if succeeds {
    any io.read(path, _) returned contents {
      path == file.path() and ranges.is_parse_of(result, contents)
    }
  }

  claim if succeeds {
    every io.read(_, _) returned contents { not ranges.has_false_break_in_file(contents) }
  }

  // It's refused only if it can't be read, is empty or has a bad line.
  claim before ranges.parse(_, contents) { io.read returned contents }
  claim fails
    == (io.read failed _
      or ranges.parse failed _
      or any io.read(_, _) returned contents { ranges.is_empty_file(contents) })
  claim if fails Failure { reason, .. } { reason == :bad_input }

  // A file of only comments and blank lines adds nothing. It's accepted if it has a comment, and
  // none that's bad.
  claim every io.read(_, _) returned contents {
    if ranges.said_in_file(contents).size == 0 {
      if contents.has('#') and not ranges.has_false_break_in_file(contents) {
        succeeds and result.is_empty()
      } else {
        fails
      }
    }
  }

  contents = io.read(file.path()) catch e { fail refusals.unreadable_file(e) }
  proof ranges.empty_or_commented(contents)
  if ranges.is_empty(contents) { fail refusals.empty_file(file.text()) }

  ranges.parse(file.text(), contents) catch BadLines { lines } { fail refusals.bad_lines(lines) }
}

pub fn read_ranges(files: [cli.File]) -> List<Range> {
  // Every range of every file is in the result.
  claim if succeeds {
    every file in files {
      any read_file(named) returned listed {
        named == file and every range in listed { result.has(range) }
      }
    }
  }

  // Nothing else is.
  claim if succeeds {
    every range in result {
      any read_file(named) returned listed { files.has(named) and listed.has(range) }
    }
  }

  claim fails == (read_file failed _)
  claim if fails Failure { reason, .. } { reason == :bad_input }

  var found = List<Range>()
  for file in files { found += read_file(file) }

  found
}
