// Asks Python's ipaddress what a written range means. notation.py answers the port.
import glue

// An address in network byte order.
pub type Packed = List<u8> where it.size == 4 or it.size == 16

// Both ends are part of the range.
pub data Bounds { first: Packed, last: Packed } where first.size == last.size and first <= last

// A refusal has no reason if Python can make nothing of the text. The caller then says what it
// takes.
pub type Reading = range(Bounds) | refused(Text?)

pub port Notation {
  // Returns a reading for each text, in the same order.
  read_all(texts: [Text]) readonly -> List<Reading> fails glue.LibraryError
    guarded claim if succeeds { result.size == texts.size }
}

// If Python runs out of memory, the command stops as it would if it had run out itself. That's
// caught here and not in notation.py, since it can also happen as the answer is sent back.
pub fn ask(texts: [Text]) -> List<Reading> {
  Notation.read_all(texts) catch e {
    if e.message.starts_with("MemoryError") { out_of_memory() }

    Log.line("{e}")
    panic("Python raised an exception")
  }
}
