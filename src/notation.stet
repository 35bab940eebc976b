// Asks Python's ipaddress what a written range means, and turns its answers into spans. notation.py
// answers the port.
import addr
import glue
import ./prefixes
import ./spans { Span }
import ./wide { Wide }

// An address in network byte order.
pub type Packed = List<u8> where it.size == 4 or it.size == 16

// Both ends are part of the range.
pub data Bounds { first: Packed, last: Packed } where first.size == last.size and first <= last

// A refusal has no reason if Python can make nothing of the text. The caller then says what it
// takes.
pub type Reading = range(Bounds) | refused(Text?)

pub port Notation {
  // Returns a reading for each text, in the same order.
  read_all(texts: [Text]) readonly -> List<Reading> fails glue.LibraryError
    guarded claim if succeeds { result.size == texts.size }
}

// If Python runs out of memory, the command stops as it would if it had run out itself. That's
// caught here and not in notation.py, since it can also happen as the answer is sent back.
pub fn ask(texts: [Text]) -> List<Reading> {
  Notation.read_all(texts) catch e {
    if e.message.starts_with("MemoryError") { out_of_memory() }

    Log.line("{e}")
    panic("Python raised an exception")
  }
}

// Where the address with these bytes lies on the number line.
pub spec fn number_of(packed: [u8]) -> Int {
  big_endian(packed) + (if packed.size == 4 { 0 } else { 1 << 128 })
}

// Python read a range that has just the span's addresses.
pub spec fn is_read_as(reading: Reading, span: Span) -> Bool {
  reading is :range(bounds)
    and span.start.value() == number_of(bounds.first)
    and span.end.value() - 1 == number_of(bounds.last)
}

fn position_of_packed(packed: Packed) -> Wide {
  claim result.value() == number_of(packed)

  prefixes.position_of(addr.from_bytes(packed) else panic("an address has 4 or 16 bytes"))
}

pub fn span_of(bounds: Bounds) -> Span {
  claim is_read_as(:range(bounds), result)

  Span {
    start: position_of_packed(bounds.first),
    end: position_of_packed(bounds.last).plus(wide.one),
  }
}
