// Asks Python's ipaddress what a written range means. notation.py answers the port.

// An address in network byte order.
pub type Packed = List<u8> where it.size == 4 or it.size == 16

// Both ends are part of the range.
pub data Bounds { first: Packed, last: Packed } where first.size == last.size and first <= last

pub type Reading = range(Bounds) | refused(Text)

pub port Notation {
  // Returns a reading for each text, in the same order.
  read_all(texts: [Text]) readonly -> List<Reading>
    guarded claim result.size == texts.size
}
